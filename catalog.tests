import random
import ./tests/plain
import ./tests/samples { any_blocked, any_pin, any_rules, any_videos, any_weights, likely_videos }
import ./video { CategoryId }

test "the shelf doesn't depend on how the catalog is divided among cores" (seed: u64) {
  var rng = random.new(seed)
  videos = any_videos(edit rng, rng.below(400))
  rules = any_rules(edit rng)
  blocked = any_blocked(edit rng, videos)
  weights = any_weights(edit rng)

  catalog = Catalog.in_shards(videos, rng.between(16, 400))
  scores = List.filled_by(videos.size, position => catalog.explain(position, weights).total())
  expect catalog.fill(rules, blocked, weights).map(pick => pick.video)
    == plain.fill(videos, scores, rules, blocked)

  pinned = Rules { ..rules, pin: any_pin(edit rng, videos) }
  expect catalog.fill(pinned, blocked, weights).map(pick => pick.video)
    == plain.fill(videos, scores, pinned, blocked)
}

test "a sweep finds exactly what a scan does" (seed: u64) {
  var rng = random.new(seed)
  count = rng.between(1, 700)
  videos = if rng.chance(0.5) {
    any_videos(edit rng, count)
  } else {
    likely_videos(edit rng, count)
  }

  catalog = Catalog.in_shards(videos, rng.between(100, 700))
  for _ in 0..4 {
    size = rng.between(1, 30)
    search = Search {
      round: if rng.chance(0.5) { :reserved } else { :open },
      rules: Rules {
        ..any_rules(edit rng),
        size,
        newcomer_slots: size,
        per_creator: rng.between(1, 4),
      },
      weights: any_weights(edit rng),
    }

    blocked = any_blocked(edit rng, videos)
    expect catalog.sweep(catalog.shards, search, blocked, count)
      == catalog.scan(0, count, search, blocked)
  }
}

test "a sweep that stops at the minimum finds every newcomer that reaches it" (seed: u64) {
  var rng = random.new(seed)
  catalog = Catalog.new(likely_videos(edit rng, 300))
  weights = any_weights(edit rng)
  scores = catalog.scores(weights).map(score => Int(score))
  all = Rules { size: 300, per_creator: 300, newcomer_slots: 300, newcomer_max_age_hours: 1000 }
  rules = Rules { ..all, newcomer_min_score: scores[rng.below(300)] + rng.between(-1, 1) }

  search = Search { round: :reserved, rules, weights }
  found = catalog.sweep(catalog.shards, search, Set(), 300) else panic("the budget covers all")
  expected = List.filled_by(300, at => at).filter(at => {
    plain.is_newcomer(catalog.videos[at], rules) and scores[at] >= rules.newcomer_min_score
  })

  expect found.map(entry => entry.position).sorted() == expected
}

// The proofs would still hold if every sweep gave up, and then a shelf would take 100 times as
// long.
test "a sweep of a likely catalog scores few of its videos" {
  var rng = random.new(u64(each(0..4)))
  catalog = Catalog.new(likely_videos(edit rng, 4000))
  rules = Rules { size: 10, per_creator: 2, newcomer_slots: 3 }
  search = Search { round: each(Round.all), rules, weights: Weights {} }
  expect catalog.sweep(catalog.shards, search, Set(), 4000 / 16) is not none
}

test "the picks are the plain version's when a shard has more categories than a sketch can name" (
  seed: u64,
) {
  var rng = random.new(seed)
  var videos = likely_videos(edit rng, 160)
  for at, edit video in videos { video.category = CategoryId(at % 75) }
  (rules, blocked, weights) =
    (any_rules(edit rng), any_blocked(edit rng, videos), any_weights(edit rng))

  catalog = Catalog.in_shards(videos, rng.between(75, 160))
  expect catalog.fill(rules, blocked, weights) == plain.picks(videos, rules, blocked, weights)
}
