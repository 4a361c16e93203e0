import random
import ./tests/plain
import ./tests/samples { any_blocked, any_rules, any_videos, any_weights, likely_videos }

test "the shelf doesn't depend on how the catalog is divided among cores" (seed: u64) {
  var rng = random.new(seed)
  videos = any_videos(edit rng, rng.below(400))
  rules = any_rules(edit rng)
  blocked = any_blocked(edit rng, videos)
  weights = any_weights(edit rng)

  catalog = Catalog.in_shards(videos, rng.between(16, 400))
  scores = List.filled_by(videos.size, position => catalog.explain(position, weights).total())
  expect catalog.fill(rules, blocked, weights).map(pick => pick.video)
    == plain.fill(videos, scores, rules, blocked)
}

test "a sweep finds exactly what a scan does" (seed: u64) {
  var rng = random.new(seed)
  count = rng.between(1, 700)
  videos = if rng.chance(0.5) {
    any_videos(edit rng, count)
  } else {
    likely_videos(edit rng, count)
  }

  catalog = Catalog.in_shards(videos, rng.between(100, 700))
  for _ in 0..4 {
    size = rng.between(1, 30)
    search = Search {
      round: if rng.chance(0.5) { :reserved } else { :open },
      rules: Rules {
        ..any_rules(edit rng),
        size,
        newcomer_slots: size,
        per_creator: rng.between(1, 4),
      },
      weights: any_weights(edit rng),
    }

    blocked = any_blocked(edit rng, videos)
    expect catalog.sweep(catalog.shards, search, blocked, count)
      == catalog.scan(0, count, search, blocked)
  }
}
