// Trial slots, with random catalogs.

import parallel
import random { Rng }
import shelf { Catalog, CreatorId, Pick, Rotation, Rules, Video, VideoId }
import ./plain
import ./samples {
  any_blocked, any_pin, any_turn, any_videos, any_weights, lenient_rules, likely_videos,
}
import ./shelves { plan }

fn any_rotation(edit rng: Rng, count: Size) -> Rotation {
  creators = u64(1 << rng.below(6))
  videos = if rng.chance(0.5) {
    any_videos(edit rng, count)
  } else {
    likely_videos(edit rng, count)
      .map(video => Video { ..video, creator: CreatorId(u64(video.id) % creators) })
  }

  Rotation.new(
    Frozen.of(Catalog.new(videos)),
    lenient_rules(edit rng),
    rng.below(7),
    any_weights(edit rng),
  )
}

fn trial_videos(picks: [Pick]) -> List<Video> {
  picks.filter(pick => pick.is_trial).map(pick => pick.video)
}

test "a turn's shelf is the plain version's, whatever order the videos come in" (seed: u64) {
  var rng = random.new(seed)
  videos = any_rotation(edit rng, rng.below(50)).catalog.videos
  (rules, trial_slots, weights) = (lenient_rules(edit rng), rng.below(7), any_weights(edit rng))
  (turn, blocked) = (any_turn(edit rng), any_blocked(edit rng, videos))
  turns = plain.turns(videos, rules, trial_slots, weights)
  expected = plain.picks(videos, rules, blocked, weights, turns.offered(turn, blocked))

  for ordered in [videos, videos.reversed()] {
    rotation = Rotation.new(Frozen.of(Catalog.new(ordered)), rules, trial_slots, weights)
    expect rotation.waiting_videos == turns.waiting.size
    expect rotation.waiting_creators == turns.creators.size
    expect rotation.cycle == turns.cycle
    expect rotation.fill(turn, blocked) == expected
  }
}

// These have enough videos for a sweep, and for a queue to be left before its end.
test "the rest of a turn's shelf is the plain version's in a larger catalog" (seed: u64) {
  var rng = random.new(seed)
  rotation = any_rotation(edit rng, rng.below(400))
  (catalog, weights) = (rotation.catalog, rotation.weights)
  blocked = any_blocked(edit rng, catalog.videos)
  scores = List.filled_by(catalog.videos.size, at => catalog.explain(at, weights).total())
  picks = rotation.fill(any_turn(edit rng), blocked)
  expect picks.map(pick => pick.video)
    == plain.fill(catalog.videos, scores, rotation.rules, blocked, trial_videos(picks))
}

test "a cycle tries every waiting video that stays unblocked, whatever else is" (seed: u64) {
  var rng = random.new(seed)
  rotation = any_rotation(edit rng, rng.below(40))
  if rotation.cycle == 0 { return }

  waiting = plain.turns(rotation.catalog.videos, rotation.rules, 0, rotation.weights).waiting
  (staying, first) = (waiting.filter(_ => rng.chance(0.5)), any_turn(edit rng))
  others = rotation.catalog.videos.filter(video => not staying.has(video))
  start = min(first, u64.max_value() - u64(rotation.cycle - 1))
  var tried = List<Video>()
  for step in 0..rotation.cycle {
    tried.append(trial_videos(rotation.fill(start + u64(step), any_blocked(edit rng, others))))
  }

  expect staying.all(video => tried.has(video))
}

test "with no trial slots, every turn gives the shelf that fill does" (seed: u64) {
  var rng = random.new(seed)
  catalog = Frozen.of(Catalog.new(likely_videos(edit rng, rng.below(300))))
  (rules, blocked, weights) =
    (lenient_rules(edit rng), any_blocked(edit rng, catalog.videos), any_weights(edit rng))
  expect Rotation.new(catalog, rules, 0, weights).fill(any_turn(edit rng), blocked)
    == catalog.fill(rules, blocked, weights)
}

fn with_any_pin(edit rng: Rng, rotation: Rotation, trial_slots: Size) -> Rotation {
  rules = Rules { ..rotation.rules, pin: any_pin(edit rng, rotation.catalog.videos) }
  Rotation.new(rotation.catalog, rules, trial_slots, rotation.weights)
}

test "a turn's shelf with a pin is the plain version's" (seed: u64) {
  var rng = random.new(seed)
  trial_slots = rng.below(7)
  rotation = with_any_pin(edit rng, any_rotation(edit rng, rng.below(50)), trial_slots)
  (videos, rules, weights) = (rotation.catalog.videos, rotation.rules, rotation.weights)
  (turn, blocked) = (any_turn(edit rng), any_blocked(edit rng, videos))
  offered = plain.turns(videos, rules, trial_slots, weights).offered(turn, blocked)
  expect rotation.fill(turn, blocked) == plain.picks(videos, rules, blocked, weights, offered)
}

test "a pin changes no plan or trial pick, and nothing at all if it gets no slot" (seed: u64) {
  var rng = random.new(seed)
  (sample, trial_slots) = (any_rotation(edit rng, rng.below(200)), rng.below(7))
  without = Rotation.new(sample.catalog, sample.rules, trial_slots, sample.weights)
  pinned = with_any_pin(edit rng, sample, trial_slots)
  expect plan(pinned) == plan(without)

  for _ in 0..5 {
    (turn, blocked) = (any_turn(edit rng), any_blocked(edit rng, sample.catalog.videos))
    (picks, usual) = (pinned.fill(turn, blocked), without.fill(turn, blocked))
    expect trial_videos(picks) == trial_videos(usual)
    expect picks.size == usual.size
    expect picks.any(pick => pick.is_pinned) or picks == usual
  }
}

test "a flood of uploads wins its creator no extra turns" {
  videos = List.filled_by(300, at => Video {
    id: VideoId(at),
    creator: CreatorId(min(at, 2)),
    category: 1,
    age_hours: 0,
  })

  rules = Rules { size: 5, per_creator: 5, newcomer_slots: 0 }
  rotation = Rotation.new(Frozen.of(Catalog.new(videos)), rules, 2)
  tried = List.filled_by(30, turn => trial_videos(rotation.fill(u64(turn), Set()))).flatten()
  expect [0, 1, 2].map(creator => tried.count(video => video.creator == CreatorId(creator)))
    == [20, 20, 20]
}

test "visits that share a rotation get the same shelves, in any order or all at once" {
  var rng = random.new(1)
  catalog = Frozen.of(Catalog.new(likely_videos(edit rng, 300)))
  rules = Rules { size: 8, per_creator: 2, newcomer_slots: 2 }
  rotation = Rotation.new(catalog, rules, 3)
  blocked = List.filled_by(20, _ => any_blocked(edit rng, catalog.videos))
  backward = List.filled_by(20, at => rotation.fill(u64(19 - at), blocked[19 - at]))
  expect rotation.cycle > 0
  expect parallel.filled_by(20, at => rotation.fill(u64(at), blocked[at])) == backward.reversed()
}
