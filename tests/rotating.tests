// Trial slots, with random catalogs.

import parallel
import random
import shelf { Catalog, CreatorId, Rotation, Rules, Video, VideoId }
import ./plain
import ./samples {
  any_blocked, any_pin, any_rotation, any_turn, any_weights, lenient_rules, likely_videos,
}
import ./shelves { plan, trial_videos }

test "a cycle tries every waiting video that stays unblocked, whatever else is" (seed: u64) {
  var rng = random.new(seed)
  rotation = any_rotation(edit rng, rng.below(40))
  if rotation.cycle == 0 { return }

  waiting = plain.turns(rotation.catalog.videos, rotation.rules, 0, rotation.weights).waiting
  (staying, first) = (waiting.filter(_ => rng.chance(0.5)), any_turn(edit rng))
  others = rotation.catalog.videos.filter(video => not staying.has(video))
  start = min(first, u64.max_value() - u64(rotation.cycle - 1))
  var tried = List<Video>()
  for step in 0..rotation.cycle {
    tried.append(trial_videos(rotation.fill(start + u64(step), any_blocked(edit rng, others))))
  }

  expect staying.all(video => tried.has(video))
}

test "with no trial slots, every turn gives the shelf that fill does" (seed: u64) {
  var rng = random.new(seed)
  catalog = Frozen.of(Catalog.new(likely_videos(edit rng, rng.below(300))))
  (rules, blocked, weights) =
    (lenient_rules(edit rng), any_blocked(edit rng, catalog.videos), any_weights(edit rng))
  expect Rotation.new(catalog, rules, 0, weights).fill(any_turn(edit rng), blocked)
    == catalog.fill(rules, blocked, weights)
}

test "a pin changes no plan or trial pick, and nothing at all if it gets no slot" (seed: u64) {
  var rng = random.new(seed)
  (sample, trial_slots) = (any_rotation(edit rng, rng.below(200)), rng.below(7))
  without = Rotation.new(sample.catalog, sample.rules, trial_slots, sample.weights)
  rules = Rules { ..sample.rules, pin: any_pin(edit rng, sample.catalog.videos) }
  pinned = Rotation.new(sample.catalog, rules, trial_slots, sample.weights)
  expect plan(pinned) == plan(without)

  for _ in 0..5 {
    (turn, blocked) = (any_turn(edit rng), any_blocked(edit rng, sample.catalog.videos))
    (picks, usual) = (pinned.fill(turn, blocked), without.fill(turn, blocked))
    expect trial_videos(picks) == trial_videos(usual)
    expect picks.size == usual.size
    expect picks.any(pick => pick.is_pinned) or picks == usual
  }
}

test "a flood of uploads wins its creator no extra turns" {
  videos = List.filled_by(300, at => Video {
    id: VideoId(at),
    creator: CreatorId(min(at, 2)),
    category: 1,
    age_hours: 0,
  })

  rules = Rules { size: 5, per_creator: 5, newcomer_slots: 0 }
  rotation = Rotation.new(Frozen.of(Catalog.new(videos)), rules, 2)
  tried = List.filled_by(30, turn => trial_videos(rotation.fill(u64(turn), Set()))).flatten()
  expect [0, 1, 2].map(creator => tried.count(video => video.creator == CreatorId(creator)))
    == [20, 20, 20]
}

test "visits that share a rotation get the same shelves, in any order or all at once" {
  var rng = random.new(1)
  catalog = Frozen.of(Catalog.new(likely_videos(edit rng, 300)))
  rules = Rules { size: 8, per_creator: 2, newcomer_slots: 2 }
  rotation = Rotation.new(catalog, rules, 3)
  blocked = List.filled_by(20, _ => any_blocked(edit rng, catalog.videos))
  backward = List.filled_by(20, at => rotation.fill(u64(19 - at), blocked[19 - at]))
  expect rotation.cycle > 0
  expect parallel.filled_by(20, at => rotation.fill(u64(at), blocked[at])) == backward.reversed()
}
