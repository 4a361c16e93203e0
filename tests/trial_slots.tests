// Trial slots, with turns that were worked out by hand, and then with larger catalogs.

import parallel
import random
import shelf { Breakdown, Catalog, CreatorId, Rotation, Rules, Video, VideoId, Weights }
import ./fixtures { the_ten, three }
import ./plain
import ./samples { any_blocked, any_rotation, any_turn, any_weights, lenient_rules, likely_videos }
import ./shelves { at_turn, fill, listed, plan, prepare, trial_videos }

test "creators take turns, and so do each one's videos" {
  rotation = prepare(the_ten, three, 1)
  expect plan(rotation) == (3, 5, 9)
  picks = List.filled_by(10, turn => rotation.fill(u64(turn), Set())).flatten()
  expect picks.filter(pick => pick.is_trial).map(pick => pick.video.id)
    == [11, 51, 71, 11, 52, 71, 11, 53, 71, 11]
  expect listed(at_turn(rotation, 0)) == "53, 2, 11*"
  expect listed(at_turn(rotation, 1)) == "1, 2, 51*"
  expect listed(at_turn(rotation, 2)) == "1, 53, 71*"
  expect listed(at_turn(rotation, 7)) == "1, 53*, 2"
}

test "turns from a clock only try every video once they're divided by their step" {
  rotation = prepare(the_ten, three, 1)
  seconds = List.filled_by(1000, minute => u64(60 * minute))
  expect trial_counts(rotation, seconds) == [(11, 1000)]
  expect trial_counts(rotation, seconds.map(second => second / 60))
    == [(11, 334), (51, 111), (52, 111), (53, 111), (71, 333)]
}

fn trial_counts(rotation: Rotation, turns: [u64]) -> List<(VideoId, Int)> {
  var counts = Map<VideoId, Int>()
  for pick in turns.flat_map(turn => rotation.fill(turn, Set())) {
    if pick.is_trial { counts.increment(pick.video.id) }
  }

  counts.map((id, count) => (id, count)).sorted()
}

test "a turn makes an offer for each trial slot" {
  rotation = prepare(the_ten, three, 2)
  expect plan(rotation) == (3, 5, 5)
  expect listed(at_turn(rotation, 0)) == "2, 51*, 11*"
  expect listed(at_turn(rotation, 1)) == "53, 71*, 11*"
  expect listed(at_turn(rotation, 2)) == "1, 52*, 71*"
  expect listed(at_turn(rotation, 3)) == "53*, 2, 11*"
  expect listed(at_turn(rotation, 18_446_744_073_709_551_615)) == "2, 52*, 11*"
}

test "a blocked video's offer passes to its creator's next, or lapses" {
  rotation = prepare(the_ten, three, 1)
  expect listed(at_turn(rotation, 7, [53])) == "1, 2, 51*"
  expect listed(at_turn(rotation, 7, [51, 52, 53])) == "1, 2, 71"
  expect listed(at_turn(rotation, 8, [53])) == "1, 2, 71*"
  expect listed(at_turn(rotation, 8, [51, 52, 53])) == "1, 2, 71*"
}

test "a trial pick counts toward its creator's limit, and uses up no reserved slot" {
  rules = Rules { ..three, newcomer_slots: 1 }
  expect listed(at_turn(prepare(the_ten, rules, 1), 1)) == "1, 71, 51*"
  expect listed(at_turn(prepare(the_ten, rules, 1), 7)) == "1, 53*, 71"
  expect listed(at_turn(prepare(the_ten, Rules { ..rules, per_creator: 2 }, 1), 7)) == "1, 53*, 52"
}

test "the slot of an offer that lapses isn't an extra reserved one" {
  rotation = prepare(the_ten, Rules { ..three, size: 2 }, 1)
  expect listed(at_turn(rotation, 1, [51, 52, 53])) == "1, 2"
}

test "a turn makes no more offers than there are creators" {
  rotation = prepare(the_ten, Rules { ..three, size: 5, per_creator: 2 }, 10)
  expect plan(rotation) == (3, 5, 3)
  expect listed(at_turn(rotation, 1)) == "1, 53, 52*, 71*, 11*"
}

test "a turn makes no more offers than the shelf has slots" {
  rotation = prepare(the_ten, Rules { ..three, size: 2, newcomer_slots: 1 }, 10)
  expect plan(rotation) == (3, 5, 5)
  expect listed(at_turn(rotation, 1)) == "71*, 11*"
}

test "a low minimum lets a disliked newcomer wait" {
  rotation = prepare(the_ten, Rules { ..three, newcomer_min_score: -65_535 }, 1)
  expect plan(rotation) == (4, 6, 12)
  expect listed(at_turn(rotation, 3)) == "1, 53, 81*"
}

test "a newcomer waits if it scores exactly the minimum" {
  rotation = prepare(the_ten, Rules { ..three, newcomer_min_score: 13_386 }, 1)
  expect plan(rotation) == (2, 3, 4)
  expect listed(at_turn(rotation, 0)) == "1, 2, 52*"
}

test "a video waits if it's exactly at both of a newcomer's limits" {
  rules = Rules { ..three, newcomer_max_age_hours: 15, newcomer_max_showings: 500 }
  at_both = prepare(the_ten, rules, 1)
  expect plan(at_both) == (2, 3, 4)
  expect listed(at_turn(at_both, 2)) == "1, 53*, 2"

  fewer_showings = prepare(the_ten, Rules { ..rules, newcomer_max_showings: 499 }, 1)
  expect plan(fewer_showings) == (2, 2, 2)
  expect listed(at_turn(fewer_showings, 2)) == "1, 2, 52*"

  younger = Rules { ..fewer_showings.rules, newcomer_max_age_hours: 14 }
  expect plan(prepare(the_ten, younger, 1)) == (1, 1, 1)
}

test "with weights of 0, every video ties at the minimum, so all of the newcomers wait" {
  weights = Weights { play: 0, completion: 0, dislike: 0, uncertainty: 0 }
  rules = Rules { ..three, newcomer_slots: 1 }
  catalog = Catalog.new(the_ten)
  for position in 0..the_ten.size {
    expect catalog.explain(position, weights) == Breakdown {
      play_points: 0,
      completion_points: 0,
      uncertainty_bonus: 0,
      age_penalty: 0,
      dislike_penalty: 0,
    }
  }

  expect listed(fill(the_ten, rules, weights: weights)) == "2, 3, 11"
  rotation = prepare(the_ten, rules, 1, weights)
  expect plan(rotation) == (4, 6, 12)
  expect listed(at_turn(rotation, 3)) == "2, 11, 81*"
}

test "there are no offers if nothing is waiting" {
  rotation = prepare(the_ten, Rules { ..three, newcomer_min_score: 30_000 }, 1)
  expect plan(rotation) == (0, 0, 0)
  expect listed(at_turn(rotation, each(0, 1, 7, u64.max_value()))) == "1, 53, 2"
}

test "there are no offers without trial slots" {
  rotation = prepare(the_ten, three, 0)
  expect plan(rotation) == (3, 5, 0)
  expect listed(at_turn(rotation, each(0, 1, 7, u64.max_value()))) == "1, 53, 2"
}

test "there are no offers if the creator limit or the size is 0" {
  rules = each(Rules { ..three, per_creator: 0 }, Rules { ..three, size: 0 })
  rotation = prepare(the_ten, rules, 1)
  expect plan(rotation) == (3, 5, 0)
  expect listed(at_turn(rotation, 1)) == ""
}

test "an empty catalog has no offers" {
  rotation = prepare([], three, 1)
  expect plan(rotation) == (0, 0, 0)
  expect listed(at_turn(rotation, 1)) == ""
}

test "the largest limits rank the whole catalog" {
  most = 1 << 56
  rotation = prepare(the_ten, Rules { size: most, per_creator: most, newcomer_slots: most }, most)
  expect plan(rotation) == (3, 5, 3)
  expect listed(at_turn(rotation, u64.max_value())) == "1, 53, 2, 52, 71*, 51*, 3, 11*, 4, 81"
}

test "a cycle tries every waiting video that stays unblocked, whatever else is" (seed: u64) {
  var rng = random.new(seed)
  rotation = any_rotation(edit rng, rng.below(40))
  if rotation.cycle == 0 { return }

  waiting = plain.turns(rotation.catalog.videos, rotation.rules, 0, rotation.weights).waiting
  (staying, first) = (waiting.filter(_ => rng.chance(0.5)), any_turn(edit rng))
  others = rotation.catalog.videos.filter(video => not staying.has(video))
  start = min(first, u64.max_value() - u64(rotation.cycle - 1))
  var tried = List<Video>()
  for step in 0..rotation.cycle {
    tried.append(trial_videos(rotation.fill(start + u64(step), any_blocked(edit rng, others))))
  }

  expect staying.all(video => tried.has(video))
}

test "with no trial slots, every turn gives the shelf that fill does" (seed: u64) {
  var rng = random.new(seed)
  catalog = Frozen.of(Catalog.new(likely_videos(edit rng, rng.below(300))))
  (rules, blocked, weights) =
    (lenient_rules(edit rng), any_blocked(edit rng, catalog.videos), any_weights(edit rng))
  expect Rotation.new(catalog, rules, 0, weights).fill(any_turn(edit rng), blocked)
    == catalog.fill(rules, blocked, weights)
}

test "a flood of uploads wins its creator no extra turns" {
  videos = List.filled_by(300, at => Video {
    id: VideoId(at),
    creator: CreatorId(min(at, 2)),
    category: 1,
    age_hours: 0,
  })

  rules = Rules { size: 5, per_creator: 5, newcomer_slots: 0 }
  rotation = Rotation.new(Frozen.of(Catalog.new(videos)), rules, 2)
  tried = List.filled_by(30, turn => trial_videos(rotation.fill(u64(turn), Set()))).flatten()
  expect [0, 1, 2].map(creator => tried.count(video => video.creator == CreatorId(creator)))
    == [20, 20, 20]
}

test "visits that share a rotation get the same shelves, in any order or all at once" {
  var rng = random.new(1)
  catalog = Frozen.of(Catalog.new(likely_videos(edit rng, 300)))
  rules = Rules { size: 8, per_creator: 2, newcomer_slots: 2 }
  rotation = Rotation.new(catalog, rules, 3)
  blocked = List.filled_by(20, _ => any_blocked(edit rng, catalog.videos))
  backward = List.filled_by(20, at => rotation.fill(u64(19 - at), blocked[19 - at]))
  expect rotation.cycle > 0
  expect parallel.filled_by(20, at => rotation.fill(u64(at), blocked[at])) == backward.reversed()
}
