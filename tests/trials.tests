// Trial slots, with shelves that were worked out by hand.

import shelf { Breakdown, Catalog, Pick, Rotation, Rules, VideoId, Weights }
import ./fixtures { the_ten, three }

// Every case is tried with the videos in both orders.
pub fn prepare(rules: Rules, trial_slots: Size, is_reversed: Bool) -> Rotation {
  catalog = Catalog.new(if is_reversed { the_ten.reversed() } else { the_ten })
  Rotation.new(Frozen.of(catalog), rules, trial_slots)
}

pub fn plan(rotation: Rotation) -> (Int, Int, Int) {
  (rotation.waiting_creators, rotation.waiting_videos, rotation.cycle)
}

// A star marks a trial pick, and a caret the pinned video.
pub fn listed(picks: [Pick]) -> Text {
  picks
    .map(pick => {
      (star, caret) = (if pick.is_trial { "*" } else { "" }, if pick.is_pinned { "^" } else { "" })
      "{pick.video.id}{star}{caret}"
    })
    .join(", ")
}

pub fn shown(rotation: Rotation, turn: u64, blocked: [VideoId] = []) -> Text {
  listed(rotation.fill(turn, Set.of(blocked)))
}

test "the videos have the scores that these cases rely on" {
  expect Catalog.new(the_ten).scores()
    == [16_483, 14_811, 13_139, 3104, 13_124, 13_298, 13_476, 15_026, 13_386, -22_879]
}

test "creators take turns, and so do each one's videos" {
  rotation = prepare(three, 1, each(false, true))
  expect plan(rotation) == (3, 5, 9)
  picks = List.filled_by(10, turn => rotation.fill(u64(turn), Set())).flatten()
  expect picks.filter(pick => pick.is_trial).map(pick => pick.video.id)
    == [11, 51, 71, 11, 52, 71, 11, 53, 71, 11]
  expect shown(rotation, 0) == "53, 2, 11*"
  expect shown(rotation, 1) == "1, 2, 51*"
  expect shown(rotation, 2) == "1, 53, 71*"
  expect shown(rotation, 7) == "1, 53*, 2"
}

test "turns from a clock only try every video once they're divided by their step" {
  rotation = prepare(three, 1, each(false, true))
  seconds = List.filled_by(1000, minute => u64(60 * minute))
  expect trial_counts(rotation, seconds) == [(11, 1000)]
  expect trial_counts(rotation, seconds.map(second => second / 60))
    == [(11, 334), (51, 111), (52, 111), (53, 111), (71, 333)]
}

fn trial_counts(rotation: Rotation, turns: [u64]) -> List<(VideoId, Int)> {
  var counts = Map<VideoId, Int>()
  for pick in turns.flat_map(turn => rotation.fill(turn, Set())) {
    if pick.is_trial { counts.increment(pick.video.id) }
  }

  counts.map((id, count) => (id, count)).sorted()
}

test "a turn makes an offer for each trial slot" {
  rotation = prepare(three, 2, each(false, true))
  expect plan(rotation) == (3, 5, 5)
  expect shown(rotation, 0) == "2, 51*, 11*"
  expect shown(rotation, 1) == "53, 71*, 11*"
  expect shown(rotation, 2) == "1, 52*, 71*"
  expect shown(rotation, 3) == "53*, 2, 11*"
  expect shown(rotation, 18_446_744_073_709_551_615) == "2, 52*, 11*"
}

test "a blocked video's offer passes to its creator's next, or lapses" {
  rotation = prepare(three, 1, each(false, true))
  expect shown(rotation, 7, [53]) == "1, 2, 51*"
  expect shown(rotation, 7, [51, 52, 53]) == "1, 2, 71"
  expect shown(rotation, 8, [53]) == "1, 2, 71*"
  expect shown(rotation, 8, [51, 52, 53]) == "1, 2, 71*"
}

test "a trial pick counts toward its creator's limit, and uses up no reserved slot" {
  is_reversed = each(false, true)
  rules = Rules { ..three, newcomer_slots: 1 }
  expect shown(prepare(rules, 1, is_reversed), 1) == "1, 71, 51*"
  expect shown(prepare(rules, 1, is_reversed), 7) == "1, 53*, 71"
  expect shown(prepare(Rules { ..rules, per_creator: 2 }, 1, is_reversed), 7) == "1, 53*, 52"
}

test "the slot of an offer that lapses isn't an extra reserved one" {
  rotation = prepare(Rules { ..three, size: 2 }, 1, each(false, true))
  expect shown(rotation, 1, [51, 52, 53]) == "1, 2"
}

test "a turn makes no more offers than there are creators" {
  rotation = prepare(Rules { ..three, size: 5, per_creator: 2 }, 10, each(false, true))
  expect plan(rotation) == (3, 5, 3)
  expect shown(rotation, 1) == "1, 53, 52*, 71*, 11*"
}

test "a turn makes no more offers than the shelf has slots" {
  rotation = prepare(Rules { ..three, size: 2, newcomer_slots: 1 }, 10, each(false, true))
  expect plan(rotation) == (3, 5, 5)
  expect shown(rotation, 1) == "71*, 11*"
}

test "a low minimum lets a disliked newcomer wait" {
  rotation = prepare(Rules { ..three, newcomer_min_score: -65_535 }, 1, each(false, true))
  expect plan(rotation) == (4, 6, 12)
  expect shown(rotation, 3) == "1, 53, 81*"
}

test "a newcomer waits if it scores exactly the minimum" {
  rotation = prepare(Rules { ..three, newcomer_min_score: 13_386 }, 1, each(false, true))
  expect plan(rotation) == (2, 3, 4)
  expect shown(rotation, 0) == "1, 2, 52*"
}

test "a video waits if it's exactly at both of a newcomer's limits" {
  is_reversed = each(false, true)
  rules = Rules { ..three, newcomer_max_age_hours: 15, newcomer_max_showings: 500 }
  at_both = prepare(rules, 1, is_reversed)
  expect plan(at_both) == (2, 3, 4)
  expect shown(at_both, 2) == "1, 53*, 2"

  fewer_showings = prepare(Rules { ..rules, newcomer_max_showings: 499 }, 1, is_reversed)
  expect plan(fewer_showings) == (2, 2, 2)
  expect shown(fewer_showings, 2) == "1, 2, 52*"

  younger = Rules { ..fewer_showings.rules, newcomer_max_age_hours: 14 }
  expect plan(prepare(younger, 1, is_reversed)) == (1, 1, 1)
}

test "with weights of 0, every video ties at the minimum, so all of the newcomers wait" {
  weights = Weights { play: 0, completion: 0, dislike: 0, uncertainty: 0 }
  rules = Rules { ..three, newcomer_slots: 1 }
  catalog = Frozen.of(Catalog.new(the_ten))
  for position in 0..the_ten.size {
    expect catalog.explain(position, weights) == Breakdown {
      play_points: 0,
      completion_points: 0,
      uncertainty_bonus: 0,
      age_penalty: 0,
      dislike_penalty: 0,
    }
  }

  expect listed(catalog.fill(rules, Set(), weights)) == "2, 3, 11"
  rotation = Rotation.new(catalog, rules, 1, weights)
  expect plan(rotation) == (4, 6, 12)
  expect shown(rotation, 3) == "2, 11, 81*"
}

test "there are no offers if nothing is waiting" {
  rotation = prepare(Rules { ..three, newcomer_min_score: 30_000 }, 1, each(false, true))
  expect plan(rotation) == (0, 0, 0)
  expect shown(rotation, each(0, 1, 7, u64.max_value())) == "1, 53, 2"
}

test "there are no offers without trial slots" {
  rotation = prepare(three, 0, each(false, true))
  expect plan(rotation) == (3, 5, 0)
  expect shown(rotation, each(0, 1, 7, u64.max_value())) == "1, 53, 2"
}

test "there are no offers if the creator limit or the size is 0" {
  rules = each(Rules { ..three, per_creator: 0 }, Rules { ..three, size: 0 })
  rotation = prepare(rules, 1, each(false, true))
  expect plan(rotation) == (3, 5, 0)
  expect shown(rotation, 1) == ""
}

test "an empty catalog has no offers" {
  rotation = Rotation.new(Frozen.of(Catalog.new([])), three, 1)
  expect plan(rotation) == (0, 0, 0)
  expect shown(rotation, 1) == ""
}

test "the largest limits rank the whole catalog" {
  most = 1 << 56
  rotation = prepare(Rules { size: most, per_creator: most, newcomer_slots: most }, most, false)
  expect plan(rotation) == (3, 5, 3)
  expect shown(rotation, u64.max_value()) == "1, 53, 2, 52, 71*, 51*, 3, 11*, 4, 81"
}
