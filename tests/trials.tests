// Trial slots, with shelves that were worked out by hand.

import shelf { Catalog, Rotation, Rules, Video }

const hit = Video {
  id: 1,
  creator: 1,
  category: 1,
  age_hours: 100,
  showings: 10_000,
  plays: 1000,
  finishes: 900,
  dislikes: 0,
}

const untried = Video { ..hit, showings: 0, plays: 0, finishes: 0 }
const tried = Video { ..untried, showings: 500, plays: 50 }

const videos: List<Video> = [
  hit,
  Video { ..hit, id: 2, creator: 2, finishes: 800 },
  Video { ..hit, id: 3, creator: 3, finishes: 700 },
  Video { ..hit, id: 4, creator: 4, finishes: 100 },
  Video { ..untried, id: 11, creator: 1, age_hours: 30 },
  Video { ..untried, id: 51, creator: 5, age_hours: 20 },
  Video { ..untried, id: 52, creator: 5, age_hours: 10 },
  Video { ..tried, id: 53, creator: 5, age_hours: 5, finishes: 40 },
  Video { ..untried, id: 71, creator: 7, age_hours: 15 },
  Video { ..tried, id: 81, creator: 8, age_hours: 1, dislikes: 50 },
]

const three = Rules { size: 3, per_creator: 1, newcomer_slots: 0 }

// Every case is tried with the videos in both orders.
fn prepare(rules: Rules, trial_slots: Size, is_reversed: Bool) -> Rotation {
  catalog = Catalog.new(if is_reversed { videos.reversed() } else { videos })
  Rotation.new(Frozen.of(catalog), rules, trial_slots)
}

fn plan(rotation: Rotation) -> (Int, Int, Int) {
  (rotation.waiting_creators, rotation.waiting_videos, rotation.cycle)
}

test "the videos have the scores that these cases rely on" {
  expect Catalog.new(videos).scores()
    == [16_483, 14_811, 13_139, 3104, 13_124, 13_298, 13_476, 15_026, 13_386, -22_879]
}

test "creators take turns, and so do each one's videos" {
  rotation = prepare(three, 1, each(false, true))
  expect plan(rotation) == (3, 5, 9)
}

test "a turn makes an offer for each trial slot" {
  rotation = prepare(three, 2, each(false, true))
  expect plan(rotation) == (3, 5, 5)
}

test "a turn makes no more offers than there are creators" {
  rotation = prepare(Rules { ..three, size: 5, per_creator: 2 }, 10, each(false, true))
  expect plan(rotation) == (3, 5, 3)
}

test "a turn makes no more offers than the shelf has slots" {
  rotation = prepare(Rules { ..three, size: 2, newcomer_slots: 1 }, 10, each(false, true))
  expect plan(rotation) == (3, 5, 5)
}

test "a low minimum lets a disliked newcomer wait" {
  rotation = prepare(Rules { ..three, newcomer_min_score: -65_535 }, 1, each(false, true))
  expect plan(rotation) == (4, 6, 12)
}

test "a newcomer waits if it scores exactly the minimum" {
  rotation = prepare(Rules { ..three, newcomer_min_score: 13_386 }, 1, each(false, true))
  expect plan(rotation) == (2, 3, 4)
}

test "there are no offers if nothing is waiting" {
  rotation = prepare(Rules { ..three, newcomer_min_score: 30_000 }, 1, each(false, true))
  expect plan(rotation) == (0, 0, 0)
}

test "there are no offers without trial slots" {
  rotation = prepare(three, 0, each(false, true))
  expect plan(rotation) == (3, 5, 0)
}

test "there are no offers if the creator limit or the size is 0" {
  rules = each(Rules { ..three, per_creator: 0 }, Rules { ..three, size: 0 })
  rotation = prepare(rules, 1, each(false, true))
  expect plan(rotation) == (3, 5, 0)
}

test "an empty catalog has no offers" {
  rotation = Rotation.new(Frozen.of(Catalog.new([])), three, 1)
  expect plan(rotation) == (0, 0, 0)
}
