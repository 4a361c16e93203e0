// Heavily disliked videos, with scores that were worked out by hand.

import shelf { Breakdown, Catalog, Rules, Video, VideoId }

const liked = Video {
  id: 1,
  creator: 1,
  category: 1,
  age_hours: 0,
  showings: 10_000,
  plays: 1000,
  finishes: 500,
  dislikes: 10,
}

const blank = Video { id: 2, creator: 2, category: 1, age_hours: 0 }
const one_slot = Rules { size: 1, per_creator: 1, newcomer_slots: 1 }
const two_slots = Rules { ..one_slot, size: 2 }

fn ids(catalog: Catalog, rules: Rules) -> List<VideoId> {
  catalog.fill(rules, Set()).map(pick => pick.video.id)
}

fn newcomer_marks(catalog: Catalog, rules: Rules) -> List<Bool> {
  catalog.fill(rules, Set()).map(pick => pick.is_newcomer)
}

// The breakdown of a video of age 0 whose play and completion rates are those of `liked`.
fn typical(uncertainty_bonus: Int, dislike_penalty: Int) -> Breakdown {
  Breakdown {
    play_points: 999,
    completion_points: 10_000,
    uncertainty_bonus,
    age_penalty: 0,
    dislike_penalty,
  }
}

test "dislikes count when every other count is missing" {
  catalog = Catalog.new([liked, Video { ..blank, dislikes: 50_000 }])
  expect catalog.scores() == [10_470, -48_910]
  expect catalog.explain(1) == typical(31, 59_940)
  expect ids(catalog, one_slot) == [1]
  expect newcomer_marks(catalog, two_slots) == [false, false]
}

test "with no plays, dislikes are measured against the showings" {
  catalog = Catalog.new([liked, Video { ..blank, showings: 1000, dislikes: 900 }])
  expect catalog.scores() == [10_470, -40_240]
  expect catalog.explain(1) == typical(218, 51_457)
  expect ids(catalog, one_slot) == [1]
}

test "with no plays, a few dislikes still cost the average" {
  dislikes: u32? = each(5, none)
  catalog = Catalog.new([liked, Video { ..blank, showings: 1000, dislikes }])
  expect catalog.scores() == [10_470, 10_619]
  expect catalog.explain(1) == typical(218, 598)
  expect ids(catalog, one_slot) == [2]
}

test "dislikes count when there are 0 plays" {
  catalog = Catalog.new([liked, Video { ..blank, showings: 200, plays: 0, dislikes: 40 }])
  expect catalog.scores() == [10_470, 924]
  expect catalog.explain(1) == Breakdown { ..typical(447, 9719), play_points: 196 }
  expect ids(catalog, one_slot) == [2]
}

test "dislikes count as showings even when the plays are known" {
  dislikes = u32(each(1000, 1001))
  hated = Video { ..blank, category: 2, showings: 100, plays: 10, finishes: 5, dislikes }
  catalog = Catalog.new([liked, hated])
  expect catalog.scores() == [10_470, -261]
  expect catalog.explain(1) == typical(218, 11_478)  // (60,000 * 10 + 1,774 * 50) / 60
  expect ids(catalog, two_slots) == [1, 2]
  expect newcomer_marks(catalog, two_slots) == [false, dislikes == 1000]
}

const older = Video { ..liked, age_hours: 100 }

const hated_newcomer = Video {
  ..blank,
  age_hours: 1,
  showings: 900,
  plays: 900,
  finishes: 0,
  dislikes: 900,
}

test "a hated newcomer gets no reserved slot, but can have one that's left over" {
  catalog = Catalog.new([older, hated_newcomer])
  expect catalog.scores() == [7594, -48_296]
  expect ids(catalog, one_slot) == [1]
  expect ids(catalog, two_slots) == [1, 2]
  expect newcomer_marks(catalog, two_slots) == [false, true]
}

test "a hated newcomer doesn't use up its creator's limit" {
  catalog = Catalog.new([older, Video { ..hated_newcomer, creator: 1 }])
  expect ids(catalog, two_slots) == [1]
  expect ids(catalog, Rules { ..two_slots, newcomer_min_score: -65_535 }) == [2]
}

test "a newcomer that scores exactly the minimum gets the reserved slot" {
  catalog = Catalog.new([older, hated_newcomer])
  expect ids(catalog, Rules { ..one_slot, newcomer_min_score: -48_296 }) == [2]
  expect ids(catalog, Rules { ..one_slot, newcomer_min_score: -48_295 }) == [1]
}
