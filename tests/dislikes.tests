// What dislikes do to scores and shelves.

import random
import shelf { Breakdown, Catalog, Rules, Video }
import ./fixtures { the_ten, three }
import ./samples { any_videos, any_weights }
import ./shelves { fill, listed, plan, prepare }

const liked = Video {
  id: 1,
  creator: 1,
  category: 1,
  age_hours: 0,
  showings: 10_000,
  plays: 1000,
  finishes: 500,
  dislikes: 10,
}

const blank = Video { id: 2, creator: 2, category: 1, age_hours: 0 }
const one_slot = Rules { size: 1, per_creator: 1, newcomer_slots: 1 }
const two_slots = Rules { ..one_slot, size: 2 }

fn newcomer_marks(catalog: Catalog, rules: Rules) -> List<Bool> {
  fill(catalog.videos, rules).map(pick => pick.is_newcomer)
}

// The breakdown of a video of age 0 whose play and completion rates are those of `liked`.
fn typical(uncertainty_bonus: Int, dislike_penalty: Int) -> Breakdown {
  Breakdown {
    play_points: 999,
    completion_points: 10_000,
    uncertainty_bonus,
    age_penalty: 0,
    dislike_penalty,
  }
}

test "dislikes count when every other count is missing" {
  catalog = Catalog.new([liked, Video { ..blank, dislikes: 50_000 }])
  expect catalog.scores() == [10_470, -48_910]
  expect catalog.explain(1) == typical(31, 59_940)
  expect listed(fill(catalog.videos, one_slot)) == "1"
  expect newcomer_marks(catalog, two_slots) == [false, false]
}

test "with no plays, dislikes are measured against the showings" {
  catalog = Catalog.new([liked, Video { ..blank, showings: 1000, dislikes: 900 }])
  expect catalog.scores() == [10_470, -40_240]
  expect catalog.explain(1) == typical(218, 51_457)
  expect listed(fill(catalog.videos, one_slot)) == "1"
}

test "with no plays, a few dislikes still cost the average" {
  dislikes: u32? = each(5, none)
  catalog = Catalog.new([liked, Video { ..blank, showings: 1000, dislikes }])
  expect catalog.scores() == [10_470, 10_619]
  expect catalog.explain(1) == typical(218, 598)
  expect listed(fill(catalog.videos, one_slot)) == "2"
}

test "dislikes count when there are 0 plays" {
  catalog = Catalog.new([liked, Video { ..blank, showings: 200, plays: 0, dislikes: 40 }])
  expect catalog.scores() == [10_470, 924]
  expect catalog.explain(1) == Breakdown { ..typical(447, 9719), play_points: 196 }
  expect listed(fill(catalog.videos, one_slot)) == "2"
}

test "dislikes count as showings even when the plays are known" {
  dislikes = u32(each(1000, 1001))
  hated = Video { ..blank, category: 2, showings: 100, plays: 10, finishes: 5, dislikes }
  catalog = Catalog.new([liked, hated])
  expect catalog.scores() == [10_470, -261]
  expect catalog.explain(1) == typical(218, 11_478)  // (60,000 * 10 + 1,774 * 50) / 60
  expect listed(fill(catalog.videos, two_slots)) == "1, 2"
  expect newcomer_marks(catalog, two_slots) == [false, dislikes == 1000]
}

const older = Video { ..liked, age_hours: 100 }

const hated_newcomer = Video {
  ..blank,
  age_hours: 1,
  showings: 900,
  plays: 900,
  finishes: 0,
  dislikes: 900,
}

test "a hated newcomer gets no reserved slot, but can have one that's left over" {
  catalog = Catalog.new([older, hated_newcomer])
  expect catalog.scores() == [7594, -48_296]
  expect listed(fill(catalog.videos, one_slot)) == "1"
  expect listed(fill(catalog.videos, two_slots)) == "1, 2"
  expect newcomer_marks(catalog, two_slots) == [false, true]
}

test "a hated newcomer doesn't use up its creator's limit" {
  catalog = Catalog.new([older, Video { ..hated_newcomer, creator: 1 }])
  expect listed(fill(catalog.videos, two_slots)) == "1"
  expect listed(fill(catalog.videos, Rules { ..two_slots, newcomer_min_score: -65_535 })) == "2"
}

test "a newcomer that scores exactly the minimum gets the reserved slot" {
  catalog = Catalog.new([older, hated_newcomer])
  expect listed(fill(catalog.videos, Rules { ..one_slot, newcomer_min_score: -48_296 })) == "2"
  expect listed(fill(catalog.videos, Rules { ..one_slot, newcomer_min_score: -48_295 })) == "1"
}

// Video 9 comes first, and then the ten, which are in its category.
fn nine_and_the_ten(showings: u32, plays: u32, finishes: u32?, dislikes: u32?) -> Catalog {
  nine = Video { ..older, id: 9, creator: 9, showings, plays, finishes, dislikes }
  Catalog.new([nine] + the_ten)
}

test "a hated video sinks its category's newcomers, even if it's blocked" {
  catalog = nine_and_the_ten(1_000_000, 1_000_000, 0, 500_000)
  picks = fill(catalog.videos, three)
  expect fill(catalog.videos, three, [9]) == picks
  expect listed(picks) == "1, 2, 3"
  expect picks.map(pick => pick.score.total()) == [14_618, 12_946, 11_273]

  newcomer = catalog.videos.find_where(video => video.id == 71) else panic("it's one of the ten")
  expect catalog.scores()[newcomer] == -19_381
  expect plan(prepare(catalog.videos, three, 1)) == (0, 0, 0)
}

test "filling in a missing count of dislikes can raise a score" {
  expect nine_and_the_ten(10_000, 1000, 800, none).scores()[0] == 14_144
  expect nine_and_the_ten(10_000, 1000, 800, 0).scores()[0] == 14_847
  expect nine_and_the_ten(10_000, 1000, 800, 1).scores()[0] == 14_789
}

test "a video with one play pays for only one of its dislikes" {
  unplayed = nine_and_the_ten(100_000, 0, none, 50_000).explain(0)
  expect unplayed.total() == -19_083 and unplayed.dislike_penalty == 29_985

  played = nine_and_the_ten(100_000, 1, none, 50_000).explain(0)
  expect played.total() == 8996 and played.dislike_penalty == 1906
}

test "a dislike can decide a near tie in the disliked video's favor" {
  unknown = Video { ..blank, id: 1, creator: 1, age_hours: 100 }
  popular = Video { ..unknown, showings: 1_000_000, plays: 100_000 }
  second = Video { ..popular, id: 2, creator: 2, finishes: 61_328, dislikes: 101 }
  third = Video { ..popular, id: 3, creator: 3, finishes: 50_000, dislikes: 100 }
  rules = Rules { ..three, size: 1 }

  before = Catalog.new([unknown, second, third])
  expect before.scores()[..2] == [11_594, 11_594]
  expect listed(fill(before.videos, rules)) == "1"

  after = Catalog.new([unknown, Video { ..second, dislikes: 102 }, third])
  expect after.scores()[..2] == [11_592, 11_593]
  expect listed(fill(after.videos, rules)) == "2"
}

test "extra dislikes raise no video's score" (seed: u64, extra: u32) {
  var rng = random.new(seed)
  var videos = any_videos(edit rng, rng.between(1, 40))
  weights = any_weights(edit rng)
  before = Catalog.new(videos).scores(weights)
  videos[0].dislikes = videos[0].dislikes.map(dislikes => dislikes.saturating_add(extra))
  for position, score in Catalog.new(videos).scores(weights) { expect score <= before[position] }
}

test "one more dislike raises no score, whichever other counts are missing" {
  counts: [u32?; 4] = [none, 0, 3, 200]
  other = Video { id: 1, creator: 1, category: 1, plays: 100, dislikes: u32(each(0, 5, 100)) }
  (showings, plays, finishes) = (counts[each(0..4)], counts[each(0..4)], counts[each(0..4)])
  for dislikes in [0, 1, 2, 3, 199, 200, u32.max_value() - 1] {
    video = Video { id: 2, creator: 2, category: 1, showings, plays, finishes, dislikes }
    before = Catalog.new([other, video]).scores()
    after = Catalog.new([other, Video { ..video, dislikes: dislikes + 1 }]).scores()
    expect after[0] <= before[0] and after[1] <= before[1]
  }
}
