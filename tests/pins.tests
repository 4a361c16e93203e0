// The pinned video, on a plain shelf and at a rotation's turns.

import random
import shelf { Catalog, CategoryId, CreatorId, Rotation, Rules, Video, VideoId }
import ./fixtures { the_ten, three }
import ./samples { any_blocked, any_pin, any_rotation, any_turn }
import ./shelves { at_turn, fill, listed, plan, prepare, trial_videos }

test "the pinned video takes a better one's slot, and keeps its own score" {
  expect listed(fill(the_ten, three)) == "1, 53, 2"
  picks = fill(the_ten, Rules { ..three, pin: 4 })
  expect listed(picks) == "1, 53, 4^"
  expect picks[2].score.total() == 3104
}

test "a newcomer below the minimum can be pinned" {
  picks = fill(the_ten, Rules { ..three, pin: 81 })
  expect listed(picks) == "1, 53, 81^"
  expect picks[2].is_newcomer
}

test "the pinned video is marked even if it would have got on anyway" {
  expect listed(fill(the_ten, Rules { ..three, pin: 2 })) == "1, 53, 2^"
}

test "a pin that isn't in the catalog changes nothing" {
  expect listed(fill(the_ten, Rules { ..three, pin: 99 })) == "1, 53, 2"
  expect listed(fill([], Rules { ..three, pin: 99 })) == ""
}

test "the pinned video keeps its place in the order" {
  expect listed(fill(the_ten, Rules { ..three, size: 10, pin: 4 })) == "1, 53, 2, 71, 3, 4^, 81"
}

test "the pinned video goes on before the reserved slots, and doesn't use one up" {
  rules = Rules { ..three, size: 2, newcomer_slots: 1 }
  expect listed(fill(the_ten, rules)) == "1, 53"
  expect listed(fill(the_ten, Rules { ..rules, pin: 71 })) == "53, 71^"
  expect listed(fill(the_ten, Rules { ..rules, size: 1, pin: 4 })) == "4^"
}

test "a reserved slot passes over the pinned video, and over its creator's at the limit" {
  rules = Rules { ..three, size: 2, newcomer_slots: 1 }
  expect listed(fill(the_ten, Rules { ..rules, pin: 53 })) == "53^, 71"
  expect listed(fill(the_ten, Rules { ..rules, pin: 51 })) == "71, 51^"
}

test "the pinned video counts toward its creator's limit" {
  expect listed(fill(the_ten, Rules { ..three, pin: 11 })) == "53, 2, 11^"
  expect listed(fill(the_ten, Rules { ..three, per_creator: 2, pin: 11 })) == "1, 53, 11^"
}

test "a pin gets no slot if the size or the creator limit is 0" {
  expect listed(fill(the_ten, Rules { ..three, size: 0, pin: 4 })) == ""
  expect listed(fill(the_ten, Rules { ..three, per_creator: 0, pin: 4 })) == ""
}

test "a blocked video stays off when it's pinned, and its slot is an ordinary one" {
  expect listed(fill(the_ten, Rules { ..three, pin: 4 }, [4])) == "1, 53, 2"
  expect listed(fill(the_ten, Rules { ..three, size: 2, newcomer_slots: 1, pin: 11 }, [11]))
    == "1, 53"
}

test "a pin works with the largest limits" {
  most = 1 << 56
  expect listed(fill(the_ten, Rules {
    size: most,
    per_creator: most,
    newcomer_slots: most,
    pin: 4,
  })) == "1, 53, 2, 52, 71, 51, 3, 11, 4^, 81"
}

test "the pinned video has a slot at each turn, and changes no planning number" {
  rotation = prepare(the_ten, Rules { ..three, pin: 4 }, 1)
  expect plan(rotation) == (3, 5, 9)
  expect listed(at_turn(rotation, 0)) == "53, 11*, 4^"
  expect listed(at_turn(rotation, 1)) == "1, 51*, 4^"
  expect listed(at_turn(rotation, 2)) == "1, 71*, 4^"
  expect listed(at_turn(prepare(the_ten, Rules { ..three, newcomer_slots: 1, pin: 4 }, 1), 1))
    == "71, 51*, 4^"
}

test "a pinned trial pick has both marks, and takes one slot" {
  rotation = prepare(the_ten, Rules { ..three, pin: 71 }, 1)
  expect plan(rotation) == (3, 5, 9)
  expect listed(at_turn(rotation, 1)) == "1, 71^, 51*"
  expect listed(at_turn(rotation, 2)) == "1, 53, 71*^"
}

test "a pinned trial pick leaves the reserved slots as they were" {
  rules = Rules { ..three, per_creator: 2, newcomer_slots: 1, pin: 71 }
  expect listed(at_turn(prepare(the_ten, rules, 1), 2)) == "1, 53, 71*^"
}

test "the pinned video gives way to its creator's trial pick, only if that reaches the limit" {
  rotation = prepare(the_ten, Rules { ..three, pin: 1 }, 1)
  expect listed(at_turn(rotation, 0)) == "53, 2, 11*"
  expect listed(at_turn(rotation, 0, [11])) == "1^, 53, 2"
  expect listed(at_turn(rotation, 1)) == "1^, 2, 51*"
  expect listed(at_turn(prepare(the_ten, Rules { ..three, per_creator: 2, pin: 1 }, 1), 0))
    == "1^, 53, 11*"
}

test "the pinned video gives way to trial picks that fill the shelf, unless an offer lapses" {
  rotation = prepare(the_ten, Rules { ..three, pin: 4 }, 3)
  expect plan(rotation) == (3, 5, 3)
  expect listed(at_turn(rotation, 0)) == "71*, 51*, 11*"
  expect listed(at_turn(rotation, 0, [71])) == "51*, 11*, 4^"
}

test "a turn has no pinned video if that's blocked then, or isn't in the catalog" {
  rotation = prepare(the_ten, Rules { ..three, pin: 4 }, 1)
  expect listed(at_turn(rotation, 1, [4])) == "1, 2, 51*"
  expect listed(at_turn(rotation, 1)) == "1, 51*, 4^"
  expect listed(at_turn(prepare(the_ten, Rules { ..three, pin: 99 }, 1), 1)) == "1, 2, 51*"
}

test "a video with the largest ids and no counts can be pinned, and waits its turn" {
  last = Video {
    id: VideoId(u64.max_value()),
    creator: CreatorId(u64.max_value()),
    category: CategoryId(u32.max_value()),
    age_hours: 0,
  }

  rules = Rules { ..three, pin: last.id }
  videos = the_ten + [last]
  expect Catalog.new(videos).scores().last() == 13_659
  expect listed(fill(videos, rules)) == "1, 53, {last.id}^"

  rotation = prepare(videos, rules, 1)
  expect plan(rotation) == (4, 6, 12)
  expect listed(at_turn(rotation, 0)) == "53, {last.id}^, 11*"
  expect listed(at_turn(rotation, 3)) == "1, 53, {last.id}*^"
}

test "a pin changes no plan or trial pick, and nothing at all if it gets no slot" (seed: u64) {
  var rng = random.new(seed)
  (sample, trial_slots) = (any_rotation(edit rng, rng.below(200)), rng.below(7))
  without = Rotation.new(sample.catalog, sample.rules, trial_slots, sample.weights)
  rules = Rules { ..sample.rules, pin: any_pin(edit rng, sample.catalog.videos) }
  pinned = Rotation.new(sample.catalog, rules, trial_slots, sample.weights)
  expect plan(pinned) == plan(without)

  for _ in 0..5 {
    (turn, blocked) = (any_turn(edit rng), any_blocked(edit rng, sample.catalog.videos))
    (picks, usual) = (pinned.fill(turn, blocked), without.fill(turn, blocked))
    expect trial_videos(picks) == trial_videos(usual)
    expect picks.size == usual.size
    expect picks.any(pick => pick.is_pinned) or picks == usual
  }
}
