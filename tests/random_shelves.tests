// Shelves and turns from random catalogs, against those of the plain version.

import random { Rng }
import shelf { Catalog, Rotation, Rules, Video, VideoId }
import ./plain
import ./samples {
  any_blocked, any_pin, any_rotation, any_rules, any_turn, any_videos, any_weights, lenient_rules,
  likely_videos, thinly_tried_videos, videos_for_turns,
}
import ./shelves { plan, trial_videos }

// Draws the weights and a turn, and checks every answer with the videos in both orders.
fn compare(videos: [Video], rules: Rules, blocked: Set<VideoId>, trial_slots: Size, edit rng: Rng) {
  (weights, turn) = (any_weights(edit rng), any_turn(edit rng))
  scores = videos.map(video => i32(plain.score(video, videos, weights)))
  picks = plain.picks(videos, rules, blocked, weights)
  turns = plain.turns(videos, rules, trial_slots, weights)
  picks_at_turn = plain.picks(videos, rules, blocked, weights, turns.offered(turn, blocked))

  expect Catalog.new(copy videos).scores(weights) == scores
  for ordered in [copy videos, videos.reversed()] {
    catalog = Frozen.of(Catalog.new(ordered))
    expect catalog.fill(rules, blocked, weights) == picks

    rotation = Rotation.new(catalog, rules, trial_slots, weights)
    expect plan(rotation) == (turns.creators.size, turns.waiting.size, turns.cycle)
    expect rotation.fill(turn, blocked) == picks_at_turn
  }
}

test "the shelf is the plain version's, whatever order the videos come in" (seed: u64) {
  var rng = random.new(seed)
  videos = any_videos(edit rng, rng.below(50))
  compare(videos, any_rules(edit rng), any_blocked(edit rng, videos), rng.below(7), edit rng)
}

test "a shelf with a pin is the plain version's, whatever order the videos come in" (seed: u64) {
  var rng = random.new(seed)
  count = rng.below(50)
  videos = if rng.chance(0.5) {
    any_videos(edit rng, count)
  } else {
    likely_videos(edit rng, count)
  }

  rules = Rules { ..lenient_rules(edit rng), pin: any_pin(edit rng, videos) }
  compare(videos, rules, any_blocked(edit rng, videos), rng.below(7), edit rng)
}

test "a turn's shelf is the plain version's, whatever order the videos come in" (seed: u64) {
  var rng = random.new(seed)
  videos = videos_for_turns(edit rng, rng.below(50))
  compare(videos, lenient_rules(edit rng), any_blocked(edit rng, videos), rng.below(7), edit rng)
}

test "a turn's shelf with a pin is the plain version's" (seed: u64) {
  var rng = random.new(seed)
  videos = videos_for_turns(edit rng, rng.below(50))
  rules = Rules { ..lenient_rules(edit rng), pin: any_pin(edit rng, videos) }
  compare(videos, rules, any_blocked(edit rng, videos), rng.below(7), edit rng)
}

test "scores, shelves and turns are the plain version's when trials are few" (seed: u64) {
  var rng = random.new(seed)
  videos = thinly_tried_videos(edit rng, rng.below(30))
  compare(videos, lenient_rules(edit rng), blocked: Set(), trial_slots: 2, edit rng)
}

// These have enough videos for a sweep, and for a queue to be left before its end.
test "the rest of a turn's shelf is the plain version's in a larger catalog" (seed: u64) {
  var rng = random.new(seed)
  rotation = any_rotation(edit rng, rng.below(400))
  (catalog, weights) = (rotation.catalog, rotation.weights)
  blocked = any_blocked(edit rng, catalog.videos)
  scores = List.filled_by(catalog.videos.size, at => catalog.explain(at, weights).total())
  picks = rotation.fill(any_turn(edit rng), blocked)
  expect picks.map(pick => pick.video)
    == plain.fill(catalog.videos, scores, rotation.rules, blocked, trial_videos(picks))
}
