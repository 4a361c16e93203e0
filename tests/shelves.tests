// Fills and reads the shelves of the worked cases. Each is tried with its videos in both orders.

import shelf { Catalog, Pick, Rotation, Rules, Video, VideoId, Weights }

pub fn fill(
  videos: [Video],
  rules: Rules,
  blocked: [VideoId] = [],
  weights: Weights = Weights {},
) -> List<Pick> {
  picks = Catalog.new(copy videos).fill(rules, Set.of(blocked), weights)
  expect Catalog.new(videos.reversed()).fill(rules, Set.of(blocked), weights) == picks
  picks
}

pub fn prepare(
  videos: [Video],
  rules: Rules,
  trial_slots: Size,
  weights: Weights = Weights {},
) -> Rotation {
  catalog = Catalog.new(if each(false, true) { videos.reversed() } else { copy videos })
  Rotation.new(Frozen.of(catalog), rules, trial_slots, weights)
}

pub fn at_turn(rotation: Rotation, turn: u64, blocked: [VideoId] = []) -> List<Pick> {
  rotation.fill(turn, Set.of(blocked))
}

// The ids, in order. A star marks a trial pick, and a caret the pinned video.
pub fn listed(picks: [Pick]) -> Text {
  picks
    .map(pick => {
      (star, caret) = (if pick.is_trial { "*" } else { "" }, if pick.is_pinned { "^" } else { "" })
      "{pick.video.id}{star}{caret}"
    })
    .join(", ")
}

// The waiting creators, the waiting videos and the cycle.
pub fn plan(rotation: Rotation) -> (Int, Int, Int) {
  (rotation.waiting_creators, rotation.waiting_videos, rotation.cycle)
}

pub fn trial_videos(picks: [Pick]) -> List<Video> {
  picks.filter(pick => pick.is_trial).map(pick => pick.video)
}
