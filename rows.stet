// The numbers of 16 videos, laid out for vector code. Each video has one lane of every row.

import ./video { Video }

pub const lanes = 16

pub type Lane = Int where 0 <= it < lanes
pub type Row = [u32; lanes]

// What `video.Evidence` holds, for every lane.
pub data EvidenceRows { hits: Row = [0; lanes], trials: Row = [0; lanes] }

// Stands for a missing number. The rows are twice as wide for it, but copying a video's fields is
// scalar work, and this takes far fewer instructions than setting a flag for each.
const missing = -1

type Numbers = [Int; lanes]

pub type Rows {
  ages: Numbers = [missing; lanes],
  showings: Numbers = [missing; lanes],
  plays: Numbers = [missing; lanes],
  finishes: Numbers = [missing; lanes],
  dislikes: Numbers = [missing; lanes],
}

pub fn Rows.new() -> Rows { Rows {} }

// If there are fewer videos than lanes, the spare lanes are left as they were.
pub fn Rows.load(edit self, videos: [Video]) {
  require videos.size <= lanes

  each_lane(videos, (lane, video) => {
    @ages[lane] = widen(video.age_hours)
    @showings[lane] = widen(video.showings)
    @plays[lane] = widen(video.plays)
    @finishes[lane] = widen(video.finishes)
    @dislikes[lane] = widen(video.dislikes)
  })
}

// Starts to fetch some videos from memory. Asking for every other one reaches every cache line.
pub inline fn prefetch(videos: [Video], start: Size, count: Size) {
  for at in 0..count by 2 { videos.prefetch(start + at) }
}

// Calls `visit` on each video and its lane. The usual case has a constant count, to be unrolled.
pub inline fn each_lane(videos: [Video], visit: fn(Lane, Video)) {
  require videos.size <= lanes

  if videos.size == lanes {
    for lane in 0..lanes { visit(lane, videos[lane]) }
  } else {
    for lane, video in videos { visit(lane, video) }
  }
}

inline fn widen(number: u32?) -> Int {
  if number is some(known) { Int(known) } else { missing }
}

// Call the rest from a `simd fn`. They follow the functions in video.stet.

pub inline fn Rows.play_evidence(self) -> EvidenceRows { evidence(@plays, @showings) }
pub inline fn Rows.completion_evidence(self) -> EvidenceRows { evidence(@finishes, @plays) }
pub inline fn Rows.dislike_evidence(self) -> EvidenceRows { evidence(@dislikes, @plays) }

pub inline fn Rows.exposure(self) -> Row {
  (showings, plays, finishes) = (or_zero(@showings), or_zero(@plays), or_zero(@finishes))
  row_of(lane => max(showings[lane], max(plays[lane], finishes[lane])))
}

// A missing age is 0.
pub inline fn Rows.age_hours(self) -> Row { or_zero(@ages) }

// Has 1 where the age is known, and 0 where it's missing.
pub inline fn Rows.has_age(self) -> Row {
  gaps = missing_lanes(@ages)
  row_of(lane => gaps[lane] +% 1)
}

inline fn evidence(hits: Numbers, trials: Numbers) -> EvidenceRows {
  (no_hits, hit_counts, trial_counts) = (missing_lanes(hits), or_zero(hits), or_zero(trials))
  known_trials = row_of(lane => trial_counts[lane] & ~no_hits[lane])
  EvidenceRows {
    hits: row_of(lane => min(hit_counts[lane], known_trials[lane])),
    trials: known_trials,
  }
}

inline fn or_zero(numbers: Numbers) -> Row {
  gaps = missing_lanes(numbers)
  row_of(lane => u32.wrap(numbers[lane]) & ~gaps[lane])
}

// Has every bit set where the number is missing, and none where it's known.
inline fn missing_lanes(numbers: Numbers) -> Row { row_of(lane => u32.wrap(numbers[lane] >> 32)) }

pub inline fn row_of(value: fn(Lane) -> u32) -> Row {
  var row: Row = [0; lanes]
  for lane in 0..lanes { row[lane] = value(lane) }
  row
}
