// The numbers of 16 videos, laid out for vector code. Each video has one lane of every row.

import ./video { Evidence, Video }

pub const lanes = 16

pub type Lane = Int where 0 <= it < lanes
pub type Row = [u32; lanes]

// What `video.Evidence` holds, for every lane.
pub data EvidenceRows { hits: Row = [0; lanes], trials: Row = [0; lanes] }

// Stands for a missing number. The rows are twice as wide for it, but copying a video's fields is
// scalar work, and this takes far fewer instructions than setting a flag for each.
const missing = -1

type Number = Int where missing <= it <= u32.max_value()
type Numbers = [Number; lanes]

pub type Rows {
  ages: Numbers = [missing; lanes],
  showings: Numbers = [missing; lanes],
  plays: Numbers = [missing; lanes],
  finishes: Numbers = [missing; lanes],
  dislikes: Numbers = [missing; lanes],
}

pub const no_numbers = Video { id: 0, creator: 0, category: 0 }

// As much of a video as a lane holds.
pub spec fn numbers_of(video: Video) -> Video { Video { ..video, id: 0, creator: 0, category: 0 } }

pub spec fn Rows.video(self, lane: Lane) -> Video {
  Video {
    ..no_numbers,
    age_hours: known(@ages[lane]),
    showings: known(@showings[lane]),
    plays: known(@plays[lane]),
    finishes: known(@finishes[lane]),
    dislikes: known(@dislikes[lane]),
  }
}

spec fn known(number: Number) -> u32? {
  if number == missing { none } else { u32(number) }
}

pub spec fn EvidenceRows.holds(self, lane: Lane, evidence: Evidence) -> Bool {
  @hits[lane] == evidence.hits and @trials[lane] == evidence.trials
}

// The hits and the trials.
pub inline fn EvidenceRows.lane(self, lane: Lane) -> (u32, u32) { (@hits[lane], @trials[lane]) }

pub fn Rows.new() -> Rows {
  claim every lane in 0..lanes { result.video(lane) == no_numbers }

  Rows {}
}

// If there are fewer videos than lanes, the spare lanes are left as they were.
pub fn Rows.load(edit self, videos: [Video]) {
  require videos.size <= lanes

  claim every lane, video in videos { @video(lane) == numbers_of(video) }
  claim every lane in videos.size..lanes { @video(lane) == (old self).video(lane) }

  each_lane(videos, (lane, video) => {
    @ages[lane] = widen(video.age_hours)
    @showings[lane] = widen(video.showings)
    @plays[lane] = widen(video.plays)
    @finishes[lane] = widen(video.finishes)
    @dislikes[lane] = widen(video.dislikes)
  })
}

// Starts to fetch some videos from memory. Asking for every other one reaches every cache line.
pub inline fn prefetch(videos: [Video], start: Size, count: Size) {
  for at in 0..count by 2 { videos.prefetch(start + at) }
}

// Calls `visit` on each video and its lane. The usual case has a constant count, to be unrolled.
pub inline fn each_lane(videos: [Video], visit: fn(Int, Video)) {
  require videos.size <= lanes

  if videos.size == lanes {
    for lane in 0..lanes { visit(lane, videos[lane]) }
  } else {
    for lane, video in videos { visit(lane, video) }
  }
}

inline fn widen(number: u32?) -> Number {
  if number is some(known) { Int(known) } else { missing }
}

// Call the rest from a `simd fn`. They follow the functions in video.stet.

pub inline fn Rows.play_evidence(self) -> EvidenceRows {
  claim every lane in 0..lanes { result.holds(lane, video.play_evidence(@video(lane))) }

  evidence(@plays, @showings)
}

pub inline fn Rows.completion_evidence(self) -> EvidenceRows {
  claim every lane in 0..lanes { result.holds(lane, video.completion_evidence(@video(lane))) }

  evidence(@finishes, @plays)
}

pub inline fn Rows.dislike_evidence(self) -> EvidenceRows {
  claim every lane in 0..lanes { result.holds(lane, video.dislike_evidence(@video(lane))) }

  evidence(@dislikes, @plays)
}

pub inline fn Rows.fallback_dislike_evidence(self) -> EvidenceRows {
  claim every lane in 0..lanes {
    result.holds(lane, video.fallback_dislike_evidence(@video(lane)))
  }

  (no_dislikes, exposure) = (missing_lanes(@dislikes), @exposure())
  EvidenceRows {
    hits: or_zero(@dislikes),
    trials: row_of(lane => exposure[lane] & ~no_dislikes[lane]),
  }
}

pub inline fn Rows.exposure(self) -> Row {
  claim every lane in 0..lanes { result[lane] == video.exposure(@video(lane)) }

  (showings, plays) = (or_zero(@showings), or_zero(@plays))
  (finishes, dislikes) = (or_zero(@finishes), or_zero(@dislikes))
  row_of(lane => max(max(showings[lane], plays[lane]), max(finishes[lane], dislikes[lane])))
}

// A missing age is 0.
pub inline fn Rows.age_hours(self) -> Row {
  claim every lane in 0..lanes { result[lane] == (@video(lane).age_hours else 0) }

  or_zero(@ages)
}

// Has 1 where the age is known, and 0 where it's missing.
pub inline fn Rows.has_age(self) -> Row {
  claim every lane in 0..lanes { result[lane] == Int(@video(lane).age_hours is not none) }

  gaps = missing_lanes(@ages)
  row_of(lane => gaps[lane] +% 1)
}

inline fn evidence(hits: Numbers, trials: Numbers) -> EvidenceRows {
  claim every lane in 0..lanes {
    result.holds(lane, video.evidence(known(hits[lane]), known(trials[lane])))
  }

  (no_hits, hit_counts, trial_counts) = (missing_lanes(hits), or_zero(hits), or_zero(trials))
  known_trials = row_of(lane => trial_counts[lane] & ~no_hits[lane])
  EvidenceRows {
    hits: row_of(lane => min(hit_counts[lane], known_trials[lane])),
    trials: known_trials,
  }
}

inline fn or_zero(numbers: Numbers) -> Row {
  claim every lane in 0..lanes { result[lane] == max(numbers[lane], 0) }

  gaps = missing_lanes(numbers)
  row_of(lane => u32.wrap(numbers[lane]) & ~gaps[lane])
}

// Has every bit set where the number is missing, and none where it's known.
inline fn missing_lanes(numbers: Numbers) -> Row {
  claim every lane in 0..lanes {
    result[lane] == if numbers[lane] == missing { u32.max_value() } else { 0 }
  }

  row_of(lane => u32.wrap(numbers[lane] >> 32))
}

pub inline fn row_of(value: fn(Lane) -> u32) -> Row {
  var row: Row = [0; lanes]
  for lane in 0..lanes { row[lane] = value(lane) }
  row
}
