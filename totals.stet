// Adds videos to their categories' tallies, with one vector addition for each video.

part proofs/sums

import ./averages { AgeTally, Averages, RateTally, Tally }
import ./categories
import ./definition { hits, in_category, known_ages, total_hours, trials }
import ./rows { Lane, Row, Rows, lanes, row_of }
import ./video { CategoryId, Video, completion_evidence, dislike_evidence, play_evidence }

// Where each of a Tally's sums is in a Totals. `transpose` lists its rows in this order.
const play_hits = 0
const play_trials = 1
const completion_hits = 2
const completion_trials = 3
const dislike_hits = 4
const dislike_trials = 5
const age_hours = 6
const age_count = 7

// The vector code needs this to be half of `lanes`, so that a row holds the sums of two videos.
pub const sum_count = 8

pub type Totals = [u64; sum_count]

pub const no_totals: Totals = [0; sum_count]

// With more videos than this, a total of their u32s might not fit an Int.
pub const max_videos = 1 << 31

// What a video adds to each of the totals.
pub spec fn amount(video: Video, at: Int) -> Int {
  opaque

  claim 0 <= result <= u32.max_value()

  match at {
    totals.play_hits => play_evidence(video).hits
    totals.play_trials => play_evidence(video).trials
    totals.completion_hits => completion_evidence(video).hits
    totals.completion_trials => completion_evidence(video).trials
    totals.dislike_hits => dislike_evidence(video).hits
    totals.dislike_trials => dislike_evidence(video).trials
    totals.age_hours => video.age_hours else 0
    totals.age_count => Int(video.age_hours is not none)
    else => 0
  }
}

pub spec fn total(videos: [Video], at: Int) -> Int {
  claim 0 <= result <= videos.size * u32.max_value()

  videos.sum(video => amount(video, at))
}

pub spec fn total_in(videos: [Video], id: CategoryId, at: Int) -> Int {
  opaque

  claim 0 <= result <= videos.size * u32.max_value()

  total(in_category(videos, id), at)
}

// `ids` has each of the videos' categories once, and `sums` has their totals.
pub spec fn add_up(sums: [Totals], ids: [CategoryId], videos: [Video]) -> Bool {
  videos.size <= max_videos
    and sums.size == ids.size
    and ids.all_distinct(id => id)
    and (every video in videos { ids.has(video.category) })
    and every number, id in ids {
      every at in 0..sum_count { sums[number][at] == total_in(videos, id, at) }
    }
}

// What the first `count` lanes add to the category that has this number.
pub spec fn amount_in_lanes(rows: Rows, categories: Row, count: Int, number: Int, at: Int) -> Int {
  require 0 <= count <= lanes

  claim 0 <= result <= count * u32.max_value()

  if count == 0 { return 0 }
  last = if categories[count - 1] == number { amount(rows.video(count - 1), at) } else { 0 }
  amount_in_lanes(rows, categories, count - 1, number, at) + last
}

// Adds lane k of the rows to `totals[categories[k]]`.
pub simd fn add_rows(edit totals: [Totals], rows: Rows, categories: Row) {
  proved require every number in categories { number < totals.size }
  proved require every sums in totals {
    every at in 0..sum_count { sums[at] <= Int.max_value() }
  }

  claim every number, sums in totals {
    every at in 0..sum_count {
      sums[at] == (old totals)[number][at] + amount_in_lanes(rows, categories, lanes, number, at)
    }
  }

  by_video = transpose(rows)
  for lane in 0..lanes {
    invariant every number, sums in totals {
      every at in 0..sum_count {
        sums[at] == (old totals)[number][at] + amount_in_lanes(rows, categories, lane, number, at)
      }
    }

    add_lane(edit totals[categories[lane]], by_video, lane)
  }
}

inline fn add_lane(edit sums: Totals, by_video: [Row; sum_count], lane: Lane) {
  proved require every at in 0..sum_count { sums[at] + u32.max_value() <= u64.max_value() }

  claim every at in 0..sum_count {
    sums[at] == (old sums)[at] + by_video[lane / 2][lane % 2 * sum_count + at]
  }

  for at in 0..sum_count { sums[at] += by_video[lane / 2][lane % 2 * sum_count + at] }
}

inline fn transpose(rows: Rows) -> [Row; sum_count] {
  claim every lane in 0..lanes {
    every at in 0..sum_count {
      result[lane / 2][lane % 2 * sum_count + at] == amount(rows.video(lane), at)
    }
  }

  (play, completion, dislike) =
    (rows.play_evidence(), rows.completion_evidence(), rows.dislike_evidence())
  by_lane([
    play.hits,
    play.trials,
    completion.hits,
    completion.trials,
    dislike.hits,
    dislike.trials,
    rows.age_hours(),
    rows.has_age(),
  ])
}

inline fn by_lane(rows: [Row; sum_count]) -> [Row; sum_count] {
  claim every lane in 0..lanes {
    every at in 0..sum_count {
      result[lane / 2][lane % 2 * sum_count + at] == rows[at][lane]
    }
  }

  interleave(interleave(interleave(rows)))
}

// Zips each of the first four rows with one of the last four. After three rounds, the eight numbers
// that were in one lane are side by side.
inline fn interleave(rows: [Row; sum_count]) -> [Row; sum_count] {
  claim every row in 0..sum_count {
    every lane in 0..lanes {
      result[row][lane] == rows[row / 2 + lane % 2 * sum_count / 2][row % 2 * lanes / 2 + lane / 2]
    }
  }

  var zipped = [[u32(0); lanes]; sum_count]
  for row in 0..sum_count {
    (a, b, start) = (rows[row / 2], rows[row / 2 + sum_count / 2], row % 2 * lanes / 2)
    zipped[row] =
      row_of(lane => if lane % 2 == 0 { a[start + lane / 2] } else { b[start + lane / 2] })
  }

  zipped
}

pub fn add(edit totals: Totals, more: Totals) {
  proved require every at in 0..sum_count { totals[at] + more[at] <= u64.max_value() }

  claim every at in 0..sum_count { totals[at] == (old totals)[at] + more[at] }

  for at in 0..sum_count { totals[at] += more[at] }
}

// Some videos could have these totals.
pub spec fn is_tally(totals: Totals) -> Bool {
  totals[play_hits] <= totals[play_trials] <= Int.max_value()
    and totals[completion_hits] <= totals[completion_trials] <= Int.max_value()
    and totals[dislike_hits] <= totals[dislike_trials] <= Int.max_value()
    and totals[age_hours] <= totals[age_count] * u32.max_value()
    and totals[age_count] <= max_videos
}

pub fn tally(totals: Totals) -> Tally {
  proved require is_tally(totals)

  Tally {
    plays: RateTally { hits: Int(totals[play_hits]), trials: Int(totals[play_trials]) },
    completions: RateTally {
      hits: Int(totals[completion_hits]),
      trials: Int(totals[completion_trials]),
    },
    dislikes: RateTally { hits: Int(totals[dislike_hits]), trials: Int(totals[dislike_trials]) },
    ages: AgeTally { hours: Int(totals[age_hours]), videos: Size(totals[age_count]) },
  }
}
