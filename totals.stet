// Adds videos to their categories' tallies, with one vector addition for each video.

part proofs/sums

import ./averages { AgeTally, Averages, RateTally, Tally }
import ./categories
import ./definition { hits, in_category, known_ages, total_hours, trials }
import ./rows { Lane, Row, Rows, lanes, row_of }
import ./video { CategoryId, Video, completion_evidence, dislike_evidence, play_evidence }

// A Tally's eight numbers.
pub type Totals = [u64; 8]

// With more videos than this, a total of their u32s might not fit an Int.
pub const max_videos = 1 << 31

// What a video adds to each of the totals.
pub spec fn amount(video: Video, at: Int) -> Int {
  opaque

  claim 0 <= result <= u32.max_value()

  match at {
    0 => play_evidence(video).hits
    1 => play_evidence(video).trials
    2 => completion_evidence(video).hits
    3 => completion_evidence(video).trials
    4 => dislike_evidence(video).hits
    5 => dislike_evidence(video).trials
    6 => video.age_hours else 0
    else => Int(video.age_hours is not none)
  }
}

pub spec fn total(videos: [Video], at: Int) -> Int {
  claim 0 <= result <= videos.size * u32.max_value()

  videos.sum(video => amount(video, at))
}

pub spec fn total_in(videos: [Video], id: CategoryId, at: Int) -> Int {
  opaque

  claim 0 <= result <= videos.size * u32.max_value()

  total(in_category(videos, id), at)
}

// `ids` has each of the videos' categories once, and `sums` has their totals.
pub spec fn add_up(sums: [Totals], ids: [CategoryId], videos: [Video]) -> Bool {
  videos.size <= max_videos
    and sums.size == ids.size
    and ids.all_distinct(id => id)
    and (every video in videos { ids.has(video.category) })
    and every number, id in ids {
      every at in 0..8 { sums[number][at] == total_in(videos, id, at) }
    }
}

// What the first `count` lanes add to the category that has this number.
pub spec fn amount_in_lanes(rows: Rows, categories: Row, count: Int, number: Int, at: Int) -> Int {
  require 0 <= count <= lanes

  claim 0 <= result <= count * u32.max_value()

  if count == 0 { return 0 }
  last = if categories[count - 1] == number { amount(rows.video(count - 1), at) } else { 0 }
  amount_in_lanes(rows, categories, count - 1, number, at) + last
}

// Adds lane k of the rows to `totals[categories[k]]`.
pub simd fn add_rows(edit totals: [Totals], rows: Rows, categories: Row) {
  proved require every number in categories { number < totals.size }
  proved require every sums in totals {
    every at in 0..8 { sums[at] <= Int.max_value() }
  }

  claim every number, sums in totals {
    every at in 0..8 {
      sums[at] == (old totals)[number][at] + amount_in_lanes(rows, categories, lanes, number, at)
    }
  }

  by_video = transpose(rows)
  for lane in 0..lanes {
    invariant every number, sums in totals {
      every at in 0..8 {
        sums[at] == (old totals)[number][at] + amount_in_lanes(rows, categories, lane, number, at)
      }
    }

    add_lane(edit totals[categories[lane]], by_video, lane)
  }
}

inline fn add_lane(edit sums: Totals, by_video: [Row; 8], lane: Lane) {
  proved require every at in 0..8 { sums[at] + u32.max_value() <= u64.max_value() }

  claim every at in 0..8 {
    sums[at] == (old sums)[at] + by_video[lane / 2][lane % 2 * 8 + at]
  }

  for at in 0..8 { sums[at] += by_video[lane / 2][lane % 2 * 8 + at] }
}

inline fn transpose(rows: Rows) -> [Row; 8] {
  claim every lane in 0..lanes {
    every at in 0..8 {
      result[lane / 2][lane % 2 * 8 + at] == amount(rows.video(lane), at)
    }
  }

  (play, completion, dislike) =
    (rows.play_evidence(), rows.completion_evidence(), rows.dislike_evidence())
  by_lane([
    play.hits,
    play.trials,
    completion.hits,
    completion.trials,
    dislike.hits,
    dislike.trials,
    rows.age_hours(),
    rows.has_age(),
  ])
}

inline fn by_lane(rows: [Row; 8]) -> [Row; 8] {
  claim every lane in 0..lanes {
    every at in 0..8 { result[lane / 2][lane % 2 * 8 + at] == rows[at][lane] }
  }

  interleave(interleave(interleave(rows)))
}

// Zips each of the first four rows with one of the last four. After three rounds, the eight numbers
// that were in one lane are side by side.
inline fn interleave(rows: [Row; 8]) -> [Row; 8] {
  claim every row in 0..8 {
    every lane in 0..lanes {
      result[row][lane] == rows[row / 2 + lane % 2 * 4][row % 2 * 8 + lane / 2]
    }
  }

  var zipped = [[u32(0); lanes]; 8]
  for row in 0..8 {
    (a, b, start) = (rows[row / 2], rows[row / 2 + 4], row % 2 * lanes / 2)
    zipped[row] =
      row_of(lane => if lane % 2 == 0 { a[start + lane / 2] } else { b[start + lane / 2] })
  }

  zipped
}

pub fn add(edit totals: Totals, more: Totals) {
  proved require every at in 0..8 { totals[at] + more[at] <= u64.max_value() }

  claim every at in 0..8 { totals[at] == (old totals)[at] + more[at] }

  for at in 0..8 { totals[at] += more[at] }
}

// Some videos could have these totals.
pub spec fn is_tally(totals: Totals) -> Bool {
  totals[0] <= totals[1] <= Int.max_value()
    and totals[2] <= totals[3] <= Int.max_value()
    and totals[4] <= totals[5] <= Int.max_value()
    and totals[6] <= totals[7] * u32.max_value()
    and totals[7] <= max_videos
}

pub fn tally(totals: Totals) -> Tally {
  proved require is_tally(totals)

  Tally {
    plays: RateTally { hits: Int(totals[0]), trials: Int(totals[1]) },
    completions: RateTally { hits: Int(totals[2]), trials: Int(totals[3]) },
    dislikes: RateTally { hits: Int(totals[4]), trials: Int(totals[5]) },
    ages: AgeTally { hours: Int(totals[6]), videos: Size(totals[7]) },
  }
}
