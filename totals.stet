// Adds videos to their categories' tallies, with one vector addition for each video.

import ./averages { AgeTally, RateTally, Tally }
import ./rows { Row, Rows, lanes, row_of }

// A Tally's eight numbers.
pub type Totals = [u64; 8]

// Adds lane k of the rows to `totals[categories[k]]`.
pub simd fn add_rows(edit totals: [Totals], rows: Rows, categories: Row) {
  by_video = transpose(rows)
  for lane in 0..lanes {
    edit sums = totals[categories[lane]]
    for at in 0..8 {
      sums[at] += by_video[8 * lane / lanes][8 * lane % lanes + at]
    }
  }
}

inline fn transpose(rows: Rows) -> [Row; 8] {
  (play, completion, dislike) =
    (rows.play_evidence(), rows.completion_evidence(), rows.dislike_evidence())
  interleave(interleave(interleave([
    play.hits,
    play.trials,
    completion.hits,
    completion.trials,
    dislike.hits,
    dislike.trials,
    rows.age_hours(),
    rows.has_age(),
  ])))
}

// Zips each of the first four rows with one of the last four. After three rounds, the eight numbers
// that were in one lane are side by side.
inline fn interleave(rows: [Row; 8]) -> [Row; 8] {
  var zipped = [[u32(0); lanes]; 8]
  for row in 0..8 {
    (a, b, start) = (rows[row / 2], rows[row / 2 + 4], row % 2 * lanes / 2)
    zipped[row] =
      row_of(lane => if lane % 2 == 0 { a[start + lane / 2] } else { b[start + lane / 2] })
  }

  zipped
}

pub fn add(edit totals: Totals, more: Totals) {
  for at in 0..8 { totals[at] += more[at] }
}

pub fn tally(totals: Totals) -> Tally {
  Tally {
    plays: RateTally { hits: Int(totals[0]), trials: Int(totals[1]) },
    completions: RateTally { hits: Int(totals[2]), trials: Int(totals[3]) },
    dislikes: RateTally { hits: Int(totals[4]), trials: Int(totals[5]) },
    ages: AgeTally { hours: Int(totals[6]), videos: Size(totals[7]) },
  }
}
