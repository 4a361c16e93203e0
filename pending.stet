// Rows of ceilings that a sweep's level is still to pass.

import masks
import ./ceiling { CeilingRow }
import ./sketch { width }

// Lane k of `peaks[n]` has the highest ceiling that's left in row `n * width + k`, so that most
// rows needn't be read.
pub type PendingCeilings { pub readonly rows: List<CeilingRow> = [], peaks: List<CeilingRow> = [] }
  claim are_peaks(@peaks, @rows)

spec fn are_peaks(peaks: [CeilingRow], rows: [CeilingRow]) -> Bool {
  peaks.size == rows.size.ceil_div(width)
    and (every row in rows.size..peaks.size * width { ceiling_at(peaks, row) == 0 })
    and every spot in 0..rows.size * width {
      ceiling_at(rows, spot) <= ceiling_at(peaks, spot / width)
    }
}

// A *spot* counts the lanes of all the rows, from the first.
pub spec fn ceiling_at(rows: [CeilingRow], spot: Int) -> Int {
  opaque

  claim result == 0 or (result > 0 and 0 <= spot < rows.size * width)

  if 0 <= spot < rows.size * width { rows[spot / width][spot % width] } else { 0 }
}

pub fn PendingCeilings.new() -> PendingCeilings {
  claim result.rows.is_empty()

  PendingCeilings {}
}

pub inline fn PendingCeilings.push(edit self, ceilings: CeilingRow) {
  claim @rows == old @rows + [ceilings]
  claim every spot: Int {
    ceiling_at(@rows, spot)
      == if old @rows.size * width <= spot < @rows.size * width {
        Int(ceilings[spot % width])
      } else {
        ceiling_at(old @rows, spot)
      }
  }

  row = @rows.size
  if row % width == 0 { @peaks.push([0; width]) }
  set_peak(edit @peaks, row, highest(ceilings))
  @rows.push(ceilings)
}

// Of the spots before `end`, those that were above the level are listed in order, and cleared.
pub spec fn are_taken(
  spots: [Int],
  before: [CeilingRow],
  after: [CeilingRow],
  level: Int,
  end: Int,
) -> Bool {
  after.size == before.size and are_listed(spots, before, level, end) and every spot: Int {
    ceiling_at(after, spot)
      == if spot < end and ceiling_at(before, spot) > level { 0 } else { ceiling_at(before, spot) }
  }
}

pub spec fn are_listed(spots: [Int], rows: [CeilingRow], level: Int, end: Int) -> Bool {
  spots.all_distinct(spot => spot)
    and (every spot in spots { spot < end and ceiling_at(rows, spot) > level })
    and every spot in 0..end {
      if ceiling_at(rows, spot) > level { spots.has(spot) }
    }
}

// Replaces `spots` with those whose ceilings are above the level, and clears those ceilings.
pub inline fn PendingCeilings.take_above(edit self, level: u16, edit spots: List<Int>) {
  claim are_taken(spots, old @rows, @rows, level, @rows.size * width)

  spots.clear()
  for group in 0..@peaks.size {
    invariant are_taken(spots, old @rows, @rows, level, group * width * width)

    var rest = lanes_above(@peaks, group, level)
    spec var next = 0
    while rest != 0 {
      invariant 0 <= next <= width and are_peaks(@peaks, @rows)
      invariant are_taken(spots, old @rows, @rows, level, (group * width + next) * width)
      invariant are_left(rest, @peaks, group, level, next)

      lane = take_first(edit rest)
      row = group * width + lane
      list_row(@rows, row, level, edit spots, proof_only(old @rows))
      peak = clear_row(edit @rows, row, level)
      set_peak(edit @peaks, row, peak)
      spec next = lane + 1
    }
  }
}

// The mask has the row's lanes from `next` on whose ceilings are above the level.
spec fn are_left(mask: u64, rows: [CeilingRow], row: Int, level: Int, next: Int) -> Bool {
  every spot in row * width..row * width + width {
    is_set(mask, spot - row * width)
      == (spot >= row * width + next and ceiling_at(rows, spot) > level)
  }
}

spec fn is_set(mask: u64, lane: Int) -> Bool {
  opaque

  claim if result { mask != 0 }

  0 <= lane < width and has_bit(mask, lane)
}

inline fn take_first(edit mask: u64) -> Int {
  require mask != 0

  claim 0 <= result < width and is_set(old mask, result) and mask < old mask
  claim every lane in 0..result { not is_set(old mask, lane) }
  claim every lane in 0..width {
    is_set(mask, lane) == (is_set(old mask, lane) and lane != result)
  }

  lane = masks.first_set_bit(mask)
  mask = masks.clear_first_set_bit(mask)
  lane
}

inline fn list_row(
  rows: [CeilingRow],
  row: Int,
  level: u16,
  edit spots: List<Int>,
  before: ProofOnly<List<CeilingRow>>,
) {
  proved require 0 <= row < rows.size, are_taken(spots, before, rows, level, row * width)

  claim are_listed(spots, before, level, row * width + width)

  var rest = lanes_above(rows, row, level)
  spec var next = 0
  while rest != 0 {
    invariant 0 <= next <= width and are_left(rest, rows, row, level, next)
    invariant are_listed(spots, before, level, row * width + next)

    lane = take_first(edit rest)
    spots.push(row * width + lane)
    spec next = lane + 1
  }
}

// Clears the row's ceilings that are above the level, and returns the highest that's left.
inline fn clear_row(edit rows: [CeilingRow], row: Int, level: u16) -> u16 {
  proved require 0 <= row < rows.size

  claim every spot: Int {
    is_passed = row * width <= spot < row * width + width and ceiling_at(old rows, spot) > level
    ceiling_at(rows, spot) == if is_passed { 0 } else { ceiling_at(old rows, spot) }
  }

  claim every spot in row * width..row * width + width { ceiling_at(rows, spot) <= result }

  left = without_above(rows[row], level)
  rows[row] = left
  highest(left)
}

inline fn without_above(ceilings: CeilingRow, level: u16) -> CeilingRow {
  claim every lane, ceiling in ceilings {
    result[lane] == if ceiling > level { 0 } else { ceiling }
  }

  var left: CeilingRow = [0; width]
  for lane in 0..width {
    left[lane] = if ceilings[lane] > level { 0 } else { ceilings[lane] }
  }

  left
}

inline fn set_peak(edit peaks: [CeilingRow], row: Int, peak: u16) {
  proved require 0 <= row < peaks.size * width

  claim every other: Int {
    ceiling_at(peaks, other) == if other == row { Int(peak) } else { ceiling_at(old peaks, other) }
  }

  peaks[row / width][row % width] = peak
}

pub inline fn highest(ceilings: CeilingRow) -> u16 {
  claim every ceiling in ceilings { ceiling <= result }

  var most: u16 = 0
  for lane in 0..width { most = max(most, ceilings[lane]) }
  most
}

inline fn lanes_above(rows: [CeilingRow], row: Int, level: u16) -> u64 {
  proved require 0 <= row < rows.size

  claim are_left(result, rows, row, level, 0)

  ceilings = rows[row]
  masks.bitmask_x64(lane => ceilings[lane] > level)
}
