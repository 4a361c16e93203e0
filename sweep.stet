// Finds a catalog's videos in rough order of their ceilings, by lowering a level a step at a time.

import masks
import ./ceiling { CeilingRow, Ceilings }
import ./index { Index }
import ./sketch { width }

// Smaller steps find fewer videos that turn out not to be needed, but each has a cost of its own.
const steps_to_zero = 80

// How far ahead of their use blocks are fetched from memory.
const blocks_ahead = 8

// The ceilings of one of a shard's blocks, or of a summary whose lane 0 is that block.
type Found { ceilings: CeilingRow, shard: Size, block: Size }

pub type Sweep {
  ceilings: Ceilings,
  // Every video whose ceiling is above this has been found.
  level: u16,
  step: u16,
  summaries: Waiting,
  // The blocks whose summaries are above the level.
  opened: Waiting = Waiting {},
}

pub simd fn Sweep.new(shards: [Index], ceilings: Ceilings) -> Sweep {
  for_summaries = ceilings.for_summaries()
  var summaries = Waiting {}, level: u16 = 0
  for at, shard in shards {
    for number, summary in shard.summaries {
      row = for_summaries.of(summary, shard.best)
      level = max(level, highest(row))
      summaries.push(Found { ceilings: row, shard: at, block: number * width })
    }
  }

  Sweep { ceilings, level, step: level / steps_to_zero + 1, summaries }
}

pub fn Sweep.is_finished(self) -> Bool { @level == 0 }

// No video that's still to be found scores higher than this.
pub fn Sweep.score_limit(self) -> Int {
  if @is_finished() { Int.min_value() } else { @ceilings.to_score(@level) }
}

// Lowers the level, and adds the positions of the videos that it passes. Near the end of a search
// it takes smaller steps, so as not to go much further than it has to.
pub simd fn Sweep.descend(
  edit self,
  shards: [Index],
  is_near_end: Bool,
  edit positions: List<Int>,
) {
  @level = @level.saturating_sub(if is_near_end { @step / 4 + 1 } else { @step })

  var passed = List<(Size, Size)>()
  @summaries.take_above(@level, (summary, lane) => {
    block = summary.block + lane
    if block < shards[summary.shard].blocks.size { passed.push((summary.shard, block)) }
  })

  for (shard, block) in passed.first_items(blocks_ahead) { shards[shard].blocks.prefetch(block) }
  for at, (shard, block) in passed {
    if passed.get(at + blocks_ahead) is some(later) { shards[later.0].blocks.prefetch(later.1) }
    @opened.push(Found {
      ceilings: @ceilings.of(shards[shard].blocks[block].sketches, shards[shard].best),
      shard,
      block,
    })
  }

  @opened.take_above(@level, (found, lane) => {
    shard = shards[found.shard]
    if found.block * width + lane < shard.size {
      positions.push(shard.start + shard.blocks[found.block].offsets[lane])
    }
  })
}

// Rows of ceilings that the level is still to pass. Lane k of `peaks[n]` has the highest ceiling
// that's left in row `n * width + k`, so that most rows needn't be read.
type Waiting { rows: List<Found> = [], peaks: List<CeilingRow> = [] }

inline fn Waiting.push(edit self, found: Found) {
  at = @rows.size
  if at % width == 0 { @peaks.push([0; width]) }
  @peaks[at / width][at % width] = highest(found.ceilings)
  @rows.push(found)
}

// Visits each lane whose ceiling is above the level, and clears it.
inline fn Waiting.take_above(edit self, level: u16, visit: fn(Found, Int)) {
  for group, edit peaks in @peaks {
    each_set_bit(lanes_above(peaks, level), at => {
      edit found = @rows[group * width + at]
      lanes = lanes_above(found.ceilings, level)
      for edit ceiling in found.ceilings {
        ceiling = if ceiling > level { 0 } else { ceiling }
      }

      peaks[at] = highest(found.ceilings)
      each_set_bit(lanes, lane => visit(found, lane))
    })
  }
}

inline fn highest(ceilings: CeilingRow) -> u16 {
  var most: u16 = 0
  for lane in 0..width { most = max(most, ceilings[lane]) }
  most
}

inline fn lanes_above(ceilings: CeilingRow, level: u16) -> u64 {
  masks.bitmask_x64(lane => ceilings[lane] > level)
}

inline fn each_set_bit(mask: u64, visit: fn(Int)) {
  var rest = mask
  while rest != 0 {
    visit(masks.first_set_bit(rest))
    rest = masks.clear_first_set_bit(rest)
  }
}
