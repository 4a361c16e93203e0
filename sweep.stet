// Finds a catalog's videos in rough order of their ceilings, by lowering a level a step at a time.

import masks
import ./ceiling { CeilingRow, Ceilings }
import ./index { Index }
import ./sketch { width }

// Smaller steps find fewer videos that turn out not to be needed, but each has a cost of its own.
const steps_to_zero = 80

// The ceilings of a shard's block or summary with this number.
type Found { ceilings: CeilingRow, shard: Size, number: Size }

pub type Sweep {
  ceilings: Ceilings,
  // Every video whose ceiling is above this has been found.
  level: u16,
  step: u16,
  summaries: List<Found>,
  // The blocks whose summaries are above the level.
  blocks: List<Found> = [],
}

pub simd fn Sweep.new(shards: [Index], ceilings: Ceilings) -> Sweep {
  for_summaries = ceilings.for_summaries()
  var summaries = List<Found>(), highest: CeilingRow = [0; width]
  summaries.reserve(shards.sum(index => index.summaries.size))
  for shard, index in shards {
    for number, summary in index.summaries {
      row = for_summaries.of(summary, index.best)
      for lane in 0..width { highest[lane] = max(highest[lane], row[lane]) }
      if lanes_between(row, 0, u16.max_value()) != 0 {
        summaries.push(Found { ceilings: row, shard, number })
      }
    }
  }

  level = highest.max() else 0
  Sweep { ceilings, level, step: level / steps_to_zero + 1, summaries }
}

pub fn Sweep.is_finished(self) -> Bool { @level == 0 }

// No video that's still to be found scores higher than this.
pub fn Sweep.score_limit(self) -> Int {
  if @is_finished() { Int.min_value() } else { @ceilings.to_score(@level) }
}

// Lowers the level, and returns the positions of the videos that it passed.
pub simd fn Sweep.descend(
  edit self,
  shards: [Index],
  is_near_end: Bool,
  edit positions: List<Int>,
) {
  (low, high) = (@level.saturating_sub(if is_near_end { @step / 4 + 1 } else { @step }), @level)
  @level = low

  var opened = List<(Size, Size)>()
  for summary in @summaries {
    each_set_bit(lanes_between(summary.ceilings, low, high), lane => {
      (blocks, number) = (shards[summary.shard].blocks[..], summary.number * width + lane)
      blocks.prefetch(number)
      for at in [0, 32, 63] { shards[summary.shard].offsets.prefetch(number * width + at) }
      if number < blocks.size { opened.push((summary.shard, number)) }
    })
  }

  for (shard, number) in opened {
    index = shards[shard]
    @blocks.push(Found { ceilings: @ceilings.of(index.blocks[number], index.best), shard, number })
  }

  for block in @blocks {
    each_set_bit(lanes_between(block.ceilings, low, high), lane => {
      if shards[block.shard].offsets.get(block.number * width + lane) is some(offset) {
        positions.push(shards[block.shard].start + offset)
      }
    })
  }
}

inline fn lanes_between(ceilings: CeilingRow, low: u16, high: u16) -> u64 {
  masks.bitmask_x64(lane => high -% ceilings[lane] < high - low)
}

inline fn each_set_bit(mask: u64, visit: fn(Int)) {
  var rest = mask
  while rest != 0 {
    visit(masks.first_set_bit(rest))
    rest = masks.clear_first_set_bit(rest)
  }
}
