// Finds a catalog's videos in rough order of their ceilings, by lowering a level a step at a time.

import masks
import ./ceiling { CeilingRow, Ceilings }
import ./index { Index }
import ./sketch { width }

// Smaller steps find fewer videos that turn out not to be needed, but each has a cost of its own.
const steps_to_zero = 80

// How far ahead of their use blocks are fetched from memory.
const blocks_ahead = 8

// The ceilings of one of a shard's blocks, or of a summary whose lane 0 is that block.
type Found { ceilings: CeilingRow, shard: Size, block: Size }

pub type Sweep {
  ceilings: Ceilings,
  // Every video whose ceiling is above this has been found.
  level: u16,
  step: u16,
  summaries: List<Found>,
  // The blocks whose summaries are above the level.
  opened: List<Found> = [],
}

pub simd fn Sweep.new(shards: [Index], ceilings: Ceilings) -> Sweep {
  for_summaries = ceilings.for_summaries()
  var summaries = List<Found>(), highest: CeilingRow = [0; width]
  summaries.reserve(shards.sum(shard => shard.summaries.size))
  for at, shard in shards {
    for number, summary in shard.summaries {
      row = for_summaries.of(summary, shard.best)
      if lanes_between(row, 0, u16.max_value()) == 0 { continue }
      for lane in 0..width { highest[lane] = max(highest[lane], row[lane]) }
      summaries.push(Found { ceilings: row, shard: at, block: number * width })
    }
  }

  level = highest.max() else 0
  Sweep { ceilings, level, step: level / steps_to_zero + 1, summaries }
}

pub fn Sweep.is_finished(self) -> Bool { @level == 0 }

// No video that's still to be found scores higher than this.
pub fn Sweep.score_limit(self) -> Int {
  if @is_finished() { Int.min_value() } else { @ceilings.to_score(@level) }
}

// Lowers the level, and adds the positions of the videos that it passes.
pub simd fn Sweep.descend(
  edit self,
  shards: [Index],
  is_near_end: Bool,
  edit positions: List<Int>,
) {
  (low, high) = (@level.saturating_sub(if is_near_end { @step / 4 + 1 } else { @step }), @level)
  @level = low

  var passed = List<(Size, Size)>()
  for summary in @summaries {
    end = shards[summary.shard].size
    each_set_bit(lanes_between(summary.ceilings, low, high), lane => {
      if (summary.block + lane) * width < end { passed.push((summary.shard, summary.block + lane)) }
    })
  }

  for (shard, block) in passed.first_items(blocks_ahead) { shards[shard].blocks.prefetch(block) }
  for at, (shard, block) in passed {
    if passed.get(at + blocks_ahead) is some(later) { shards[later.0].blocks.prefetch(later.1) }
    @opened.push(Found {
      ceilings: @ceilings.of(shards[shard].blocks[block].sketches, shards[shard].best),
      shard,
      block,
    })
  }

  for found in @opened {
    each_set_bit(lanes_between(found.ceilings, low, high), lane => {
      shard = shards[found.shard]
      if found.block * width + lane < shard.size {
        positions.push(shard.start + shard.blocks[found.block].offsets[lane])
      }
    })
  }
}

inline fn lanes_between(ceilings: CeilingRow, low: u16, high: u16) -> u64 {
  masks.bitmask_x64(lane => high -% ceilings[lane] < high - low)
}

inline fn each_set_bit(mask: u64, visit: fn(Int)) {
  var rest = mask
  while rest != 0 {
    visit(masks.first_set_bit(rest))
    rest = masks.clear_first_set_bit(rest)
  }
}
