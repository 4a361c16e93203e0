// Finds a catalog's videos in rough order of their ceilings, by lowering a level a step at a time.

import ./ceiling { Ceilings }
import ./index { Index }
import ./sketch { width }
import ./waiting { Waiting }

// Smaller steps find fewer videos that turn out not to be needed, but each has a cost of its own.
const steps_to_zero = 80

// How far ahead of their use blocks are fetched from memory.
const blocks_ahead = 8

// Where a row of ceilings came from: one of a shard's blocks, or one of its summaries.
type Source { shard: Size, number: Size }

pub type Sweep {
  ceilings: Ceilings,
  // Every video whose ceiling is above this has been found.
  level: u16,
  step: u16,
  summaries: Waiting,
  summary_sources: List<Source>,
  // The blocks whose summaries are above the level.
  opened: Waiting = Waiting.new(),
  opened_sources: List<Source> = [],
}

pub simd fn Sweep.new(shards: [Index], ceilings: Ceilings) -> Sweep {
  for_summaries = ceilings.for_summaries()
  var summaries = Waiting.new(), summary_sources = List<Source>(), level: u16 = 0
  for at, shard in shards {
    for number, summary in shard.summaries {
      row = for_summaries.of(summary, shard.best)
      level = max(level, waiting.highest(row))
      summaries.push(row)
      summary_sources.push(Source { shard: at, number })
    }
  }

  Sweep { ceilings, level, step: level / steps_to_zero + 1, summaries, summary_sources }
}

pub fn Sweep.is_finished(self) -> Bool { @level == 0 }

// No video that's still to be found scores higher than this.
pub fn Sweep.score_limit(self) -> Int {
  if @is_finished() { Int.min_value() } else { @ceilings.to_score(@level) }
}

// Lowers the level, and adds the positions of the videos that it passes. Near the end of a search
// it takes smaller steps, so as not to go much further than it has to.
pub simd fn Sweep.descend(
  edit self,
  shards: [Index],
  is_near_end: Bool,
  edit positions: List<Int>,
) {
  @level = @level.saturating_sub(if is_near_end { @step / 4 + 1 } else { @step })

  var spots = List<Int>()
  @summaries.take_above(@level, edit spots)
  first_new = @opened_sources.size
  for spot in spots {
    Source { shard, number } = @summary_sources[spot / width]
    block = number * width + spot % width
    if block < shards[shard].blocks.size { @opened_sources.push(Source { shard, number: block }) }
  }

  passed = @opened_sources[first_new..]
  for source in passed.first_items(blocks_ahead) {
    shards[source.shard].blocks.prefetch(source.number)
  }

  for at, source in passed {
    if passed.get(at + blocks_ahead) is some(later) {
      shards[later.shard].blocks.prefetch(later.number)
    }

    shard = shards[source.shard]
    @opened.push(@ceilings.of(shard.blocks[source.number].sketches, shard.best))
  }

  @opened.take_above(@level, edit spots)
  for spot in spots {
    source = @opened_sources[spot / width]
    shard = shards[source.shard]
    if source.number * width + spot % width < shard.size {
      positions.push(shard.start + shard.blocks[source.number].offsets[spot % width])
    }
  }
}
