// Finds a catalog's videos in rough order of their ceilings, by lowering a level a step at a time.

part proofs/levels

import ./average_table { AverageTable }
import ./ceiling { CeilingRow, Ceilings }
import ./pending { PendingCeilings, ceiling_at }
import ./proofs/sizes { max_list_size }
import ./score { score_with }
import ./shard { Shard, are_consecutive, bytes_at, has_position, offset_at }
import ./sketch { width }
import ./video { Video }

// Smaller steps find fewer videos that turn out not to be needed, but each has a cost of its own.
const steps_to_zero = 80

// How far ahead of their use blocks are fetched from memory.
const blocks_ahead = 8

// Where a row of ceilings came from: one of a shard's blocks, or one of its summaries.
type Source { shard: Size, number: Size }

// One step of the level.
type Drop { from: u16, to: u16 } where to <= from

pub type Sweep {
  pub readonly ceilings: Ceilings,
  // Every video whose ceiling is above this has been found.
  pub readonly level: u16,
  step: u16 where it > 0,
  summaries: PendingCeilings,
  summary_sources: List<Source>,
  // The blocks whose summaries are above the level.
  opened: PendingCeilings = PendingCeilings.new(),
  opened_sources: List<Source> = [],
  // Scratch space, for the lanes that a step passes.
  spots: List<Int> = [],
}

// The lower of a video's own ceiling and its block's, or 0 if none of the shards has the position.
// A sweep finds the video when its level drops below this.
pub spec fn height(ceilings: Ceilings, shards: [Shard], position: Int) -> Int {
  opaque

  at = shard_of(shards, position) else return 0
  height_at(ceilings, shards[at], shards[at].places[position - shards[at].start])
}

// The sweep has found the videos of these shards that are above its level, and no others.
pub spec fn Sweep.is_of(self, shards: [Shard]) -> Bool {
  opaque

  are_pending_summaries(@summaries.rows, @summary_sources, @ceilings, shards, @level)
    and are_opened(@opened_sources, @ceilings, shards, @level)
    and are_pending_blocks(@opened.rows, @opened_sources, @ceilings, shards, @level)
}

pub simd fn Sweep.new(shards: [Shard], ceilings: Ceilings) -> Sweep {
  claim result.is_of(shards) and identical(result.ceilings, ceilings)
  claim every position: Int { height(ceilings, shards, position) <= result.level }

  for_summaries = ceilings.for_summaries()
  sources = every_summary(shards)
  var summaries = PendingCeilings.new(), level: u16 = 0
  for at, source in sources {
    invariant summaries.rows.size == at
    invariant every spot in 0..at * width {
      ceiling_at(summaries.rows, spot) <= level
        and ceiling_at(summaries.rows, spot)
          == block_ceiling(ceilings, shards[sources[spot / width].shard], item_at(sources, spot))
    }

    shard = shards[source.shard]
    row = for_summaries.of(shard.summaries[source.number], shard.best)
    level = max(level, pending.highest(row))
    summaries.push(row)
  }

  prove every at, shard in shards {
    every block in 0..shard.blocks.size { block_ceiling(ceilings, shard, block) <= level }
  } by {
    item_has_its_spot(sources, at, block)
  }

  Sweep { ceilings, level, step: level / steps_to_zero + 1, summaries, summary_sources: sources }
}

fn every_summary(shards: [Shard]) -> List<Source> {
  claim are_all_summaries(result, shards)

  var sources = List<Source>()
  for at, shard in shards {
    // The earlier shards are done.
    invariant are_all_summaries(sources, shards[..at])

    for number in 0..shard.summaries.size {
      invariant every source: Source {
        sources.has(source)
          == (is_summary(source, shards[..at]) or (source.shard == at and source.number < number))
      }

      sources.push(Source { shard: at, number })
    }
  }

  sources
}

pub fn Sweep.is_finished(self) -> Bool { @level == 0 }

// No video that's still to be found scores higher than this.
pub fn Sweep.score_limit(self) -> Int {
  if @is_finished() { Int.min_value() } else { @ceilings.to_score(@level) }
}

// Lowers the level, and replaces `positions` with those of the videos that it passes. Near the end
// of a search it takes smaller steps, so as not to go much further than it has to.
pub simd fn Sweep.descend(
  edit self,
  shards: [Shard],
  is_near_end: Bool,
  edit positions: List<Int>,
) {
  proved require @is_of(shards), are_consecutive(shards)

  claim @is_of(shards) and identical(@ceilings, old @ceilings)
  claim @level < old @level or @level == 0
  claim positions.all_distinct(position => position)
  claim every position: Int {
    positions.has(position) == (@level < height(@ceilings, shards, position) <= old @level)
  }

  drop = Drop {
    from: @level,
    to: @level.saturating_sub(if is_near_end { @step / 4 + 1 } else { @step }),
  }

  @level = drop.to
  @pass_summaries(shards, drop)
  @open_blocks(shards, drop)
  @pass_videos(shards, drop, edit positions)
}

// Adds the blocks whose summaries the level passes to `opened_sources`.
inline fn Sweep.pass_summaries(edit self, shards: [Shard], drop: Drop) {
  proved require are_pending_summaries(
    @summaries.rows, @summary_sources, @ceilings, shards, drop.from,
  )
  proved require are_opened(@opened_sources, @ceilings, shards, drop.from)

  claim are_pending_summaries(@summaries.rows, @summary_sources, @ceilings, shards, drop.to)
  claim are_opened(@opened_sources, @ceilings, shards, drop.to)
  claim (old @opened_sources).is_prefix_of(@opened_sources)
  claim are_below(@opened_sources[old @opened_sources.size..], @ceilings, shards, drop.from)

  @summaries.take_above(drop.to, edit @spots)
  passed = blocks_at(@spots, @summary_sources, shards)
  prove every block in passed {
    drop.to < block_ceiling(@ceilings, shards[block.shard], block.number) <= drop.from
  } by {
    item_has_its_spot(@summary_sources, block.shard, block.number)
  }

  @opened_sources.append(passed)
}

// The blocks that some of the summaries' lanes stand for. Spare lanes stand for none.
inline fn blocks_at(spots: [Int], sources: [Source], shards: [Shard]) -> List<Source> {
  proved require are_all_summaries(sources, shards), are_spots(spots, sources)

  claim are_blocks_at(result, spots, sources, shards)

  var blocks = List<Source>()
  blocks.reserve(spots.size)
  for spot in spots {
    proof spot_has_one_item(sources, spot)
    summary = sources[spot / width]
    block = Source { ..summary, number: summary.number * width + spot % width }
    if block.number < shards[block.shard].blocks.size { blocks.push(block) }
  }

  blocks
}

// Works out the ceilings of the blocks that have just been added to `opened_sources`.
inline fn Sweep.open_blocks(edit self, shards: [Shard], _drop: Drop) {
  proved require @opened.rows.size <= @opened_sources.size
  proved require every block in @opened_sources { is_block(block, shards) }
  proved require are_below(@opened_sources[@opened.rows.size..], @ceilings, shards, _drop.from)
  proved require are_pending_blocks(
    @opened.rows,
    @opened_sources[..@opened.rows.size],
    @ceilings,
    shards,
    _drop.from,
  )

  claim are_pending_blocks(@opened.rows, @opened_sources, @ceilings, shards, _drop.from)

  first = @opened.rows.size
  for block in @opened_sources[first..].first_items(blocks_ahead) { prefetch(block, shards) }
  for at in first..@opened_sources.size {
    invariant are_pending_blocks(@opened.rows, @opened_sources[..at], @ceilings, shards, _drop.from)

    if @opened_sources.get(at + blocks_ahead) is some(later) { prefetch(later, shards) }
    block = @opened_sources[at]
    shard = shards[block.shard]
    row = @ceilings.of(shard.blocks[block.number].sketches, shard.best)

    @opened.push(row)
  }
}

inline fn prefetch(block: Source, shards: [Shard]) {
  proved require is_block(block, shards)

  shards[block.shard].blocks.prefetch(block.number)
}

inline fn Sweep.pass_videos(edit self, shards: [Shard], drop: Drop, edit positions: List<Int>) {
  proved require are_consecutive(shards), are_opened(@opened_sources, @ceilings, shards, drop.to)
  proved require are_pending_blocks(@opened.rows, @opened_sources, @ceilings, shards, drop.from)

  claim are_pending_blocks(@opened.rows, @opened_sources, @ceilings, shards, drop.to)
  claim positions.all_distinct(position => position)
  claim every position: Int {
    positions.has(position) == (drop.to < height(@ceilings, shards, position) <= drop.from)
  } by {
    position_is_pending(old @opened.rows, @opened_sources, @ceilings, shards, drop, position)
  }

  @opened.take_above(drop.to, edit @spots)
  list_positions(edit positions, @spots, @opened_sources, shards)
}

// Lists the videos that some of the blocks' lanes stand for. Spare lanes stand for none.
inline fn list_positions(
  edit positions: List<Int>,
  spots: [Int],
  sources: [Source],
  shards: [Shard],
) {
  proved require are_consecutive(shards), are_blocks(sources, shards), are_spots(spots, sources)

  claim are_positions_at(positions, spots, sources, shards)

  positions.clear()
  for done, spot in spots {
    // The earlier spots have given their positions.
    invariant are_positions_at(positions, spots[..done], sources, shards)

    proof spot_has_one_position(sources, shards, spot)
    block = sources[spot / width]
    shard = shards[block.shard]
    if block.number * width + spot % width < shard.size {
      offset = shard.blocks[block.number].offsets[spot % width]
      positions.push(shard.start + offset)
    }
  }
}
