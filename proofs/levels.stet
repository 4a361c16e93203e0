// What a sweep holds at each level, and how its lanes lead to the videos' positions.

part of sweep

spec fn block_ceiling(ceilings: Ceilings, shard: Shard, block: Int) -> Int {
  opaque

  if not (0 <= block < shard.summaries.size * width) { return 0 }
  ceilings.for_summaries().of_lane(shard.summaries[block / width].lane(block % width), shard.best)
}

spec fn lane_ceiling(ceilings: Ceilings, shard: Shard, place: Int) -> Int {
  opaque

  if not (0 <= place < shard.blocks.size * width) { return 0 }
  ceilings.of_lane(bytes_at(shard.blocks, place), shard.best)
}

spec fn height_at(ceilings: Ceilings, shard: Shard, place: Int) -> Int {
  min(block_ceiling(ceilings, shard, place / width), lane_ceiling(ceilings, shard, place))
}

// A lane is cleared once its video has been found.
spec fn left_of_lane(ceilings: Ceilings, shard: Shard, place: Int, level: Int) -> Int {
  if height_at(ceilings, shard, place) > level { 0 } else { lane_ceiling(ceilings, shard, place) }
}

spec fn shard_of(shards: [Shard], position: Int) -> Int? {
  shards.find_where(shard => shard.start <= position < shard.end())
}

// A lane stands for an *item* of its shard: a block if its row is a summary, or else a place.
spec fn item_at(sources: [Source], spot: Int) -> Int {
  require 0 <= spot < sources.size * width

  sources[spot / width].number * width + spot % width
}

// It's -1 if no row has the item.
spec fn spot_of(sources: [Source], shard: Int, item: Int) -> Int {
  opaque

  row = sources.find_where(source => source.shard == shard and source.number == item / width)
    else return -1
  row * width + item % width
}

spec fn spot_of_position(sources: [Source], shards: [Shard], position: Int) -> Int {
  opaque

  at = shard_of(shards, position) else return -1
  spot_of(sources, at, shards[at].places[position - shards[at].start])
}

spec fn are_spots(spots: [Int], sources: [Source]) -> Bool {
  spots.all_distinct(spot => spot) and every spot in spots { 0 <= spot < sources.size * width }
}

spec fn is_summary(source: Source, shards: [Shard]) -> Bool {
  source.shard < shards.size and source.number < shards[source.shard].summaries.size
}

spec fn is_block(source: Source, shards: [Shard]) -> Bool {
  source.shard < shards.size and source.number < shards[source.shard].blocks.size
}

spec fn are_all_summaries(sources: [Source], shards: [Shard]) -> Bool {
  sources.all_distinct(source => source)
    and (every source in sources { is_summary(source, shards) })
    and every source: Source {
      if is_summary(source, shards) { sources.has(source) }
    }
}

spec fn are_blocks(sources: [Source], shards: [Shard]) -> Bool {
  sources.all_distinct(source => source) and every source in sources { is_block(source, shards) }
}

spec fn is_open(block: Source, ceilings: Ceilings, shards: [Shard], level: Int) -> Bool {
  is_block(block, shards) and block_ceiling(ceilings, shards[block.shard], block.number) > level
}

spec fn are_below(blocks: [Source], ceilings: Ceilings, shards: [Shard], level: Int) -> Bool {
  every block in blocks { not is_open(block, ceilings, shards, level) }
}

spec fn are_opened(blocks: [Source], ceilings: Ceilings, shards: [Shard], level: Int) -> Bool {
  blocks.all_distinct(block => block)
    and (every block in blocks { is_open(block, ceilings, shards, level) })
    and every block: Source {
      if is_open(block, ceilings, shards, level) { blocks.has(block) }
    }
}

spec fn are_pending_summaries(
  rows: [CeilingRow],
  sources: [Source],
  ceilings: Ceilings,
  shards: [Shard],
  level: Int,
) -> Bool {
  rows.size == sources.size
    and are_all_summaries(sources, shards)
    and every spot in 0..rows.size * width {
      whole = block_ceiling(ceilings, shards[sources[spot / width].shard], item_at(sources, spot))
      ceiling_at(rows, spot) == if whole > level { 0 } else { whole }
    }
}

spec fn are_pending_blocks(
  rows: [CeilingRow],
  sources: [Source],
  ceilings: Ceilings,
  shards: [Shard],
  level: Int,
) -> Bool {
  rows.size == sources.size
    and (every source in sources { is_block(source, shards) })
    and every spot in 0..rows.size * width {
      ceiling_at(rows, spot) == left_of_lane(
        ceilings,
        shards[sources[spot / width].shard],
        item_at(sources, spot),
        level,
      )
    }
}

spec fn are_blocks_at(blocks: [Source], spots: [Int], sources: [Source], shards: [Shard]) -> Bool {
  are_blocks(blocks, shards) and every block: Source {
    blocks.has(block)
      == (is_block(block, shards) and spots.has(spot_of(sources, block.shard, block.number)))
  }
}

spec fn are_positions_at(
  positions: [Int],
  spots: [Int],
  sources: [Source],
  shards: [Shard],
) -> Bool {
  positions.all_distinct(position => position) and every position: Int {
    positions.has(position) == spots.has(spot_of_position(sources, shards, position))
  }
}

proof fn item_has_its_spot(sources: [Source], shard: Size, item: Size) {
  spec spot = spot_of(sources, shard, item)
  spec source = Source { shard, number: item / width }

  claim if sources.has(source) {
    0 <= spot < sources.size * width
      and sources[spot / width] == source
      and item_at(sources, spot) == item
  } else {
    spot == -1
  }
}

proof fn spot_has_one_item(sources: [Source], spot: Int) {
  require sources.all_distinct(source => source), 0 <= spot < sources.size * width

  claim spot_of(sources, sources[spot / width].shard, item_at(sources, spot)) == spot
  claim every item: Source {
    if spot_of(sources, item.shard, item.number) == spot {
      item.shard == sources[spot / width].shard and item.number == item_at(sources, spot)
    }
  }
}

proof fn shards_are_apart(shards: [Shard], first: Int, later: Int) {
  require are_consecutive(shards), 0 <= first < later < shards.size

  claim shards[first].end() <= shards[later].start

  if later > first + 1 { shards_are_apart(shards, first, later - 1) }
}

proof fn position_has_one_shard(shards: [Shard], at: Int, position: Int) {
  require are_consecutive(shards), 0 <= at < shards.size
  require shards[at].start <= position < shards[at].end()

  claim shard_of(shards, position) == at

  if shard_of(shards, position) is some(first) and first < at {
    shards_are_apart(shards, first, at)
  }
}

proof fn spot_has_one_position(sources: [Source], shards: [Shard], spot: Int) {
  require are_consecutive(shards), are_blocks(sources, shards), 0 <= spot < sources.size * width

  spec shard = shards[sources[spot / width].shard]
  spec place = item_at(sources, spot)
  spec own = shard.start + offset_at(shard.blocks, place)

  claim if place < shard.size { spot_of_position(sources, shards, own) == spot }
  claim every position: Int {
    if spot_of_position(sources, shards, position) == spot {
      place < shard.size and position == own
    }
  }

  if place < shard.size {
    position_has_one_shard(shards, sources[spot / width].shard, own)
  }
}

proof fn position_is_pending(
  rows: [CeilingRow],
  sources: [Source],
  ceilings: Ceilings,
  shards: [Shard],
  drop: Drop,
  position: Int,
) {
  require are_opened(sources, ceilings, shards, drop.to), shards.size <= max_list_size
  require are_pending_blocks(rows, sources, ceilings, shards, drop.from)

  claim (ceiling_at(rows, spot_of_position(sources, shards, position)) > drop.to)
    == (drop.to < height(ceilings, shards, position) <= drop.from)

  if shard_of(shards, position) is some(at) {
    place = shards[at].places[position - shards[at].start]
    item_has_its_spot(sources, at, place)
  }
}

pub proof fn a_video_is_under_its_height(
  ceilings: Ceilings,
  shards: [Shard],
  videos: [Video],
  averages: AverageTable,
  position: Int,
) {
  require every shard in shards { shard.is_of(videos, averages) }
  require ceilings.lowest_average_age == averages.lowest_age_hours

  claim if has_position(shards, position) {
    0 <= position < videos.size
      and if ceilings.want(videos[position]) {
        score =
          score_with(videos[position], averages.entry(videos[position].category), ceilings.weights)
        ceilings.allow(height(ceilings, shards, position), score)
      }
  } else {
    height(ceilings, shards, position) == 0
  }

  if shard_of(shards, position) is some(at) {
    shard = shards[at]
    (place, video) = (shard.places[position - shard.start], videos[position])
    typical = averages.entry(video.category)
    bytes = bytes_at(shard.blocks, place)
    block = shard.blocks[place / width].sketches
    summary = shard.summaries[place / width / width].lane(place / width % width)
    prove every lane in 0..width { block.lane(lane).have_valid_classes() } by {
      other = place / width * width + lane
      prove bytes_at(shard.blocks, other)
        .limit(videos[shard.start + offset_at(shard.blocks, other)])
    }

    if ceilings.want(video) {
      ceiling.a_video_is_under_its_ceiling(ceilings, bytes, shard.best, video, typical)
      ceiling.a_video_is_under_its_summary(ceilings, summary, shard.best, video, typical)
    }
  }
}
