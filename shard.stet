// A shard is a run of the catalog's videos. It keeps their sketches, sorted into blocks of similar
// videos so that a search can skip whole blocks.

part proofs/counting_sort

import ./average_table { AverageTable }
import ./sketch { BestAverages, Bytes, Sketch, Sketches, SortKey, any_category, key_count, width }
import ./video { Video }

// A video's offset in its shard has to fit a u16.
pub const max_shard_size = 1 << 16

// Lane k is the video at `offsets[k]`. A shard's last block can have spare lanes.
pub data Block { sketches: Sketches = Sketches {}, offsets: [u16; width] = [0; width] }

// A video's *place* counts the lanes of all the blocks, from the first.
pub type Shard {
  // The position of the shard's first video in the catalog.
  pub readonly start: Size = 0,
  pub readonly size: Size where it <= max_shard_size = 0,
  pub readonly blocks: List<Block> = [],
  // These have a lane for each block.
  pub readonly summaries: List<Sketches> = [],
  pub best: BestAverages = BestAverages {},
  // The place of the video at each offset.
  pub readonly places: ProofOnly<List<Int>> = proof_only([]),
}
  claim @blocks.size == @size.ceil_div(width) and @summaries.size == @blocks.size.ceil_div(width)
  // Each video has exactly one place.
  claim @places.size == @size
  claim every place in 0..@blocks.size * width { offset_at(@blocks, place) < @size }
  claim every offset, place in @places {
    0 <= place < @size and offset_at(@blocks, place) == offset
  }
  claim every place in 0..@size { @places[offset_at(@blocks, place)] == place }
  claim every number, block in @blocks {
    @summaries[number / width].lane(number % width).summarize(block.sketches)
  }

pub spec fn offset_at(blocks: [Block], place: Int) -> Int {
  opaque

  claim 0 <= result < max_shard_size

  if 0 <= place < blocks.size * width { blocks[place / width].offsets[place % width] } else { 0 }
}

pub spec fn bytes_at(blocks: [Block], place: Int) -> Bytes {
  require 0 <= place < blocks.size * width

  blocks[place / width].sketches.lane(place % width)
}

pub spec fn Shard.end(self) -> Int { @start + @size }

// Each lane describes its video, and `best` is high enough for that video's averages.
pub spec fn Shard.is_of(self, videos: [Video], averages: AverageTable) -> Bool {
  opaque

  claim if result { @end() <= videos.size }

  @end() <= videos.size and every place in 0..@blocks.size * width {
    video = videos[@start + offset_at(@blocks, place)]
    bytes = bytes_at(@blocks, place)
    bytes.describe(video)
      and @best.cover(bytes.category, averages.entry(video.category))
      and @best.cover(any_category, averages.entry(video.category))
  }
}

// The shards have the positions from `start` to `end` between them, in order.
pub spec fn span(shards: [Shard], start: Int, end: Int) -> Bool {
  if shards.is_empty() { return start == end }
  shards[0].start == start and shards[shards.size - 1].end() == end and are_consecutive(shards)
}

pub spec fn has_position(shards: [Shard], position: Int) -> Bool {
  any shard in shards { shard.start <= position < shard.end() }
}

pub spec fn are_consecutive(shards: [Shard]) -> Bool {
  every at in 1..shards.size { shards[at].start == shards[at - 1].end() }
}

pub proof fn consecutive_shards_leave_no_gap(shards: [Shard]) {
  require not shards.is_empty(), are_consecutive(shards)

  spec (start, end) = (shards[0].start, shards[shards.size - 1].end())

  claim start <= end
  claim every position: Int { has_position(shards, position) == (start <= position < end) }

  if shards.size > 1 { consecutive_shards_leave_no_gap(shards[..shards.size - 1]) }
}

pub fn Shard.empty() -> Shard { Shard {} }

// The sketches and their keys are in the order of the shard's videos.
pub fn Shard.of(start: Size, sketches: [Sketch], keys: [SortKey]) -> Shard {
  require sketches.size == keys.size, keys.size <= max_shard_size

  claim result.start == start and result.size == keys.size
  claim every place in 0..result.blocks.size * width {
    bytes_at(result.blocks, place) == sketch.bytes_of(sketches[offset_at(result.blocks, place)])
  }

  sorted = sorted_offsets(keys)
  prove every number, offsets in sorted {
    every lane, offset in offsets { offset == item_at(sorted, number * width + lane) }
  }

  blocks = sorted.map(offsets => Block.of(offsets, sketches))
  prove every place in 0..blocks.size * width { offset_at(blocks, place) == item_at(sorted, place) }

  proof places_are_a_permutation(keys)
  summaries = summaries_of(blocks)
  Shard { start, size: keys.size, blocks, summaries, places: proof_only(sorted_places(keys)) }
}

inline fn Block.of(offsets: [u16; width], sketches: [Sketch]) -> Block {
  proved require every offset in offsets { offset < sketches.size }

  claim result.offsets == offsets
  claim every lane, offset in offsets {
    result.sketches.lane(lane) == sketch.bytes_of(sketches[offset])
  }

  var gathered = [Sketch(0); width]
  for lane in 0..width { gathered[lane] = sketches[offsets[lane]] }
  Block { sketches: Sketches.of(gathered), offsets }
}

fn summaries_of(blocks: [Block]) -> List<Sketches> {
  claim result.size == blocks.size.ceil_div(width)
  claim every number, block in blocks {
    result[number / width].lane(number % width).summarize(block.sketches)
  }

  var summaries = List.filled(blocks.size.ceil_div(width), Sketches {})
  for number, block in blocks {
    summaries[number / width].summarize(number % width, block.sketches)
  }

  summaries
}

// A counting sort.
fn sorted_offsets(keys: [SortKey]) -> List<[u16; width]> {
  require keys.size <= max_shard_size

  claim result.size == keys.size.ceil_div(width)
  claim every place in 0..result.size * width { item_at(result, place) < keys.size }
  claim every offset in 0..keys.size { item_at(result, sorted_place(keys, offset)) == offset }

  proof places_are_a_permutation(keys)
  var places = first_places(keys)
  var offsets = List.filled(keys.size.ceil_div(width), [u16(0); width])
  for offset, key in keys {
    invariant every each in 0..key_count {
      places[each] == count_below(keys, each) + count_equal(keys[..offset], each)
    }

    place = places[key]
    prove place == sorted_place(keys, offset)
    places[key] = place + 1
    set_item(edit offsets, place, u16(offset))
  }

  offsets
}

// Returns where each key's videos start.
inline fn first_places(keys: [SortKey]) -> [u32; key_count] {
  require keys.size <= max_shard_size

  claim every key in 0..key_count { result[key] == count_below(keys, key) }

  var places = [u32(0); key_count], total: u32 = 0
  for done, key in keys {
    invariant every each in 0..key_count { places[each] == count_equal(keys[..done], each) }

    places[key] += 1
  }

  for key in 0..key_count {
    invariant total == count_below(keys, key)

    total += replace(edit places[key], total)
  }

  places
}

inline fn set_item(edit rows: [[u16; width]], place: u32, item: u16) {
  proved require place < rows.size * width

  claim every at: Int {
    item_at(rows, at) == if at == place { Int(item) } else { item_at(old rows, at) }
  }

  rows[place / width][place % width] = item
}
