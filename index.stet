// A shard's sketches, sorted into blocks of similar videos so that a search can skip whole blocks.

import ./sketch { BestAverages, Sketch, Sketches, SortKey, key_count, width }

// A video's offset in its shard has to fit a u16.
pub const max_shard_size = 1 << 16

// Lane k is the video at `offsets[k]`. A shard's last block can have spare lanes.
pub data Block { sketches: Sketches = Sketches {}, offsets: [u16; width] = [0; width] }

pub data Index {
  // The position of the shard's first video in the catalog.
  start: Size = 0,
  size: Size = 0,
  blocks: List<Block> = [],
  // These have a lane for each block.
  summaries: List<Sketches> = [],
  best: BestAverages = BestAverages {},
}

pub spec fn Index.end(self) -> Int { @start + @size }

// The sketches and their keys are in the order of the shard's videos.
pub fn Index.of(start: Size, sketches: [Sketch], keys: [SortKey]) -> Index {
  require sketches.size == keys.size, keys.size <= max_shard_size

  var gathered = [Sketch(0); width]
  blocks = sorted_offsets(keys).map(offsets => {
    for lane in 0..width { gathered[lane] = sketches[offsets[lane]] }
    Block { sketches: Sketches.of(gathered), offsets }
  })

  var summaries = List.filled(blocks.size.ceil_div(width), Sketches {})
  for number, block in blocks {
    summaries[number / width].summarize(number % width, block.sketches)
  }

  Index { start, size: keys.size, blocks, summaries }
}

// A counting sort.
fn sorted_offsets(keys: [SortKey]) -> List<[u16; width]> {
  require keys.size <= max_shard_size

  var places = [u32(0); key_count], total: u32 = 0
  for key in keys { places[key] += 1 }
  for edit place in places { total += replace(edit place, total) }

  var offsets = List.filled(keys.size.ceil_div(width), [u16(0); width])
  for offset, key in keys {
    place = places[key]
    places[key] = place + 1
    offsets[place / width][place % width] = u16(offset)
  }

  offsets
}
