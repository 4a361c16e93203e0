// A shard's sketches, sorted into blocks of similar videos so that a search can skip whole blocks.

import ./sketch { BestAverages, Sketch, Sketches, key_count, width }

// A video's offset in its shard has to fit a u16.
pub const max_shard_size = 1 << 16

pub data Index {
  // The position of the shard's first video in the catalog.
  start: Size = 0,
  // Lane k of block n is the video at `offsets[n * width + k]`. The last block can have spare
  // lanes.
  offsets: List<u16>,
  blocks: List<Sketches>,
  // These have a lane for each block, in the same way.
  summaries: List<Sketches>,
  best: BestAverages = BestAverages {},
}

// The sketches and their keys are in the order of the shard's videos.
pub fn Index.of(sketches: [Sketch], keys: [u16]) -> Index {
  require sketches.size == keys.size, keys.size <= max_shard_size

  offsets = sorted_offsets(keys)
  var summaries = List.filled(keys.size.ceil_div(width * width), Sketches {})
  var gathered = [Sketch(0); width]
  blocks = List.filled_by(keys.size.ceil_div(width), number => {
    for lane, offset in offsets.chunk_up_to(number, width) { gathered[lane] = sketches[offset] }
    block = Sketches.of(gathered)
    summaries[number / width].summarize(number % width, block)
    block
  })

  Index { offsets, blocks, summaries }
}

// A counting sort.
fn sorted_offsets(keys: [u16]) -> List<u16> {
  require keys.size <= max_shard_size

  var places = [u32(0); key_count], total: u32 = 0
  for key in keys { places[key] += 1 }
  for edit place in places { total += replace(edit place, total) }

  var offsets = List.filled(keys.size, u16(0))
  for offset, key in keys {
    offsets[places[key]] = u16(offset)
    places[key] += 1
  }

  offsets
}
