// Reads a shard of the videos once, and gathers all that the catalog needs from them.

import ./average_table { AverageTable }
import ./categories { Categories }
import ./duplicates { Fingerprints }
import ./index { Index }
import ./rows { Row, Rows, lanes }
import ./sketch { Sketch }
import ./totals { Totals }
import ./video { Video }

pub data Survey {
  prints: Fingerprints,
  categories: Categories,
  // By the numbers in `categories`.
  totals: List<Totals>,
  index: Index,
}

pub fn Survey.of(videos: [Video]) -> Survey {
  var prints = Fingerprints.new(videos.size), categories = Categories.new()
  var sums = List<Totals>(), counts = Rows.new(), numbers: Row = [0; lanes]
  var sketches = List.filled(videos.size.round_up(lanes), Sketch(0))
  var keys = List.filled(sketches.size, u16(0))
  for at, chunk in videos.chunks(lanes) {
    rows.prefetch(videos, (at + 4) * lanes, lanes)
    if chunk.size < lanes { counts = Rows.new() }  // Spare lanes must add nothing to the sums.
    counts.load(chunk)
    categories.add_each(chunk, edit numbers)
    for video in chunk { prints.add(video.id) }
    while sums.size < categories.numbers.size { sums.push([0; 8]) }
    totals.add_rows(edit sums, counts, numbers)
    sketch.sketch_rows(edit sketches.chunk(at, lanes), edit keys.chunk(at, lanes), counts, numbers)
  }

  Survey {
    prints,
    categories,
    totals: sums,
    index: Index.of(sketches[..videos.size], keys[..videos.size]),
  }
}

// The index is complete once it knows the averages, which take every shard's survey.
pub fn Survey.into_index(take self, start: Size, averages: AverageTable) -> Index {
  for id, number in @categories.numbers { @index.best.include(number, averages.get(id)) }
  @index.start = start
  take @index
}

pub fn category_averages(surveys: [Survey]) -> AverageTable {
  var categories = Categories.new(), sums = List<Totals>()
  for survey in surveys {
    for id, at in survey.categories.numbers {
      number = categories.add(id)
      sums.grow_to(categories.numbers.size, [0; 8])
      totals.add(edit sums[number], survey.totals[at])
    }
  }

  AverageTable.new(categories, sums)
}
