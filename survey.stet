// Reads a shard of the videos once, and gathers all that the catalog needs from them.

import parallel
import ./average_table { AverageTable }
import ./categories { Categories }
import ./duplicates { BucketSizes, Fingerprints }
import ./index { Index }
import ./rows { Row, Rows, lanes }
import ./sketch { Sketch }
import ./totals { Totals }
import ./video { CategoryId, Video }

// How far ahead of the work its videos are fetched from memory.
const videos_ahead = 64

pub data Survey {
  // These two go by the shard's own numbers for its categories.
  categories: List<CategoryId> = [],
  totals: List<Totals> = [],
  index: Index = Index {},
}

// Surveys the shards on all cores, and fills in their fingerprints.
pub fn of_each(shards: [[Video]], edit prints: Fingerprints) -> List<Survey> {
  var surveys = List.filled(shards.size, Survey {})
  space_each = prints.space_per_group
  edit sizes = prints.sizes[..]
  edit space = prints.space[..]
  parallel.each_index(shards.size, at => {
    surveys[at] = Survey.of(shards[at], edit sizes[at], edit space.chunk(at, space_each))
  })

  surveys
}

fn Survey.of(videos: [Video], edit bucket_sizes: BucketSizes, edit prints: [u32]) -> Survey {
  var categories = Categories.new()
  var sums = List<Totals>(), counts = Rows.new(), numbers: Row = [0; lanes]
  var sketches = List.filled(videos.size.round_up(lanes), Sketch(0))
  var keys = List.filled(sketches.size, u16(0))
  for at, chunk in videos.chunks(lanes) {
    rows.prefetch(videos, at * lanes + videos_ahead, lanes)
    if chunk.size < lanes { counts = Rows.new() }  // Spare lanes must add nothing to the sums.
    counts.load(chunk)
    categories.add_each(chunk, edit numbers)
    duplicates.add_ids(edit bucket_sizes, edit prints, chunk)
    while sums.size < categories.ids.size { sums.push([0; 8]) }
    totals.add_rows(edit sums, counts, numbers)
    sketch.sketch_rows(edit sketches.chunk(at, lanes), edit keys.chunk(at, lanes), counts, numbers)
  }

  Survey {
    categories: categories.ids,
    totals: sums,
    index: Index.of(sketches[..videos.size], keys[..videos.size]),
  }
}

// Completes the shards' indexes, which need the averages from all of the surveys.
pub fn into_indexes(take surveys: List<Survey>, averages: AverageTable) -> List<Index> {
  surveys.parallel_each((_, edit survey) => {
    for number, id in survey.categories { survey.index.best.include(u32(number), averages.get(id)) }
  })

  var indexes = List<Index>(), start = 0
  for survey in take surveys {
    size = survey.index.size
    indexes.push(Index { ..take survey.index, start })
    start += size
  }

  indexes
}

pub fn category_averages(surveys: [Survey]) -> AverageTable {
  var categories = Categories.new()
  numbers = surveys.map(survey => survey.categories.map(id => categories.add(id)))
  var sums = List<Totals>.filled(categories.ids.size, [0; 8])
  for shard, survey in surveys {
    for at, number in numbers[shard] { totals.add(edit sums[number], survey.totals[at]) }
  }

  AverageTable.new(categories, sums)
}
