// Reads a shard of the videos once, and gathers all that the catalog needs from them.

import ./average_table { AverageTable }
import ./categories { Categories }
import ./duplicates { Fingerprints }
import ./rows { Row, Rows, lanes }
import ./totals { Totals }
import ./video { Video }

pub data Survey {
  prints: Fingerprints,
  categories: Categories,
  // By the numbers in `categories`.
  totals: List<Totals>,
}

pub fn Survey.of(videos: [Video]) -> Survey {
  var prints = Fingerprints.new(videos.size), categories = Categories.new()
  var sums = List<Totals>(), counts = Rows.new(), numbers: Row = [0; lanes]
  for at, chunk in videos.chunks(lanes) {
    rows.prefetch(videos, (at + 4) * lanes, lanes)
    if chunk.size < lanes { counts = Rows.new() }  // Spare lanes must add nothing to the sums.
    counts.load(chunk)
    categories.add_each(chunk, edit numbers)
    for video in chunk { prints.add(video.id) }
    while sums.size < categories.numbers.size { sums.push([0; 8]) }
    totals.add_rows(edit sums, counts, numbers)
  }

  Survey { prints, categories, totals: sums }
}

pub fn category_averages(surveys: [Survey]) -> AverageTable {
  var categories = Categories.new(), sums = List<Totals>()
  for survey in surveys {
    for id, at in survey.categories.numbers {
      number = categories.add(id)
      sums.grow_to(categories.numbers.size, [0; 8])
      totals.add(edit sums[number], survey.totals[at])
    }
  }

  AverageTable.new(categories, sums)
}
