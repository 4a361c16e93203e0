// Reads a shard of the videos once, and gathers all that the catalog needs from them.

import ./averages { Averages }
import ./categories { Categories }
import ./duplicates { Fingerprints }
import ./rows { Row, Rows, lanes }
import ./totals { Totals }
import ./video { Video }

pub data Survey {
  prints: Fingerprints,
  categories: Categories,
  // By the numbers in `categories`.
  totals: List<Totals>,
}

pub fn Survey.of(videos: [Video]) -> Survey {
  var prints = Fingerprints.new(videos.size), categories = Categories.new()
  var sums = List<Totals>(), counts = Rows.new(), numbers: Row = [0; lanes]
  for at, chunk in videos.chunks(lanes) {
    rows.prefetch_after(videos, at * lanes)
    counts.load(chunk)
    for lane, video in chunk { numbers[lane] = categories.add(video.category) }
    for video in chunk { prints.add(video.id) }

    while sums.size < categories.numbers.size { sums.push([0; 8]) }
    totals.add_rows(edit sums, counts, numbers)
  }

  Survey { prints, categories, totals: sums }
}

// Adds the surveys' categories to `categories`, and returns their averages, by its numbers.
pub fn category_averages(surveys: [Survey], edit categories: Categories) -> List<Averages> {
  var sums = List<Totals>(), overall: Totals = [0; 8]
  for survey in surveys {
    for id, at in survey.categories.numbers {
      number = categories.add(id)
      sums.grow_to(categories.numbers.size, [0; 8])
      totals.add(edit sums[number], survey.totals[at])
      totals.add(edit overall, survey.totals[at])
    }
  }

  sums.map(sum => Averages.of(totals.tally(sum), totals.tally(overall)))
}
