// Every category's averages, for one video or for 16.

import ./averages { Averages, Rate }
import ./categories { Categories }
import ./rows { Lane, Row, lanes }
import ./totals { Totals }
import ./video { CategoryId, Video }

const categories_per_job = 4096

// An Averages, in a form that one instruction can copy. The three rates share the first word.
type Packed = [u64; 2]

// `averages` goes by the numbers in `categories`.
pub type AverageTable {
  categories: Categories,
  averages: List<Packed>,
  pub readonly lowest_age_hours: u32,
}

pub fn AverageTable.new(take categories: Categories, sums: [Totals]) -> AverageTable {
  var overall: Totals = [0; 8]
  for sum in sums { totals.add(edit overall, sum) }
  catalog = totals.tally(overall)

  var averages = List.filled(sums.size, [u64(0); 2])
  averages.parallel_chunks(categories_per_job, (start, edit part) => {
    for at, edit packed in part {
      packed = pack(Averages.of(totals.tally(sums[start + at]), catalog))
    }
  })

  lowest_age_hours = averages.min_by(packed => packed[1]).map(packed => u32(packed[1])) else 0
  AverageTable { categories, averages, lowest_age_hours }
}

fn pack(averages: Averages) -> Packed {
  [
    u64(averages.play_rate)
      | u64(averages.completion_rate) << 16
      | u64(averages.dislike_rate) << 32,
    averages.age_hours,
  ]
}

pub fn AverageTable.get(self, category: CategoryId) -> Averages {
  [rates, age_hours] = @averages[@categories.number(category)]
  Averages {
    play_rate: Rate(rates & 0xffff),
    completion_rate: Rate(rates >> 16 & 0xffff),
    dislike_rate: Rate(rates >> 32),
    age_hours: u32(age_hours),
  }
}

// The averages for each lane's video.
pub type AverageRows { words: [u64; 2 * lanes] = [0; 2 * lanes] }

pub fn AverageRows.new() -> AverageRows { AverageRows {} }

pub inline fn AverageRows.load(edit self, videos: [Video], source: AverageTable) {
  require videos.size <= lanes

  var numbers: Row = [0; lanes]
  source.categories.number_each(videos, edit numbers)
  rows.each_lane(videos, (lane, _) => {
    @words.chunk(lane, 2).copy_from(source.averages[numbers[lane]])
  })
}

pub inline fn AverageRows.play_rate(self, lane: Lane) -> u32 { u32.wrap(@words[2 * lane]) & 0xffff }

pub inline fn AverageRows.completion_rate(self, lane: Lane) -> u32 {
  u32.wrap(@words[2 * lane]) >> 16
}

pub inline fn AverageRows.dislike_rate(self, lane: Lane) -> u32 {
  u32.wrap(@words[2 * lane] >> 32) & 0xffff
}

pub inline fn AverageRows.age_hours(self, lane: Lane) -> u32 { u32.wrap(@words[2 * lane + 1]) }
