// Every category's averages, for one video or for 16.

import ./averages { Averages, Rate, full_rate }
import ./categories { Categories }
import ./definition
import ./rows { Lane, Row, lanes }
import ./totals { Totals, no_totals, sum_count }
import ./video { CategoryId, Video }

const categories_per_job = 4096

// An Averages, in a form that one instruction can copy. The three rates share the first word.
type Packed = [u64; 2]

// `averages` goes by the numbers in `categories`.
pub type AverageTable {
  categories: Categories,
  averages: List<Packed>,
  pub readonly lowest_age_hours: u32,
}
  claim @averages.size == @categories.ids.size
  claim every packed in @averages { is_packed(packed) and @lowest_age_hours <= packed[1] }

pub spec fn AverageTable.has(self, category: CategoryId) -> Bool { @categories.has(category) }

pub spec fn AverageTable.has_all(self, videos: [Video]) -> Bool {
  every video in videos { @has(video.category) }
}

// What `get` returns.
pub spec fn AverageTable.entry(self, category: CategoryId) -> Averages {
  opaque

  claim result.age_hours >= @lowest_age_hours

  unpack(@averages[@categories.number_for(category)])
}

// It has the right averages for all of these videos.
pub spec fn AverageTable.is_for(self, videos: [Video]) -> Bool {
  every video in videos {
    @has(video.category)
      and @entry(video.category) == definition.averages_for(videos, video.category)
  }
}

pub fn AverageTable.new(
  take categories: Categories,
  sums: [Totals],
  videos: ProofOnly<List<Video>>,
) -> AverageTable {
  proved require totals.add_up(sums, categories.ids, videos)

  claim result.is_for(videos)
  claim every id in categories.ids { result.has(id) }

  proof totals.categories_add_to_the_whole(sums, categories.ids, videos)
  var overall = no_totals
  for number, sum in sums {
    invariant every at in 0..sum_count { overall[at] == sums[..number].sum(each => Int(each[at])) }

    totals.add(edit overall, sum)
  }

  proof totals.videos_have_a_tally(overall, videos)
  catalog = totals.tally(overall)

  spec ids = categories.ids
  var averages = List.filled(sums.size, [u64(0); 2])
  averages.parallel_chunks(categories_per_job, (start, edit part) => {
    invariant every number in 0..min(start, sums.size) {
      holds(averages[number], videos, ids[number])
    }

    for at in 0..part.size {
      invariant every done in 0..at { holds(part[done], videos, ids[start + done]) }

      proof totals.a_category_has_a_tally(sums[start + at], videos, ids[start + at])
      part[at] = pack(Averages.of(totals.tally(sums[start + at]), catalog))
      proof totals.totals_give_the_averages(sums[start + at], overall, videos, ids[start + at])
    }
  })

  lowest_age_hours = averages.min_by(packed => packed[1]).map(packed => u32(packed[1])) else 0
  AverageTable { categories, averages, lowest_age_hours }
}

spec fn holds(packed: Packed, videos: [Video], category: CategoryId) -> Bool {
  is_packed(packed) and unpack(packed) == definition.averages_for(videos, category)
}

spec fn is_packed(packed: Packed) -> Bool {
  [rates, age_hours] = packed
  (rates & 0xffff) <= full_rate
    and (rates >> 16 & 0xffff) <= full_rate
    and (rates >> 32) <= full_rate
    and age_hours <= u32.max_value()
}

fn pack(averages: Averages) -> Packed {
  claim is_packed(result) and unpack(result) == averages

  [
    u64(averages.play_rate)
      | u64(averages.completion_rate) << 16
      | u64(averages.dislike_rate) << 32,
    averages.age_hours,
  ]
}

fn unpack(packed: Packed) -> Averages {
  proved require is_packed(packed)

  [rates, age_hours] = packed
  Averages {
    play_rate: Rate(rates & 0xffff),
    completion_rate: Rate(rates >> 16 & 0xffff),
    dislike_rate: Rate(rates >> 32),
    age_hours: u32(age_hours),
  }
}

pub fn AverageTable.get(self, category: CategoryId) -> Averages {
  proved require @has(category)

  claim result == @entry(category)

  unpack(@averages[@categories.number(category)])
}

// The averages for each lane's video.
pub type AverageRows { words: [u64; 2 * lanes] = [0; 2 * lanes] }

pub fn AverageRows.new() -> AverageRows { AverageRows {} }

pub spec fn AverageRows.holds(self, lane: Lane, averages: Averages) -> Bool {
  @play_rate(lane) == averages.play_rate
    and @completion_rate(lane) == averages.completion_rate
    and @dislike_rate(lane) == averages.dislike_rate
    and @age_hours(lane) == averages.age_hours
}

pub inline fn AverageRows.load(edit self, videos: [Video], source: AverageTable) {
  require videos.size <= lanes
  proved require source.has_all(videos)

  claim every lane, video in videos { @holds(lane, source.entry(video.category)) }

  var numbers: Row = [0; lanes]
  source.categories.number_each(videos, edit numbers)

  // The usual case has a constant count, to be unrolled.
  if videos.size == lanes {
    @gather(lanes, numbers, source.averages)
  } else {
    @gather(videos.size, numbers, source.averages)
  }
}

inline fn AverageRows.gather(edit self, count: Size, numbers: Row, averages: [Packed]) {
  require count <= lanes
  proved require every lane in 0..count { numbers[lane] < averages.size }

  claim every lane in 0..count { @has(lane, averages[numbers[lane]]) }

  for lane in 0..count { @words.chunk(lane, 2).copy_from(averages[numbers[lane]]) }
}

spec fn AverageRows.has(self, lane: Lane, packed: Packed) -> Bool {
  @words[2 * lane] == packed[0] and @words[2 * lane + 1] == packed[1]
}

pub inline fn AverageRows.play_rate(self, lane: Lane) -> u32 { u32.wrap(@words[2 * lane]) & 0xffff }

pub inline fn AverageRows.completion_rate(self, lane: Lane) -> u32 {
  u32.wrap(@words[2 * lane]) >> 16
}

pub inline fn AverageRows.dislike_rate(self, lane: Lane) -> u32 {
  u32.wrap(@words[2 * lane] >> 32) & 0xffff
}

pub inline fn AverageRows.age_hours(self, lane: Lane) -> u32 { u32.wrap(@words[2 * lane + 1]) }
