// A sketch is seven bytes that limit how high a video can score, whatever the weights are.
// ceiling.stet works out that limit.

import ./averages { Averages, full_rate }
import ./rows { EvidenceRows, Lane, Row, Rows, lanes }

// Vector code handles this many bytes at a time, and can look them up in a table of this size.
pub const width = 64

pub type ByteRow = [u8; width]

// Each video has one lane of every row. A rate of n is at most (n + 1) / 256, and a rate with no
// evidence is 0. Approval is the share of plays that weren't disliked, so that higher is better.
pub data Sketches {
  play_rate: ByteRow = [0; width],
  completion_rate: ByteRow = [0; width],
  approval_rate: ByteRow = [0; width],
  age_class: ByteRow = [0; width],
  exposure_class: ByteRow = [0; width],
  plays_class: ByteRow = [0; width],
  category: ByteRow = [0; width],
}

// A class is a range of numbers. Those below 8 have one each, and then there are four for each
// doubling. The last class has all the numbers from 98,304 up.
pub const last_class = 62
pub const no_age = 63

pub fn class_start(class: Int) -> Int {
  require 0 <= class <= last_class

  if class < 4 { class } else { (4 + class % 4) << (class / 4 - 1) }
}

// A float's exponent and the top two bits of its fraction count four to a doubling.
pub inline fn class_of(number: u32) -> u32 {
  quarter_octaves = i32(F32(number).bits() >> 21) - i32(F32(4).bits() >> 21)
  if number < 4 { number } else { min(u32.wrap(4 + quarter_octaves), last_class) }
}

// Stands for any category at all. Those that are numbered higher share it.
pub const any_category = width - 1

// The highest averages that each value of `Sketches.category` can stand for.
pub data BestAverages {
  play_rate: ByteRow = [0; width],
  completion_rate: ByteRow = [0; width],
  approval_rate: ByteRow = [0; width],
}

pub fn BestAverages.include(edit self, category: u32, averages: Averages) {
  for at in [min(category, any_category), any_category] {
    @play_rate[at] = max(@play_rate[at], average_byte(averages.play_rate))
    @completion_rate[at] = max(@completion_rate[at], average_byte(averages.completion_rate))
    @approval_rate[at] = max(@approval_rate[at], average_byte(full_rate - averages.dislike_rate))
  }
}

fn average_byte(rate: Int) -> u8 { u8(min(rate * 256 / full_rate, 255)) }

// One video's sketch, with its bytes in the order of the rows of Sketches.
pub type Sketch = u64

// Videos that share a sort key have similar sketches.
pub const key_count = 1 << 11

// Sketches the videos in the rows, whose categories have these numbers.
pub simd fn sketch_rows(edit sketches: [Sketch], edit keys: [u16], counts: Rows, categories: Row) {
  require sketches.size == lanes, keys.size == lanes

  (play, completion, dislike) =
    (counts.play_evidence(), counts.completion_evidence(), counts.dislike_evidence())
  (has_age, age_hours, exposure) = (counts.has_age(), counts.age_hours(), counts.exposure())
  var low: Row = [0; lanes], high: Row = [0; lanes]
  for lane in 0..lanes {
    play_rate = rate_byte(play.hits[lane], play.trials[lane])
    completion_rate = rate_byte(completion.hits[lane], completion.trials[lane])
    approval_rate = rate_byte(dislike.trials[lane] - dislike.hits[lane], dislike.trials[lane])
    age = if has_age[lane] != 0 { class_of(age_hours[lane]) } else { no_age }
    plays = class_of(max(completion.trials[lane], dislike.trials[lane]))

    low[lane] = play_rate | completion_rate << 8 | approval_rate << 16 | age << 24
    high[lane] = class_of(exposure[lane]) | plays << 8 | min(categories[lane], any_category) << 16
    keys[lane] = u16(sort_key(age, plays, completion_rate, play_rate))
  }

  for lane in 0..lanes { sketches[lane] = u64(low[lane]) | u64(high[lane]) << 32 }
}

inline fn rate_byte(hits: u32, trials: u32) -> u32 {
  u32((256.0 * F32(hits) / F32(max(trials, 1))).to_int_clamped(0, 255))
}

// Any key would give the same shelves. This one's bands are finest where most of the points are.
inline fn sort_key(age: u32, plays: u32, completion_rate: u32, play_rate: u32) -> u32 {
  age_band = if age == no_age { 7 } else { (age / 4).clamp(5, 11) - 5 }
  plays_band = min(plays / 8, 3)
  play_band = min(play_rate / 24, 7)
  age_band << 8 | plays_band << 6 | (completion_rate / 32) << 3 | play_band
}

pub simd fn Sketches.of(sketches: [Sketch; width]) -> Sketches {
  Sketches {
    play_rate: byte_of_each(sketches, 0),
    completion_rate: byte_of_each(sketches, 1),
    approval_rate: byte_of_each(sketches, 2),
    age_class: byte_of_each(sketches, 3),
    exposure_class: byte_of_each(sketches, 4),
    plays_class: byte_of_each(sketches, 5),
    category: byte_of_each(sketches, 6),
  }
}

inline fn byte_of_each(sketches: [Sketch; width], byte: Int) -> ByteRow {
  var row: ByteRow = [0; width]
  for lane in 0..width { row[lane] = u8.wrap(sketches[lane] >> (8 * byte)) }
  row
}

// Makes this lane a sketch whose ceiling is at least as high as any in the block. More exposure
// lowers the bonus, so a summary has to be given the whole bonus (see `Ceilings.for_summaries`).
pub simd fn Sketches.summarize(edit self, lane: Int, block: Sketches) {
  require 0 <= lane < width

  @play_rate[lane] = highest(block.play_rate)
  @completion_rate[lane] = highest(block.completion_rate)
  @approval_rate[lane] = highest(block.approval_rate)
  @exposure_class[lane] = highest(block.exposure_class)
  @plays_class[lane] = highest(block.plays_class)
  @category[lane] = any_category

  // A video with no age could be younger than any other, since the averages aren't known yet.
  (youngest, oldest) = (lowest(block.age_class), highest(block.age_class))
  @age_class[lane] = if oldest == no_age and youngest != no_age { 0 } else { youngest }
}

inline fn highest(row: ByteRow) -> u8 {
  var most: u8 = 0
  for lane in 0..width { most = max(most, row[lane]) }
  most
}

inline fn lowest(row: ByteRow) -> u8 {
  var least: u8 = 255
  for lane in 0..width { least = min(least, row[lane]) }
  least
}
