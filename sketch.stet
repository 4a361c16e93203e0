// A sketch is seven bytes that limit how high a video can score, whatever the weights are.
// ceiling.stet works out that limit.

part proofs/classes

import ./averages { Averages, full_rate }
import ./rows { EvidenceRows, Lane, Row, Rows, lanes }
import ./video { Video, completion_evidence, dislike_evidence, play_evidence }

// Vector code handles this many bytes at a time, and can look them up in a table of this size.
pub const width = 64

pub type ByteRow = [u8; width]

// Each video has one lane of every row. A rate of n is at most (n + 1) / 256, and a rate with no
// evidence is 0. Approval is the share of plays that weren't disliked, so that higher is better.
pub data Sketches {
  play_rate: ByteRow = [0; width],
  completion_rate: ByteRow = [0; width],
  approval_rate: ByteRow = [0; width],
  age_class: ByteRow = [0; width],
  exposure_class: ByteRow = [0; width],
  plays_class: ByteRow = [0; width],
  category: ByteRow = [0; width],
}

// One lane of the rows.
pub spec data Bytes {
  play_rate: u8,
  completion_rate: u8,
  approval_rate: u8,
  age_class: u8,
  exposure_class: u8,
  plays_class: u8,
  category: u8,
}

pub spec fn Sketches.lane(self, lane: Int) -> Bytes {
  require 0 <= lane < width

  Bytes {
    play_rate: @play_rate[lane],
    completion_rate: @completion_rate[lane],
    approval_rate: @approval_rate[lane],
    age_class: @age_class[lane],
    exposure_class: @exposure_class[lane],
    plays_class: @plays_class[lane],
    category: @category[lane],
  }
}

// The video has no higher rates than these, has no more trials, and is no younger. That's as much
// as a summary says.
pub spec fn Bytes.limit(self, video: Video) -> Bool {
  opaque

  claim if result { @have_valid_classes() }

  (play, completion, dislike) =
    (play_evidence(video), completion_evidence(video), dislike_evidence(video))
  is_at_most(play.hits, play.trials, @play_rate)
    and is_at_most(completion.hits, completion.trials, @completion_rate)
    and is_at_most(dislike.trials - dislike.hits, dislike.trials, @approval_rate)
    and class_for(play.trials) <= @exposure_class <= last_class
    and class_for(completion.trials) <= @plays_class
    and class_for(dislike.trials) <= @plays_class <= last_class
    and if video.age_hours is some(hours) {
      @age_class <= class_for(hours)
    } else {
      @age_class == no_age or @age_class == 0
    }
}

// A video's own sketch also limits its bonus.
pub spec fn Bytes.describe(self, each: Video) -> Bool {
  @limit(each) and @exposure_class == class_for(video.exposure(each))
}

// Proofs count fractions in these parts. One of them covers the rounding of a few F32s.
pub const parts = 1 << 20

pub spec fn byte_parts(byte: u8) -> Int { (byte + 1) * 4096 + 1 }

// The fraction is no more than the byte stands for, apart from rounding.
pub spec fn is_at_most(numerator: Int, denominator: Int, byte: u8) -> Bool {
  numerator * parts <= byte_parts(byte) * denominator
}

// A class is a range of numbers. Those below 8 have one each, and then there are four for each
// doubling. The last class has all the numbers from 98,304 up.
pub const last_class = 62
pub const no_age = 63

pub fn class_start(class: Int) -> Int {
  require 0 <= class <= last_class

  claim class <= result <= 98_304

  if class < 4 { class } else { (4 + class % 4) << (class / 4 - 1) }
}

// A number's highest bit and the two after it count four to a doubling.
pub inline fn class_of(number: u32) -> u32 {
  claim result <= last_class and class_start(result) <= number
  claim result == last_class or number < class_start(result + 1)

  shift = u32(29 - (number | 4).leading_zeros())
  min(4 * shift + (number >> shift), last_class)
}

// Keeps the bits of `class_of` out of the proofs that don't need them.
pub spec fn class_for(number: u32) -> Int {
  opaque

  claim 0 <= result <= last_class

  class_of(number)
}

// Stands for any category at all. Those that are numbered higher share it.
pub const any_category = width - 1

// The highest averages that each value of `Sketches.category` can stand for.
pub data BestAverages {
  play_rate: ByteRow = [0; width],
  completion_rate: ByteRow = [0; width],
  approval_rate: ByteRow = [0; width],
}

// A video with these averages may have this value of `Sketches.category`.
pub spec fn BestAverages.cover(self, category: Int, averages: Averages) -> Bool {
  0 <= category < width
    and 256 * averages.play_rate <= (@play_rate[category] + 1) * full_rate
    and 256 * averages.completion_rate <= (@completion_rate[category] + 1) * full_rate
    and 256 * (full_rate - averages.dislike_rate) <= (@approval_rate[category] + 1) * full_rate
}

pub fn BestAverages.include(edit self, category: Size, averages: Averages) {
  claim @cover(min(category, any_category), averages) and @cover(any_category, averages)
  claim every at in 0..width {
    every other: Averages {
      if (old self).cover(at, other) { @cover(at, other) }
    }
  }

  @raise(min(category, any_category), averages)
  @raise(any_category, averages)
}

fn BestAverages.raise(edit self, category: Size, averages: Averages) {
  require category < width

  claim @cover(category, averages)
  claim every at in 0..width {
    every other: Averages {
      if (old self).cover(at, other) { @cover(at, other) }
    }
  }

  approval_rate = full_rate - averages.dislike_rate
  @play_rate[category] = max(@play_rate[category], average_byte(averages.play_rate))
  @completion_rate[category] =
    max(@completion_rate[category], average_byte(averages.completion_rate))
  @approval_rate[category] = max(@approval_rate[category], average_byte(approval_rate))
}

fn average_byte(rate: u16) -> u8 { u8(min(Int(rate) * 256 / full_rate, 255)) }

// One video's sketch, with its bytes in the order of the rows of Sketches.
pub type Sketch = u64

pub spec fn bytes_of(sketch: Sketch) -> Bytes {
  opaque

  Bytes {
    play_rate: u8.wrap(sketch),
    completion_rate: u8.wrap(sketch >> 8),
    approval_rate: u8.wrap(sketch >> 16),
    age_class: u8.wrap(sketch >> 24),
    exposure_class: u8.wrap(sketch >> 32),
    plays_class: u8.wrap(sketch >> 40),
    category: u8.wrap(sketch >> 48),
  }
}

// It's the sketch of this video, whose category has this number.
pub spec fn is_sketch_of(sketch: Sketch, video: Video, category: Int) -> Bool {
  bytes_of(sketch).describe(video) and bytes_of(sketch).category == min(category, any_category)
}

// Videos that share a sort key have similar sketches.
pub const key_count = 1 << 11

pub type SortKey = u16 where it < key_count

// Sketches the videos in the rows, whose categories have these numbers.
pub simd fn sketch_rows(
  edit sketches: [Sketch],
  edit keys: [SortKey],
  counts: Rows,
  categories: Row,
) {
  require sketches.size == lanes, keys.size == lanes

  claim every lane, sketch in sketches {
    is_sketch_of(sketch, counts.video(lane), categories[lane])
  }

  (play, completion, dislike) =
    (counts.play_evidence(), counts.completion_evidence(), counts.dislike_evidence())
  (has_age, age_hours, exposure) = (counts.has_age(), counts.age_hours(), counts.exposure())
  var low: Row = [0; lanes], high: Row = [0; lanes]
  for lane in 0..lanes {
    invariant every done in 0..lane {
      is_sketch_of(join(low[done], high[done]), counts.video(done), categories[done])
    }

    play_rate = rate_byte(play.hits[lane], play.trials[lane])
    completion_rate = rate_byte(completion.hits[lane], completion.trials[lane])
    approval_rate = rate_byte(dislike.trials[lane] - dislike.hits[lane], dislike.trials[lane])
    age = if has_age[lane] != 0 { class_of(age_hours[lane]) } else { no_age }
    plays = class_of(max(completion.trials[lane], dislike.trials[lane]))
    seen = class_of(exposure[lane])
    category = min(categories[lane], any_category)

    low[lane] = play_rate | completion_rate << 8 | approval_rate << 16 | age << 24
    high[lane] = seen | plays << 8 | category << 16
    keys[lane] = u16(sort_key(age, plays, completion_rate, play_rate))

    proof {
      bytes_read_back(play_rate, completion_rate, approval_rate, age, seen, plays, category)
      classes_rise(play.trials[lane], exposure[lane])
      classes_rise(completion.trials[lane], dislike.trials[lane])
      classes_rise(dislike.trials[lane], completion.trials[lane])
      prove age == if has_age[lane] != 0 { class_for(age_hours[lane]) } else { no_age }
    }
  }

  for lane in 0..lanes { sketches[lane] = join(low[lane], high[lane]) }
}

inline fn join(low: u32, high: u32) -> Sketch { u64(low) | u64(high) << 32 }

inline fn rate_byte(hits: u32, trials: u32) -> u32 {
  claim result < 256
  claim if hits <= trials { is_at_most(hits, trials, u8(result)) }

  u32((256.0 * F32(hits) / F32(max(trials, 1))).to_int_clamped(0, 255))
}

// Any key would give the same shelves. This one's bands are finest where most of the points are.
inline fn sort_key(age: u32, plays: u32, completion_rate: u32, play_rate: u32) -> u32 {
  age_band = if age == no_age { 7 } else { (age / 4).clamp(5, 11) - 5 }
  plays_band = min(plays / 8, 3)
  play_band = min(play_rate / 24, 7)
  age_band << 8 | plays_band << 6 | (completion_rate / 32) << 3 | play_band
}

pub simd fn Sketches.of(sketches: [Sketch; width]) -> Sketches {
  claim every lane in 0..width { result.lane(lane) == bytes_of(sketches[lane]) }

  Sketches {
    play_rate: byte_of_each(sketches, 0),
    completion_rate: byte_of_each(sketches, 1),
    approval_rate: byte_of_each(sketches, 2),
    age_class: byte_of_each(sketches, 3),
    exposure_class: byte_of_each(sketches, 4),
    plays_class: byte_of_each(sketches, 5),
    category: byte_of_each(sketches, 6),
  }
}

inline fn byte_of_each(sketches: [Sketch; width], byte: Int) -> ByteRow {
  require 0 <= byte < 8

  claim every lane in 0..width { result[lane] == u8.wrap(sketches[lane] >> (8 * byte)) }

  var row: ByteRow = [0; width]
  for lane in 0..width { row[lane] = u8.wrap(sketches[lane] >> (8 * byte)) }
  row
}

// These bytes limit each video that a lane of the block does.
pub spec fn Bytes.summarize(self, block: Sketches) -> Bool {
  opaque

  @category == any_category
    and if every lane in 0..width { block.lane(lane).have_valid_classes() } {
      every lane in 0..width {
        every video: Video {
          if block.lane(lane).limit(video) { @limit(video) }
        }
      }
    }
}

pub spec fn Bytes.have_valid_classes(self) -> Bool {
  @age_class <= no_age and @exposure_class <= last_class and @plays_class <= last_class
}

// Makes this lane a sketch whose ceiling is at least as high as any in the block. More exposure
// lowers the bonus, so a summary has to be given the whole bonus (see `Ceilings.for_summaries`).
pub simd fn Sketches.summarize(edit self, lane: Int, block: Sketches) {
  require 0 <= lane < width

  claim @lane(lane).summarize(block)
  claim every other in 0..width { other == lane or @lane(other) == (old self).lane(other) }

  @play_rate[lane] = highest(block.play_rate)
  @completion_rate[lane] = highest(block.completion_rate)
  @approval_rate[lane] = highest(block.approval_rate)
  @exposure_class[lane] = highest(block.exposure_class)
  @plays_class[lane] = highest(block.plays_class)
  @category[lane] = any_category

  // A video with no age could be younger than any other, since the averages aren't known yet.
  (youngest, oldest) = (lowest(block.age_class), highest(block.age_class))
  @age_class[lane] = if oldest == no_age and youngest != no_age { 0 } else { youngest }
}

inline fn highest(row: ByteRow) -> u8 {
  claim row.has(result) and every byte in row { byte <= result }

  var most: u8 = 0
  for lane in 0..width { most = max(most, row[lane]) }
  most
}

inline fn lowest(row: ByteRow) -> u8 {
  claim row.has(result) and every byte in row { byte >= result }

  var least: u8 = 255
  for lane in 0..width { least = min(least, row[lane]) }
  least
}
