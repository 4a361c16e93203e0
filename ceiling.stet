// Works out from their sketches how high 64 videos could score, under one set of weights.
//
// A ceiling is a u16, so that a vector holds many. It counts in units of up to five points,
// starting from the lowest possible score. A ceiling of 0 means that the video isn't wanted at all.

import ./picking { Rules }
import ./score { Weights }
import ./sketch { BestAverages, ByteRow, Sketches, class_start, last_class, no_age, width }

pub type CeilingRow = [u16; width]

// Each of a ceiling's five calls of `share` can lose 2 units. A real score gains up to 3 points by
// rounding its penalties down, and all the roundings of floats come to less than 1.
const slack = 14

pub type Ceilings {
  points_per_unit: Int,
  lowest_score: Int,
  // The weights, in units.
  play: u16,
  completion: u16,
  approval: u16,
  uncertainty: u16,
  // These have a share for each class, where n stands for (n + 1) / 256. Trust is how much a
  // video's own rate counts against its category's.
  trust: ByteRow,
  bonus: ByteRow,
  freshness: ByteRow,
  max_age_class: u8 = no_age,
  max_exposure_class: u8 = last_class,
} where Int(play) + completion + approval + uncertainty + slack <= u16.max_value()

const class_starts = List.filled_by(last_class + 1, class => F32(class_start(class)))

pub fn Ceilings.new(weights: Weights, lowest_average_age: u32) -> Ceilings {
  (prior, half_fade) = (F32(weights.prior_trials), F32(weights.half_fade_hours))
  var trust: ByteRow = [255; width], bonus: ByteRow = [255; width], freshness: ByteRow = [0; width]
  for class, start in class_starts {
    if class > 0 {
      trust[class - 1] = to_byte((start - 1.0) / (start - 1.0 + prior))
    }

    bonus[class] = to_byte((prior / (start + prior)).sqrt())
    freshness[class] = to_byte(half_fade / (start + half_fade))
  }

  freshness[no_age] = to_byte(half_fade / (F32(lowest_average_age) + half_fade))

  range = Int(weights.play) + weights.completion + weights.dislike + weights.uncertainty
  points_per_unit = range / 65_000 + 1
  Ceilings {
    points_per_unit,
    lowest_score: -Int(weights.dislike),
    play: u16(Int(weights.play).ceil_div(points_per_unit)),
    completion: u16(Int(weights.completion).ceil_div(points_per_unit)),
    approval: u16(Int(weights.dislike).ceil_div(points_per_unit)),
    uncertainty: u16(Int(weights.uncertainty).ceil_div(points_per_unit)),
    trust,
    bonus,
    freshness,
  }
}

fn to_byte(fraction: F32) -> u8 { u8((fraction * 256.0).to_int_clamped(0, 255)) }

// Gives 0 to the videos that can't be newcomers.
pub fn Ceilings.for_newcomers(self, rules: Rules) -> Ceilings {
  Ceilings {
    ..self,
    max_age_class: u8(sketch.class_of(rules.newcomer_max_age_hours)),
    max_exposure_class: u8(sketch.class_of(rules.newcomer_max_showings)),
  }
}

// A summary has its block's highest exposure, and says nothing about the lowest.
pub fn Ceilings.for_summaries(self) -> Ceilings {
  Ceilings { ..self, bonus: [255; width], max_exposure_class: last_class }
}

// No video with this ceiling scores higher than this.
pub fn Ceilings.to_score(self, ceiling: Int) -> Int { @lowest_score + ceiling * @points_per_unit }

pub simd fn Ceilings.of(self, sketches: Sketches, best: BestAverages) -> CeilingRow {
  showings_trust = look_up(@trust, sketches.exposure_class)
  plays_trust = look_up(@trust, sketches.plays_class)
  bonus = look_up(@bonus, sketches.exposure_class)
  freshness = look_up(@freshness, sketches.age_class)
  average_play = look_up(best.play_rate, sketches.category)
  average_completion = look_up(best.completion_rate, sketches.category)
  average_approval = look_up(best.approval_rate, sketches.category)

  var ceilings: CeilingRow = [0; width]
  for lane in 0..width {
    play = pooled(sketches.play_rate[lane], average_play[lane], showings_trust[lane])
    completion = pooled(sketches.completion_rate[lane], average_completion[lane], plays_trust[lane])
    approval = pooled(sketches.approval_rate[lane], average_approval[lane], plays_trust[lane])
    points = share(@play, play) + share(@completion, completion)
    ceiling = share(points, widen(freshness[lane]))
      + share(@approval, approval)
      + share(@uncertainty, widen(bonus[lane]))
      + slack

    is_wanted = (sketches.age_class[lane] <= @max_age_class)
      & (sketches.exposure_class[lane] <= @max_exposure_class)
    ceilings[lane] = if is_wanted { ceiling } else { 0 }
  }

  ceilings
}

inline fn look_up(entries: ByteRow, indexes: ByteRow) -> ByteRow {
  var row: ByteRow = [0; width]
  for lane in 0..width { row[lane] = entries[indexes[lane] % width] }
  row
}

// Pulls a rate toward the average. One that's below the average can't end up above it.
inline fn pooled(rate: u8, average: u8, trust: u8) -> u16 {
  widen(average) + u16(rate.saturating_sub(average)) * (u16(trust) + 1)
}

// In a wide fraction, n stands for (n + 1) / 65,536.
inline fn widen(fraction: u8) -> u16 { u16(fraction) << 8 | 255 }

inline fn share(units: u16, fraction: u16) -> u16 { u16((u32(units) * u32(fraction)) >> 16) }
