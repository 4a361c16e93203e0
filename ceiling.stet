// Works out from their sketches how high 64 videos could score, under one set of weights.
//
// A ceiling is a u16, so that a vector holds many. It counts in units of up to five points,
// starting from the lowest possible score. A ceiling of 0 means that the video isn't wanted at all.

part proofs/slack

import ./averages { Averages, Rate, full_rate }
import ./rules { Rules, is_newcomer }
import ./score { Breakdown, Weights, score_with }
import ./sketch {
  BestAverages, ByteRow, Bytes, Sketches, byte_parts, class_for, class_start, is_at_most,
  last_class, no_age, parts, width,
}
import ./video { Evidence, Video }

pub type CeilingRow = [u16; width]

// Each of a ceiling's five calls of `share` can lose 2 units. A real score gains up to 3 points by
// rounding its penalties down, and all the roundings of floats come to less than 1. That's
// proved in proofs/slack.stet.
const slack = 14

pub type Ceilings {
  points_per_unit: Int where 1 <= it <= 5,
  lowest_score: Int where -65_535 <= it <= 0,
  // The weights, in units.
  play: u16,
  completion: u16,
  approval: u16,
  uncertainty: u16,
  // These have a share for each class, where n stands for (n + 1) / 256. Trust is how much a
  // video's own rate counts against its category's.
  trust: ByteRow,
  bonus: ByteRow,
  freshness: ByteRow,
  max_age_class: u8 = no_age,
  max_exposure_class: u8 = last_class,
  pub readonly weights: ProofOnly<Weights>,
  pub readonly lowest_average_age: ProofOnly<u32>,
} where Int(play) + completion + approval + uncertainty + slack <= u16.max_value()
  claim @are_high_enough()

spec fn Ceilings.are_high_enough(self) -> Bool {
  weights: Weights = @weights
  @lowest_score == -Int(weights.dislike)
    and weights.play <= @play * @points_per_unit
    and weights.completion <= @completion * @points_per_unit
    and weights.dislike <= @approval * @points_per_unit
    and weights.uncertainty <= @uncertainty * @points_per_unit
    and @trust[last_class] == 255
    and limits_freshness(@freshness[no_age], @lowest_average_age, weights.half_fade_hours)
    and every class in 0..last_class + 1 {
      (class == 0 or limits_trust(@trust[class - 1], class_start(class) - 1, weights.prior_trials))
        and limits_bonus(@bonus[class], class_start(class), weights.prior_trials)
        and limits_freshness(@freshness[class], class_start(class), weights.half_fade_hours)
    }
}

spec fn limits_trust(share: u8, trials: Int, prior: Int) -> Bool {
  opaque

  is_at_most(trials, trials + prior, share)
}

spec fn limits_bonus(share: u8, exposure: Int, prior: Int) -> Bool {
  opaque

  claim if share == 255 and exposure >= 0 and prior > 0 { result }

  prior * parts * parts <= byte_parts(share) * byte_parts(share) * (exposure + prior)
}

spec fn limits_freshness(share: u8, age: Int, half_fade: Int) -> Bool {
  opaque

  is_at_most(half_fade, age + half_fade, share)
}

// The video is within the limits that `for_newcomers` sets.
pub spec fn Ceilings.want(self, each: Video) -> Bool {
  class_for(video.exposure(each)) <= @max_exposure_class
    and (@max_age_class == no_age
      or (each.age_hours is some(hours) and class_for(hours) <= @max_age_class))
}

// A video with this score may have this ceiling.
pub spec fn Ceilings.allow(self, ceiling: Int, score: Int) -> Bool {
  ceiling > 0 and score <= @score_at(ceiling)
}

pub spec fn Ceilings.score_at(self, ceiling: Int) -> Int {
  @lowest_score + ceiling * @points_per_unit
}

const class_starts = List.filled_by(last_class + 1, class => u32(class_start(class)))

pub fn Ceilings.new(weights: Weights, lowest_average_age: u32) -> Ceilings {
  claim result.weights == weights and result.lowest_average_age == lowest_average_age
  claim every video: Video { result.want(video) }

  (prior, half_fade) = (weights.prior_trials, weights.half_fade_hours)
  var trust: ByteRow = [255; width], bonus: ByteRow = [255; width], freshness: ByteRow = [0; width]
  for class, start in class_starts {
    invariant trust[last_class] == 255
    invariant every done in 0..class {
      (done == 0 or limits_trust(trust[done - 1], class_start(done) - 1, prior))
        and limits_bonus(bonus[done], class_start(done), prior)
        and limits_freshness(freshness[done], class_start(done), half_fade)
    }

    proof table_has_the_start(class)
    if class > 0 { trust[class - 1] = trust_byte(start - 1, prior) }
    bonus[class] = bonus_byte(start, prior)
    freshness[class] = freshness_byte(start, half_fade)
  }

  freshness[no_age] = freshness_byte(lowest_average_age, half_fade)

  range = Int(weights.play) + weights.completion + weights.dislike + weights.uncertainty
  points_per_unit = range / 65_000 + 1
  Ceilings {
    points_per_unit,
    lowest_score: -Int(weights.dislike),
    play: u16(Int(weights.play).ceil_div(points_per_unit)),
    completion: u16(Int(weights.completion).ceil_div(points_per_unit)),
    approval: u16(Int(weights.dislike).ceil_div(points_per_unit)),
    uncertainty: u16(Int(weights.uncertainty).ceil_div(points_per_unit)),
    trust,
    bonus,
    freshness,
    weights: proof_only(weights),
    lowest_average_age: proof_only(lowest_average_age),
  }
}

fn trust_byte(trials: u32, prior: u16) -> u8 {
  require prior > 0

  claim limits_trust(result, trials, prior)

  to_byte(F32(trials) / (F32(trials) + F32(prior)))
}

fn bonus_byte(exposure: u32, prior: u16) -> u8 {
  require prior > 0

  claim limits_bonus(result, exposure, prior)

  root = (F32(prior) / (F32(exposure) + F32(prior))).sqrt()
  proof root_is_limited(root, prior, exposure + prior, byte_parts(to_byte(root)))
  to_byte(root)
}

fn freshness_byte(age: u32, half_fade: u32) -> u8 {
  require half_fade > 0

  claim limits_freshness(result, age, half_fade)

  to_byte(F32(half_fade) / (F32(age) + F32(half_fade)))
}

fn to_byte(fraction: F32) -> u8 { u8((fraction * 256.0).to_int_clamped(0, 255)) }

// Gives 0 to the videos that can't be newcomers.
pub fn Ceilings.for_newcomers(self, rules: Rules) -> Ceilings {
  claim every video: Video {
    if is_newcomer(video, rules) { result.want(video) }
  } by {
    newcomers_are_within_the_classes(video, rules)
  }

  Ceilings {
    ..self,
    max_age_class: u8(sketch.class_of(rules.newcomer_max_age_hours)),
    max_exposure_class: u8(sketch.class_of(rules.newcomer_max_showings)),
  }
}

// A summary has its block's highest exposure, and says nothing about the lowest.
pub fn Ceilings.for_summaries(self) -> Ceilings {
  Ceilings { ..self, bonus: [255; width], max_exposure_class: last_class }
}

// No video with this ceiling scores higher than this.
pub fn Ceilings.to_score(self, ceiling: u16) -> Int {
  claim result == @score_at(ceiling)

  @lowest_score + Int(ceiling) * @points_per_unit
}

// What `of` gives a lane with these bytes.
pub spec fn Ceilings.of_lane(self, bytes: Bytes, best: BestAverages) -> Int {
  opaque

  if bytes.age_class > @max_age_class or bytes.exposure_class > @max_exposure_class { return 0 }

  category = bytes.category % width
  (exposure, plays) = (bytes.exposure_class % width, bytes.plays_class % width)
  play = pooled(bytes.play_rate, best.play_rate[category], @trust[exposure])
  completion = pooled(bytes.completion_rate, best.completion_rate[category], @trust[plays])
  approval = pooled(bytes.approval_rate, best.approval_rate[category], @trust[plays])
  @combine(play, completion, approval, @freshness[bytes.age_class % width], @bonus[exposure])
}

pub simd fn Ceilings.of(self, sketches: Sketches, best: BestAverages) -> CeilingRow {
  claim every lane in 0..width { result[lane] == @of_lane(sketches.lane(lane), best) }

  showings_trust = look_up(@trust, sketches.exposure_class)
  plays_trust = look_up(@trust, sketches.plays_class)
  bonus = look_up(@bonus, sketches.exposure_class)
  freshness = look_up(@freshness, sketches.age_class)
  average_play = look_up(best.play_rate, sketches.category)
  average_completion = look_up(best.completion_rate, sketches.category)
  average_approval = look_up(best.approval_rate, sketches.category)

  var ceilings: CeilingRow = [0; width]
  for lane in 0..width {
    play = pooled(sketches.play_rate[lane], average_play[lane], showings_trust[lane])
    completion = pooled(sketches.completion_rate[lane], average_completion[lane], plays_trust[lane])
    approval = pooled(sketches.approval_rate[lane], average_approval[lane], plays_trust[lane])
    ceiling = @combine(play, completion, approval, freshness[lane], bonus[lane])
    is_wanted = (sketches.age_class[lane] <= @max_age_class)
      & (sketches.exposure_class[lane] <= @max_exposure_class)
    ceilings[lane] = if is_wanted { ceiling } else { 0 }
  }

  ceilings
}

inline fn Ceilings.combine(
  self,
  play: u16,
  completion: u16,
  approval: u16,
  freshness: u8,
  bonus: u8,
) -> u16 {
  points = share(@play, play) + share(@completion, completion)
  share(points, widen(freshness))
    + share(@approval, approval)
    + share(@uncertainty, widen(bonus))
    + slack
}

inline fn look_up(entries: ByteRow, indexes: ByteRow) -> ByteRow {
  claim every lane in 0..width { result[lane] == entries[indexes[lane] % width] }

  var row: ByteRow = [0; width]
  for lane in 0..width { row[lane] = entries[indexes[lane] % width] }
  row
}

// Pulls a rate toward the average. One that's below the average can't end up above it.
inline fn pooled(rate: u8, average: u8, trust: u8) -> u16 {
  claim result == 256 * average + 255 + max(rate - average, 0) * (trust + 1)

  widen(average) + u16(rate.saturating_sub(average)) * (u16(trust) + 1)
}

// In a wide fraction, n stands for (n + 1) / 65,536.
inline fn widen(fraction: u8) -> u16 {
  claim result == 256 * fraction + 255

  u16(fraction) << 8 | 255
}

inline fn share(units: u16, fraction: u16) -> u16 {
  claim result == units * fraction / 65_536 and result <= units

  u16((u32(units) * u32(fraction)) >> 16)
}
