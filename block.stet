// Scores 16 videos at a time, with exactly the totals that score.stet gives.

import masks
import ./averages { Averages, rate_bits }
import ./picking { Rules }
import ./score { Weights }
import ./video { Video }

pub const lanes = 16

// The bits of `Block.known`.
const has_plays: u8 = 1
const has_finishes: u8 = 2
const has_dislikes: u8 = 4
const has_age: u8 = 8

// Each video has one lane of every row. A missing count is stored as 0, and a missing age as its
// category's average. Each lane has its own copy of the averages, so that nothing is looked up.
pub type Block {
  age_hours: [u32; lanes] = [0; lanes],
  showings: [u32; lanes] = [0; lanes],
  plays: [u32; lanes] = [0; lanes],
  finishes: [u32; lanes] = [0; lanes],
  dislikes: [u32; lanes] = [0; lanes],
  average_play_rate: [u16; lanes] = [0; lanes],
  average_completion_rate: [u16; lanes] = [0; lanes],
  average_dislike_rate: [u16; lanes] = [0; lanes],
  known: [u8; lanes] = [0; lanes],
}

// If there are fewer videos than lanes, the scores of the spare lanes mean nothing.
pub fn Block.of(videos: [Video], averages_for: fn(Video) -> Averages) -> Block {
  require videos.size <= lanes

  var block = Block {}
  for lane, video in videos {
    averages = averages_for(video)
    block.age_hours[lane] = video.age_hours else averages.age_hours
    block.showings[lane] = video.showings else 0
    block.plays[lane] = video.plays else 0
    block.finishes[lane] = video.finishes else 0
    block.dislikes[lane] = video.dislikes else 0
    block.average_play_rate[lane] = averages.play_rate
    block.average_completion_rate[lane] = averages.completion_rate
    block.average_dislike_rate[lane] = averages.dislike_rate
    block.known[lane] = bit_if_known(video.plays, has_plays)
      | bit_if_known(video.finishes, has_finishes)
      | bit_if_known(video.dislikes, has_dislikes)
      | bit_if_known(video.age_hours, has_age)
  }

  block
}

fn bit_if_known(count: u32?, bit: u8) -> u8 {
  if count is none { 0 } else { bit }
}

// Call this from a `simd fn`. Vectors have no integer division, so it works in F64s. Every dividend
// and divisor is a whole number below 2^49, which an F64 holds exactly.
pub inline fn Block.scores(self, weights: Weights) -> [i32; lanes] {
  prior = F64(weights.prior_trials)
  half_fade = F64(weights.half_fade_hours)
  bonus_dividend = F64(weights.uncertainty) * F64(weights.uncertainty) * prior

  var scores = [i32(0); lanes]
  for lane in 0..lanes {
    known = u32(@known[lane])
    play_trials = if (known & has_plays) != 0 { @showings[lane] } else { 0 }
    completion_trials = if (known & has_finishes) != 0 { @plays[lane] } else { 0 }
    dislike_trials = if (known & has_dislikes) != 0 { @plays[lane] } else { 0 }
    age = F64(@age_hours[lane])

    (per_play_trial, per_completion_trial, per_dislike_trial, per_hour) = reciprocals(
      F64(play_trials) + prior,
      F64(completion_trials) + prior,
      F64(dislike_trials) + prior,
      age + half_fade,
    )

    play_sum =
      pooled_points(min(@plays[lane], play_trials), @average_play_rate[lane], weights.play, prior)
    completion_sum = pooled_points(
      min(@finishes[lane], completion_trials),
      @average_completion_rate[lane],
      weights.completion,
      prior,
    )
    dislike_sum = pooled_points(
      min(@dislikes[lane], dislike_trials),
      @average_dislike_rate[lane],
      weights.dislike,
      prior,
    )

    points = quotient(play_sum, per_play_trial) + quotient(completion_sum, per_completion_trial)
    penalties = quotient(points * age, per_hour) + quotient(dislike_sum, per_dislike_trial)

    // A ratio that falls short of a square does so by at least 1 part in 2^49, so neither the
    // division nor the root can round up to the next whole number.
    bonus = (bonus_dividend / (F64(@exposure(lane)) + prior)).sqrt().floor()

    scores[lane] = whole_to_i32(points + bonus - penalties)
  }

  scores
}

// Has a bit for each lane whose video is a newcomer.
pub inline fn Block.newcomer_lanes(self, rules: Rules) -> u16 {
  masks.bitmask_x16(lane => {
    ((u32(@known[lane]) & has_age) != 0)
      & (@age_hours[lane] <= rules.newcomer_max_age_hours)
      & (@exposure(lane) <= rules.newcomer_max_showings)
  })
}

inline fn Block.exposure(self, lane: Int) -> u32 {
  require 0 <= lane < lanes

  max(@showings[lane], max(@plays[lane], @finishes[lane]))
}

// The points for a video's hits, plus those for `prior` trials at the average rate.
inline fn pooled_points(hits: u32, average: u16, weight: u16, prior: F64) -> F64 {
  average_points = i32((u32(weight) * u32(average)) >> rate_bits)
  F64(weight).mul_add(F64(hits), prior * F64(average_points))
}

// Division is the slowest step, so four reciprocals share one. The roundings of the other pair's
// product cancel, which leaves five in each result.
inline fn reciprocals(a: F64, b: F64, c: F64, d: F64) -> (F64, F64, F64, F64) {
  ab = a * b
  cd = c * d
  per_abcd = 1.0 / (ab * cd)
  per_ab = per_abcd * cd
  per_cd = per_abcd * ab
  (per_ab * b, per_ab * a, per_cd * d, per_cd * c)
}

// Gives exactly what integer division would, for a whole dividend below 2^49.
//
// Adding a half doesn't change the quotient, and puts the dividend at least a half from any
// multiple of the divisor. Six roundings of 1 part in 2^53 (the reciprocal's five, and one here)
// move it by at most 6/16, so it can't cross one. Wider counts or weights would break this.
inline fn quotient(dividend: F64, reciprocal: F64) -> F64 {
  ((dividend + 0.5) * reciprocal).floor()
}

// Adding 1.5 * 2^52 leaves a small whole number in the low bits, in two's complement.
inline fn whole_to_i32(whole: F64) -> i32 { i32.wrap((whole + F64(3 << 51)).bits()) }
