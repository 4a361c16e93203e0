// Scores 16 videos at a time, with exactly the totals that score.stet gives.

import masks
import ./averages { Averages, rate_bits }
import ./picking { Rules }
import ./score { Weights }
import ./video { Video }

pub const lanes = 16

// The bits of `Block.known`.
const has_plays: u8 = 1
const has_finishes: u8 = 2
const has_dislikes: u8 = 4
const has_age: u8 = 8

// Each video has one lane of every row. A missing count is stored as 0, and a missing age as its
// category's average. Each lane has its own copy of the averages, so that nothing is looked up.
pub type Block {
  age_hours: [u32; lanes] = [0; lanes],
  showings: [u32; lanes] = [0; lanes],
  plays: [u32; lanes] = [0; lanes],
  finishes: [u32; lanes] = [0; lanes],
  dislikes: [u32; lanes] = [0; lanes],
  average_play_rate: [u16; lanes] = [0; lanes],
  average_completion_rate: [u16; lanes] = [0; lanes],
  average_dislike_rate: [u16; lanes] = [0; lanes],
  known: [u8; lanes] = [0; lanes],
}

// If there are fewer videos than lanes, the scores of the spare lanes mean nothing.
pub fn Block.of(videos: [Video], averages_for: fn(Video) -> Averages) -> Block {
  require videos.size <= lanes

  var block = Block {}
  for lane, video in videos {
    averages = averages_for(video)
    block.age_hours[lane] = video.age_hours else averages.age_hours
    block.showings[lane] = video.showings else 0
    block.plays[lane] = video.plays else 0
    block.finishes[lane] = video.finishes else 0
    block.dislikes[lane] = video.dislikes else 0
    block.average_play_rate[lane] = averages.play_rate
    block.average_completion_rate[lane] = averages.completion_rate
    block.average_dislike_rate[lane] = averages.dislike_rate
    block.known[lane] = bit_if_known(video.plays, has_plays)
      | bit_if_known(video.finishes, has_finishes)
      | bit_if_known(video.dislikes, has_dislikes)
      | bit_if_known(video.age_hours, has_age)
  }

  block
}

fn bit_if_known(count: u32?, bit: u8) -> u8 {
  if count is none { 0 } else { bit }
}

// Call this from a `simd fn`. Vectors have no integer division, so it works in F64s. Every dividend
// and divisor is a whole number below 2^49, which an F64 holds exactly.
pub inline fn Block.scores(self, weights: Weights) -> [i32; lanes] {
  prior = F64(weights.prior_trials)
  half_fade = F64(weights.half_fade_hours)
  bonus_dividend = F64(weights.uncertainty) * F64(weights.uncertainty) * prior

  play = @rate_rows(has_plays, @plays, @showings, @average_play_rate, weights.play)
  completion =
    @rate_rows(has_finishes, @finishes, @plays, @average_completion_rate, weights.completion)
  dislike = @rate_rows(has_dislikes, @dislikes, @plays, @average_dislike_rate, weights.dislike)

  var scores = [i32(0); lanes]
  for lane in 0..lanes {
    age = F64(@age_hours[lane])
    (per_play_trial, per_completion_trial, per_dislike_trial, per_hour) = reciprocals(
      F64(play.trials[lane]) + prior,
      F64(completion.trials[lane]) + prior,
      F64(dislike.trials[lane]) + prior,
      age + half_fade,
    )

    points = quotient(play.pooled_points(lane, prior), per_play_trial)
      + quotient(completion.pooled_points(lane, prior), per_completion_trial)
    age_penalty = quotient(points * age, per_hour)
    dislike_penalty = quotient(dislike.pooled_points(lane, prior), per_dislike_trial)

    // A ratio that falls short of a square does so by at least 1 part in 2^49, so neither the
    // division nor the root can round up to the next whole number.
    bonus = (bonus_dividend / (F64(@exposure(lane)) + prior)).sqrt().floor()

    scores[lane] = whole_to_i32(points + bonus - age_penalty - dislike_penalty)
  }

  scores
}

// One rate's evidence in every lane, and the points that the average rate would get.
type RateRows {
  weight: u16,
  hits: [u32; lanes] = [0; lanes],
  trials: [u32; lanes] = [0; lanes],
  average_points: [i32; lanes] = [0; lanes],
}

inline fn Block.rate_rows(
  self,
  has_hits: u8,
  hits: [u32; lanes],
  trials: [u32; lanes],
  averages: [u16; lanes],
  weight: u16,
) -> RateRows {
  var rows = RateRows { weight }
  for lane in 0..lanes {
    rows.trials[lane] = if (u32(@known[lane]) & has_hits) != 0 { trials[lane] } else { 0 }
    rows.hits[lane] = min(hits[lane], rows.trials[lane])
    rows.average_points[lane] = i32((u32(weight) * u32(averages[lane])) >> rate_bits)
  }

  rows
}

// The points for a video's hits, plus those for `prior` trials at the average rate.
inline fn RateRows.pooled_points(self, lane: Int, prior: F64) -> F64 {
  require 0 <= lane < lanes

  F64(@weight).mul_add(F64(@hits[lane]), prior * F64(@average_points[lane]))
}

// Has a bit for each lane whose video is a newcomer.
pub inline fn Block.newcomer_lanes(self, rules: Rules) -> u16 {
  masks.bitmask_x16(lane => {
    ((u32(@known[lane]) & has_age) != 0)
      & (@age_hours[lane] <= rules.newcomer_max_age_hours)
      & (@exposure(lane) <= rules.newcomer_max_showings)
  })
}

inline fn Block.exposure(self, lane: Int) -> u32 {
  require 0 <= lane < lanes

  max(@showings[lane], max(@plays[lane], @finishes[lane]))
}

// Division is the slowest step, so four reciprocals share one. The roundings of the other pair's
// product cancel, which leaves five in each result.
inline fn reciprocals(a: F64, b: F64, c: F64, d: F64) -> (F64, F64, F64, F64) {
  ab = a * b
  cd = c * d
  per_abcd = 1.0 / (ab * cd)
  per_ab = per_abcd * cd
  per_cd = per_abcd * ab
  (per_ab * b, per_ab * a, per_cd * d, per_cd * c)
}

// Gives exactly what integer division would, for a whole dividend below 2^49.
//
// Adding a half doesn't change the quotient, and puts the dividend at least a half from any
// multiple of the divisor. Six roundings of 1 part in 2^53 (the reciprocal's five, and one here)
// move it by at most 6/16, so it can't cross one. Wider counts or weights would break this.
inline fn quotient(dividend: F64, reciprocal: F64) -> F64 {
  ((dividend + 0.5) * reciprocal).floor()
}

// Adding 1.5 * 2^52 leaves a small whole number in the low bits, in two's complement.
inline fn whole_to_i32(whole: F64) -> i32 { i32.wrap((whole + F64(3 << 51)).bits()) }
