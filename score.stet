// The score of one video, in whole numbers. Every division rounds down.

import ./averages { Averages, Rate, full_rate }
import ./video {
  Evidence, Video, completion_evidence, dislike_evidence, exposure, fallback_dislike_evidence,
  play_evidence,
}

pub data Weights {
  // The points for a video that is played at every showing.
  play: u16 = 10_000,
  // The points for a video that is finished at every play.
  completion: u16 = 20_000,
  // The points lost by a video that is disliked at every play.
  dislike: u16 = 60_000,
  // The bonus for a video that has never been shown.
  uncertainty: u16 = 1_000,
  // How many trials a video needs before its own rate counts as much as its category's.
  prior_trials: u16 where it > 0 = 50,
  // The age at which a video has lost half of its play and completion points.
  half_fade_hours: u32 where it > 0 = 720,
}

pub data Breakdown {
  play_points: Int,
  completion_points: Int,
  uncertainty_bonus: Int,
  age_penalty: Int,
  dislike_penalty: Int,
}
  where is_part(play_points)
    and is_part(completion_points)
    and is_part(uncertainty_bonus)
    and is_part(age_penalty)
    and is_part(dislike_penalty)

// No part of a score is more than two weights.
fn is_part(points: Int) -> Bool { 0 <= points <= 2 * 65_535 }

// The score. It's negative if the dislikes outweigh the rest.
pub fn Breakdown.total(self) -> Int {
  @play_points + @completion_points + @uncertainty_bonus - @age_penalty - @dislike_penalty
}

internal fn Breakdown.of(video: Video, averages: Averages, weights: Weights) -> Breakdown {
  prior = weights.prior_trials
  play_points = rate_points(play_evidence(video), averages.play_rate, weights.play, prior)
  completion_points =
    rate_points(completion_evidence(video), averages.completion_rate, weights.completion, prior)
  age_hours = video.age_hours else averages.age_hours

  Breakdown {
    play_points,
    completion_points,
    uncertainty_bonus: uncertainty_bonus(exposure(video), weights.uncertainty, prior),
    // The dislike penalty doesn't fade, or a disliked video would gain by growing old.
    age_penalty: age_penalty(play_points + completion_points, age_hours, weights.half_fade_hours),
    dislike_penalty: dislike_penalty(video, averages.dislike_rate, weights.dislike, prior),
  }
}

pub spec fn score_with(video: Video, averages: Averages, weights: Weights) -> Int {
  opaque

  claim -Int(weights.dislike) <= result <= 3 * 65_535

  Breakdown.of(video, averages, weights).total()
}

// Pulls a rate toward the average, as if the video had `prior_trials` more trials at that average.
pub fn rate_points(evidence: Evidence, average: Rate, weight: u16, prior_trials: u16) -> Int {
  require prior_trials > 0

  claim 0 <= result <= weight

  average_points = Int(weight) * average / full_rate
  (Int(weight) * evidence.hits + average_points * prior_trials)
    / (Int(evidence.trials) + prior_trials)
}

// Showings outnumber plays, so the fallback's rate is usually too low. It may only raise a penalty.
fn dislike_penalty(video: Video, average: Rate, weight: u16, prior_trials: u16) -> Int {
  require prior_trials > 0

  claim 0 <= result <= weight

  by_plays = rate_points(dislike_evidence(video), average, weight, prior_trials)
  if (video.plays else 0) > 0 { return by_plays }
  max(by_plays, rate_points(fallback_dislike_evidence(video), average, weight, prior_trials))
}

fn age_penalty(points: Int, age_hours: u32, half_fade_hours: u32) -> Int {
  require is_part(points), half_fade_hours > 0

  claim 0 <= result <= points

  points * age_hours / (Int(age_hours) + half_fade_hours)
}

// Shrinks with the square root of the evidence, as the error of a measured rate does.
fn uncertainty_bonus(times_seen: u32, weight: u16, prior_trials: u16) -> Int {
  require prior_trials > 0

  claim 0 <= result <= weight

  (Int(weight) * weight * prior_trials / (Int(times_seen) + prior_trials)).isqrt()
}
