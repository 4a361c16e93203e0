// Scores 16 videos at a time, with exactly the totals that score.stet gives.
//
// Vectors have no integer division. So each part of a score is estimated in F32s, which leaves at
// most two whole numbers that it could be, and a remainder in integers then decides between them.

part proofs/rounding

import ./average_table { AverageRows, AverageTable }
import ./averages { Averages, Rate, full_rate, rate_bits }
import ./rows { EvidenceRows, Lane, Row, Rows, lanes, row_of }
import ./score { Breakdown, Weights, score_with }
import ./video { Evidence, Video }

// Each stage runs over a whole batch, so that the processor can overlap their slow instructions.
const batch_rows = 4
const batch_size = batch_rows * lanes

// How far ahead of the work its videos are fetched from memory.
const videos_ahead = 2 * batch_size

type Points = [i32; lanes]

type Batch {
  counts: [Rows; batch_rows] = [Rows.new(); batch_rows],
  averages: [AverageRows; batch_rows] = [AverageRows.new(); batch_rows],
}

spec fn Batch.holds(self, at: Int, video: Video, averages: AverageTable) -> Bool {
  0 <= at < batch_size
    and @counts[at / lanes].video(at % lanes) == rows.numbers_of(video)
    and @averages[at / lanes].holds(at % lanes, averages.entry(video.category))
}

pub spec fn are_scores(
  scores: [i32],
  videos: [Video],
  averages: AverageTable,
  weights: Weights,
) -> Bool {
  scores.size == videos.size and every at, video in videos {
    scores[at] == score_with(video, averages.entry(video.category), weights)
  }
}

pub fn write_scores(edit scores: [i32], videos: [Video], averages: AverageTable, weights: Weights) {
  require scores.size == videos.size
  proved require averages.has_all(videos)

  claim are_scores(scores, videos, averages, weights)

  var batch = Batch {}
  for number in 0..videos.size.ceil_div(batch_size) {
    start = number * batch_size
    rest = videos[start..]
    size = min(batch_size, rest.size)
    batch.load(rest, size, averages)
    batch.write_scores(edit scores[start..start + size], weights, rest, proof_only(averages))
  }
}

// Loads the first `size` videos.
inline fn Batch.load(edit self, rest: [Video], size: Size, averages: AverageTable) {
  require size <= batch_size, size <= rest.size
  proved require averages.has_all(rest)

  claim every at in 0..size { @holds(at, rest[at], averages) }

  for row in 0..size.ceil_div(lanes) {
    invariant every at in 0..min(row * lanes, size) { @holds(at, rest[at], averages) }

    chunk = rest[row * lanes..min(row * lanes + lanes, size)]
    rows.prefetch(rest, videos_ahead + row * lanes, lanes / 2)
    @counts[row].load(chunk)
    @averages[row].load(chunk, averages)
  }
}

// `rest` starts at the batch. Half of the fetching is done here, to keep memory busy all the time.
simd fn Batch.write_scores(
  self,
  edit scores: [i32],
  weights: Weights,
  rest: [Video],
  source: ProofOnly<AverageTable>,
) {
  require scores.size <= batch_size
  proved require scores.size <= rest.size
  proved require every at in 0..scores.size { @holds(at, rest[at], source) }

  claim are_scores(scores, rest[..scores.size], source, weights)

  prove every video in rest {
    typical = source.entry(video.category)
    score_with(video, typical, weights) == score_with(rows.numbers_of(video), typical, weights)
  }

  var points = [[i32(0); lanes]; batch_rows], totals = [i32(0); batch_size]
  for row in 0..batch_rows {
    invariant every done in 0..row {
      are_points(points[done], @counts[done], @averages[done], weights)
    }

    points[row] = unfaded_points(@counts[row], @averages[row], weights)
  }

  for row in 0..batch_rows {
    invariant every at in 0..min(row * lanes, scores.size) {
      totals[at] == score_with(rest[at], source.entry(rest[at].category), weights)
    }

    row_totals = total_points(points[row], @counts[row], @averages[row], weights)
    for lane in 0..lanes { totals[row * lanes + lane] = row_totals[lane] }
    rows.prefetch(rest, videos_ahead + row * lanes + lanes / 2, lanes / 2)
  }

  for at, edit score in scores { score = totals[at] }
}

spec fn are_points(points: Points, counts: Rows, averages: AverageRows, weights: Weights) -> Bool {
  opaque

  claim if result { are_small(points) }

  are_small(points) and every lane in 0..lanes {
    every typical: Averages {
      if averages.holds(lane, typical) {
        parts = Breakdown.of(counts.video(lane), typical, weights)
        points[lane] == parts.play_points + parts.completion_points
      }
    }
  }
}

// They're too small to overflow a total, even in the spare lanes.
spec fn are_small(points: Points) -> Bool {
  every each in points { -2 <= each <= 2 * part_limit }
}

// The points for plays and completions.
inline fn unfaded_points(counts: Rows, averages: AverageRows, weights: Weights) -> Points {
  claim are_points(result, counts, averages, weights)

  prior = weights.prior_trials
  play = rate_points(counts.play_evidence(), lane => averages.play_rate(lane), weights.play, prior)
  completion = rate_points(
    counts.completion_evidence(),
    lane => averages.completion_rate(lane),
    weights.completion,
    prior,
  )
  points_of(lane => play[lane] + completion[lane])
}

inline fn total_points(
  points: Points,
  counts: Rows,
  averages: AverageRows,
  weights: Weights,
) -> Points {
  proved require are_points(points, counts, averages, weights)

  claim every lane in 0..lanes {
    every typical: Averages {
      if averages.holds(lane, typical) {
        result[lane] == score_with(counts.video(lane), typical, weights)
      }
    }
  }

  prior = weights.prior_trials
  (has_age, own_age) = (counts.has_age(), counts.age_hours())
  age = row_of(lane => if has_age[lane] != 0 { own_age[lane] } else { averages.age_hours(lane) })
  faded = age_penalty(points, age, weights.half_fade_hours)
  dislike = dislike_penalty(
    counts.dislike_evidence(),
    counts.fallback_dislike_evidence(),
    averages,
    weights.dislike,
    prior,
  )
  bonus = uncertainty_bonus(counts.exposure(), weights.uncertainty, prior)
  prove every lane in 0..lanes {
    every typical: Averages {
      if averages.holds(lane, typical) {
        points[lane] + bonus[lane] - faded[lane] - dislike[lane]
          == score_with(counts.video(lane), typical, weights)
      }
    }
  } by {
    lanes_give_the_parts(counts.video(lane), typical, weights)
  }

  add_parts(points, bonus, faded, dislike)
}

inline fn add_parts(points: Points, bonus: Points, faded: Points, dislike: Points) -> Points {
  proved require are_small(points), are_small(bonus), are_small(faded), are_small(dislike)

  claim every lane in 0..lanes {
    result[lane] == points[lane] + bonus[lane] - faded[lane] - dislike[lane]
  }

  points_of(lane => points[lane] + bonus[lane] - faded[lane] - dislike[lane])
}

inline fn rate_points(
  evidence: EvidenceRows,
  average: fn(Lane) -> u32,
  weight: u32,
  prior: u32,
) -> Points {
  claim every lane in 0..lanes {
    result[lane]
      == lane_rate_points(evidence.hits[lane], evidence.trials[lane], average(lane), weight, prior)
  }

  points_of(lane => {
    lane_rate_points(evidence.hits[lane], evidence.trials[lane], average(lane), weight, prior)
  })
}

inline fn dislike_penalty(
  by_plays: EvidenceRows,
  fallback: EvidenceRows,
  averages: AverageRows,
  weight: u32,
  prior: u32,
) -> Points {
  claim every lane in 0..lanes {
    result[lane] == lane_dislike_penalty(
      by_plays.lane(lane),
      fallback.lane(lane),
      averages.dislike_rate(lane),
      weight,
      prior,
    )
  }

  points_of(lane => {
    lane_dislike_penalty(
      by_plays.lane(lane),
      fallback.lane(lane),
      averages.dislike_rate(lane),
      weight,
      prior,
    )
  })
}

inline fn age_penalty(points: Points, ages: Row, half_fade: u32) -> Points {
  claim every lane in 0..lanes {
    result[lane] == lane_age_penalty(points[lane], ages[lane], half_fade)
  }

  points_of(lane => lane_age_penalty(points[lane], ages[lane], half_fade))
}

inline fn uncertainty_bonus(exposure: Row, weight: u32, prior: u32) -> Points {
  claim every lane in 0..lanes { result[lane] == lane_bonus(exposure[lane], weight, prior) }

  points_of(lane => lane_bonus(exposure[lane], weight, prior))
}

inline fn lane_rate_points(hits: u32, trials: u32, average: u32, weight: u32, prior: u32) -> i32 {
  claim -1 <= result <= part_limit
  claim if hits <= trials and average <= full_rate and weight < 1 << 16 and 0 < prior < 1 << 16 {
    result == (weight * hits + weight * average / full_rate * prior) / (trials + prior)
  }

  average_points = points_for(average, weight)
  pooled = F32(weight).mul_add(F32(hits), F32(average_points) * F32(prior))
  estimate = pooled / (F32(trials) + F32(prior))
  proof if hits <= trials and average <= full_rate and weight < 1 << 16 and 0 < prior < 1 << 16 {
    prove average_points == weight * average / full_rate
    prove average_points <= weight
    quotient_is_bracketed(estimate, weight * hits + average_points * prior, trials + prior)
  }

  round_down(estimate, points => {
    weight *% hits +% average_points *% prior -% points *% (trials +% prior)
  })
}

inline fn points_for(rate: u32, weight: u32) -> u32 { (weight *% rate) >> rate_bits }

// Each pair is some hits and their trials. With no trials, the penalty by plays is just the
// average's points. So a lane needs one division, whether or not it uses the fallback.
inline fn lane_dislike_penalty(
  by_plays: (u32, u32),
  fallback: (u32, u32),
  average: u32,
  weight: u32,
  prior: u32,
) -> i32 {
  claim -1 <= result <= part_limit

  has_trials = by_plays.1 > 0
  (hits, trials) = if has_trials { by_plays } else { fallback }
  points = lane_rate_points(hits, trials, average, weight, prior)
  if has_trials { points } else { max(points, i32(points_for(average, weight))) }
}

inline fn lane_age_penalty(points: i32, age: u32, half_fade: u32) -> i32 {
  claim -1 <= result <= part_limit
  claim if 0 <= points < part_limit - 1 and half_fade > 0 {
    result == Int(points) * age / (age + half_fade)
  }

  estimate = F32(points) * F32(age) / (F32(age) + F32(half_fade))
  proof if 0 <= points < part_limit - 1 and half_fade > 0 {
    quotient_is_bracketed(estimate, Int(points) * age, age + half_fade)
  }

  round_down(estimate, penalty => u32.wrap(points) *% age -% penalty *% (age +% half_fade))
}

inline fn lane_bonus(exposure: u32, weight: u32, prior: u32) -> i32 {
  claim -1 <= result <= part_limit
  claim if weight < 1 << 16 and 0 < prior < 1 << 16 {
    result == (Int(weight) * weight * prior / (exposure + prior)).isqrt()
  }

  estimate = F32(weight) * (F32(prior) / (F32(exposure) + F32(prior))).sqrt()
  proof if weight < 1 << 16 and 0 < prior < 1 << 16 {
    root_is_bracketed(estimate, weight * weight * prior, exposure + prior)

    // The remainder's products wrap, which changes none of its low 32 bits.
    wrapping_keeps_a_small_remainder(weight, prior, u32(highest_floor(estimate)), exposure)
  }

  round_down(estimate, bonus => weight *% weight *% prior -% bonus *% bonus *% (exposure +% prior))
}

// No part of a score is more than two weights.
const part_limit = 1 << 17

// An estimate has at most 7 roundings of 1 part in 2^24, counting its product with this.
const tolerance = F32(16.0) / F32(1 << 24)

// Returns the floor of the exact value. `remainder(n)` is the dividend less what the answer n would
// take from it, modulo 2^32.
//
// The remainder only matters if the estimate is close to `whole`. It's then so small that its low
// 32 bits have its sign, as proofs/rounding.stet shows.
inline fn round_down(estimate: F32, remainder: fn(u32) -> u32) -> i32 {
  whole = highest_floor(estimate)
  if is_close(estimate, whole) & (i32.wrap(remainder(u32(whole))) < 0) { whole - 1 } else { whole }
}

inline fn highest_floor(estimate: F32) -> i32 {
  i32((estimate * (1.0 + tolerance)).to_int_clamped(0, part_limit))
}

inline fn is_close(estimate: F32, whole: i32) -> Bool { estimate * (1.0 - tolerance) < F32(whole) }

inline fn points_of(value: fn(Lane) -> i32) -> Points {
  var row: Points = [0; lanes]
  for lane in 0..lanes { row[lane] = value(lane) }
  row
}
