// Why an estimate in F32s leaves only two answers, and 32 bits of remainder can choose one.

part of vector_score

proof fn quotient_is_bracketed(estimate: F32, dividend: Int, divisor: Int) {
  require 0 <= dividend < 1 << 49, 1 <= divisor <= 1 << 33, dividend < (part_limit - 1) * divisor
  require 0.0 <= estimate <= 1e6
  require (F64(estimate) * F64(divisor) - F64(dividend)).abs() <= F64(dividend) * 4.5e-7 + 1e-20

  spec whole = Int(highest_floor(estimate))
  spec remainder = dividend - whole * divisor

  claim dividend / divisor == if remainder < 0 { whole - 1 } else { whole }
  claim if is_close(estimate, i32(whole)) {
    -(1 << 31) <= remainder < 1 << 31
  } else {
    remainder >= 0
  }

  prove (whole - 1) * divisor <= dividend < (whole + 1) * divisor
  prove estimate < 131_071.5
  floor_is_near(estimate)
  prove remainder >= -(1 << 31)
  prove if F64(whole) <= F64(estimate) * 0.999_999_2 { remainder >= 0 }
  prove if F64(whole) >= F64(estimate) * 0.999_998_9 { remainder < 1 << 31 }
}

// The same for a quotient's square root, whose error counts twice.
proof fn root_is_bracketed(estimate: F32, dividend: Int, divisor: Int) {
  require 0 <= dividend < 1 << 48, 1 <= divisor <= 1 << 33, dividend < (1 << 32) * divisor
  require 0.0 <= estimate <= 1e6
  require (F64(estimate) * F64(estimate) * F64(divisor) - F64(dividend)).abs()
    <= F64(dividend) * 6e-7 + 1e-20

  spec whole = Int(highest_floor(estimate))
  spec remainder = dividend - whole * whole * divisor

  claim (dividend / divisor).isqrt() == if remainder < 0 { whole - 1 } else { whole }
  claim if is_close(estimate, i32(whole)) {
    -(1 << 31) <= remainder < 1 << 31
  } else {
    remainder >= 0
  }

  prove estimate < 66_000.0
  floor_is_near(estimate)
  square_is_near(estimate, dividend, divisor, whole)
  square_is_near(estimate, dividend, divisor, whole + 1)
  if whole > 0 { square_is_near(estimate, dividend, divisor, whole - 1) }
  prove dividend < (whole + 1) * (whole + 1) * divisor
  prove whole == 0 or (whole - 1) * (whole - 1) * divisor <= dividend
  root_is_between(if remainder < 0 { whole - 1 } else { whole }, dividend, divisor)
}

proof fn wrapping_keeps_a_small_remainder(weight: u32, prior: u32, root: u32, exposure: u32) {
  spec remainder = weight * weight * prior - root * root * (exposure + prior)

  claim if -(1 << 31) <= remainder < 1 << 31 {
    i32.wrap(weight *% weight *% prior -% root *% root *% (exposure +% prior)) == remainder
  }
}

proof fn root_is_between(root: Int, dividend: Int, divisor: Int) {
  require 0 <= dividend < 1 << 48, divisor > 0, root >= 0
  require root * root * divisor <= dividend < (root + 1) * (root + 1) * divisor

  claim (dividend / divisor).isqrt() == root
}

proof fn floor_is_near(estimate: F32) {
  require 0.0 <= estimate < 131_071.5

  spec whole = highest_floor(estimate)

  claim F64(whole) <= F64(estimate) * 1.000_001_1
  claim F64(Int(whole) + 1) >= F64(estimate) * 1.000_000_8
  claim if is_close(estimate, whole) {
    F64(whole) >= F64(estimate) * 0.999_998_9
  } else {
    F64(whole) <= F64(estimate) * 0.999_999_2
  }
}

proof fn square_is_near(estimate: F32, dividend: Int, divisor: Int, root: Int) {
  require 0 <= dividend < 1 << 48, 1 <= divisor <= 1 << 33, 0 <= root <= 1 << 18
  require 0.0 <= estimate <= 1e6
  require (F64(estimate) * F64(estimate) * F64(divisor) - F64(dividend)).abs()
    <= F64(dividend) * 6e-7 + 1e-20

  spec remainder = dividend - root * root * divisor

  claim if F64(root) <= F64(estimate) * 0.999_999_2 { remainder >= 0 }
  claim if F64(root) <= F64(estimate) * 1.000_001_1 { remainder >= -(1 << 31) }
  claim if F64(root) >= F64(estimate) * 0.999_998_9 { remainder < 1 << 31 }
  claim if F64(root) >= F64(estimate) * 1.000_000_8 and root > 0 { remainder < 0 }
}

proof fn lanes_give_the_parts(each: Video, typical: Averages, weights: Weights) {
  spec parts = Breakdown.of(each, typical, weights)
  spec (dislikes, prior) = (video.dislike_evidence(each), weights.prior_trials)
  spec fallback = video.fallback_dislike_evidence(each)
  spec points = i32(parts.play_points + parts.completion_points)

  claim parts.total() == score_with(each, typical, weights)
  claim parts.age_penalty
    == lane_age_penalty(points, each.age_hours else typical.age_hours, weights.half_fade_hours)
  claim parts.dislike_penalty == lane_dislike_penalty(
    (dislikes.hits, dislikes.trials),
    (fallback.hits, fallback.trials),
    typical.dislike_rate,
    weights.dislike,
    prior,
  )
  claim parts.uncertainty_bonus == lane_bonus(video.exposure(each), weights.uncertainty, prior)

  one_division_is_enough(dislikes, fallback, typical.dislike_rate, weights.dislike, prior)
}

proof fn one_division_is_enough(
  by_plays: Evidence,
  fallback: Evidence,
  average: Rate,
  weight: u16,
  prior: u16,
) {
  require prior > 0

  spec first = score.rate_points(by_plays, average, weight, prior)
  spec second = score.rate_points(fallback, average, weight, prior)
  spec (own, other) = ((by_plays.hits, by_plays.trials), (fallback.hits, fallback.trials))

  claim lane_dislike_penalty(own, other, average, weight, prior)
    == if by_plays.trials > 0 { first } else { max(first, second) }

  prove if by_plays.trials == 0 { first == points_for(average, weight) }
}
