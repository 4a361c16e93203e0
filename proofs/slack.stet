// Why no video scores above its ceiling, and so why `slack` is enough.

part of ceiling

pub proof fn a_video_is_under_its_ceiling(
  ceilings: Ceilings,
  bytes: Bytes,
  best: BestAverages,
  each: Video,
  averages: Averages,
) {
  require ceilings.lowest_average_age <= averages.age_hours
  require ceilings.want(each), bytes.describe(each), best.cover(bytes.category, averages)

  claim ceilings.allow(ceilings.of_lane(bytes, best), score_with(each, averages, ceilings.weights))

  parts_add_up(ceilings, bytes, best, each, averages)
}

pub proof fn a_video_is_under_its_summary(
  ceilings: Ceilings,
  bytes: Bytes,
  best: BestAverages,
  each: Video,
  averages: Averages,
) {
  require ceilings.lowest_average_age <= averages.age_hours
  require ceilings.want(each), bytes.limit(each), best.cover(bytes.category, averages)

  claim ceilings.allow(
    ceilings.for_summaries().of_lane(bytes, best),
    score_with(each, averages, ceilings.weights),
  )

  parts_add_up(ceilings.for_summaries(), bytes, best, each, averages)
}

proof fn parts_add_up(
  ceilings: Ceilings,
  bytes: Bytes,
  best: BestAverages,
  each: Video,
  averages: Averages,
) {
  require ceilings.lowest_average_age <= averages.age_hours
  require bytes.limit(each), best.cover(bytes.category, averages)
  require bytes.age_class <= ceilings.max_age_class
  require bytes.exposure_class <= ceilings.max_exposure_class
  require limits_bonus(
    ceilings.bonus[bytes.exposure_class],
    video.exposure(each),
    ceilings.weights.prior_trials,
  )

  claim ceilings.allow(ceilings.of_lane(bytes, best), score_with(each, averages, ceilings.weights))

  weights: Weights = ceilings.weights
  (prior, unit) = (weights.prior_trials, ceilings.points_per_unit)
  real = Breakdown.of(each, averages, weights)

  plays = video.play_evidence(each)
  showings_trust = ceilings.trust[bytes.exposure_class]
  trust_is_limited(ceilings, plays.trials, bytes.exposure_class)
  best_play = best.play_rate[bytes.category]
  play = pooled(bytes.play_rate, best_play, showings_trust)
  points_are_limited(
    plays, averages.play_rate, weights.play, prior, bytes.play_rate, best_play, showings_trust,
  )
  share_loses_little(8 * real.play_points, weights.play, ceilings.play, unit, play)

  finishes = video.completion_evidence(each)
  plays_trust = ceilings.trust[bytes.plays_class]
  best_completion = best.completion_rate[bytes.category]
  completion = pooled(bytes.completion_rate, best_completion, plays_trust)
  points_are_limited(
    finishes, averages.completion_rate, weights.completion, prior, bytes.completion_rate,
    best_completion, plays_trust,
  )
  share_loses_little(
    8 * real.completion_points,
    weights.completion,
    ceilings.completion,
    unit,
    completion,
  )

  dislikes = video.dislike_evidence(each)
  best_approval = best.approval_rate[bytes.category]
  approval = pooled(bytes.approval_rate, best_approval, plays_trust)
  approval_is_limited(
    dislikes, averages.dislike_rate, weights.dislike, prior, bytes.approval_rate, best_approval,
    plays_trust,
  )
  spared = weights.dislike - real.dislike_penalty
  share_loses_little(8 * (spared - 2), weights.dislike, ceilings.approval, unit, approval)

  bonus = ceilings.bonus[bytes.exposure_class]
  bonus_is_limited(real.uncertainty_bonus, video.exposure(each), weights.uncertainty, prior, bonus)
  share_loses_little(
    8 * real.uncertainty_bonus,
    weights.uncertainty,
    ceilings.uncertainty,
    unit,
    widen(bonus),
  )

  age = each.age_hours else averages.age_hours
  freshness = ceilings.freshness[bytes.age_class]
  freshness_is_limited(ceilings, age, bytes.age_class)
  units = u16(share(ceilings.play, play) + share(ceilings.completion, completion))
  points = real.play_points + real.completion_points
  fading_is_limited(points, real.age_penalty, age, weights.half_fade_hours, units, unit, freshness)

  // Five shares lose 85 eighths of a unit, and the penalties 3 points. That's less than `slack`.
  prove real.total()
    <= ceilings.score_at(ceilings.combine(play, completion, approval, freshness, bonus))
}

// What a wide fraction stands for, with room for two roundings.
spec fn wide_parts(fraction: u16) -> Int { 16 * (fraction + 1) + 2 }

// It loses at most 17 eighths of a unit.
proof fn share_loses_little(eighths: Int, weight: Int, units: u16, unit: Int, fraction: u16) {
  require eighths * parts <= 8 * weight * wide_parts(fraction), weight <= units * unit, unit > 0

  claim eighths <= unit * (8 * share(units, fraction) + 17)

  prove weight * wide_parts(fraction) <= unit * units * wide_parts(fraction)
}

proof fn pooling_is_limited(
  hits: Int,
  trials: Int,
  average: Int,
  prior: Int,
  rate: u8,
  best: u8,
  trust: u8,
) {
  require 0 <= hits <= trials, prior > 0, is_at_most(hits, trials, rate)
  require 256 * average <= (best + 1) * full_rate, limits_trust(trust, trials, prior)

  claim hits * parts + 32 * average * prior
    <= wide_parts(pooled(rate, best, trust)) * (trials + prior)

  // Only the part of the rate that's above the average has to be weighed by trust.
  gap = max(Int(rate) - best, 0)
  prove gap * trials * parts <= gap * byte_parts(trust) * (trials + prior)
}

proof fn points_are_limited(
  evidence: Evidence,
  average: Rate,
  weight: u16,
  prior: u16,
  rate: u8,
  best: u8,
  trust: u8,
) {
  require prior > 0, is_at_most(evidence.hits, evidence.trials, rate)
  require 256 * average <= (best + 1) * full_rate, limits_trust(trust, evidence.trials, prior)

  spec points = score.rate_points(evidence, average, weight, prior)
  spec limit = wide_parts(pooled(rate, best, trust))

  claim points * parts <= weight * limit

  pooling_is_limited(evidence.hits, evidence.trials, average, prior, rate, best, trust)
  exact = evidence.hits * parts + 32 * average * prior
  limits_chain(points * parts, weight, exact, limit, evidence.trials + prior)
}

// The penalty is rounded down twice, which can spare a video two points.
proof fn approval_is_limited(
  evidence: Evidence,
  average: Rate,
  weight: u16,
  prior: u16,
  rate: u8,
  best: u8,
  trust: u8,
) {
  require prior > 0, is_at_most(evidence.trials - evidence.hits, evidence.trials, rate)
  require 256 * (full_rate - average) <= (best + 1) * full_rate
  require limits_trust(trust, evidence.trials, prior)

  spec spared = weight - score.rate_points(evidence, average, weight, prior)
  spec limit = wide_parts(pooled(rate, best, trust))

  claim (spared - 2) * parts <= weight * limit

  approvals = evidence.trials - evidence.hits
  pooling_is_limited(approvals, evidence.trials, full_rate - average, prior, rate, best, trust)
  exact = approvals * parts + 32 * (full_rate - average) * prior
  limits_chain((spared - 2) * parts, weight, exact, limit, evidence.trials + prior)
}

proof fn bonus_is_limited(bonus: Int, exposure: u32, weight: u16, prior: u16, byte: u8) {
  require prior > 0, limits_bonus(byte, exposure, prior)
  require bonus == (Int(weight) * weight * prior / (exposure + prior)).isqrt()

  claim bonus * parts <= weight * wide_parts(widen(byte))

  limit = byte_parts(byte)
  limits_chain(
    bonus * bonus * parts * parts,
    weight * weight,
    prior * parts * parts,
    limit * limit,
    exposure + prior,
  )
  roots_keep_order(bonus * parts, weight * limit)
}

// The penalty is rounded down, which can spare a video one point.
proof fn fading_is_limited(
  points: Int,
  penalty: Int,
  age: Int,
  half_fade: Int,
  units: u16,
  unit: Int,
  byte: u8,
) {
  require points >= 0, age >= 0, half_fade > 0, unit > 0, 8 * points <= unit * (8 * units + 34)
  require penalty == points * age / (age + half_fade), limits_freshness(byte, age, half_fade)

  claim 8 * (points - penalty - 1) <= unit * (8 * share(units, widen(byte)) + 51)

  eighths = 8 * (points - penalty - 1) - 34 * unit
  limits_chain(
    eighths * parts,
    8 * units * unit,
    half_fade * parts,
    wide_parts(widen(byte)),
    age + half_fade,
  )

  // The 51 eighths are the 34 that the points had already lost, and 17 for this share.
  share_loses_little(eighths, units * unit, units, unit, widen(byte))
}

proof fn trust_is_limited(ceilings: Ceilings, trials: u32, class: Int) {
  require class_for(trials) <= class <= last_class

  claim limits_trust(ceilings.trust[class], trials, ceilings.weights.prior_trials)

  if class == last_class { return }
  sketch.class_is_reached(trials, class + 1)
}

proof fn freshness_is_limited(ceilings: Ceilings, age: u32, class: Int) {
  require 0 <= class <= class_for(age) or (class == no_age and ceilings.lowest_average_age <= age)

  claim limits_freshness(ceilings.freshness[class], age, ceilings.weights.half_fade_hours)

  if class == no_age { return }
  sketch.class_is_reached(age, class)
}

proof fn newcomers_are_within_the_classes(each: Video, rules: Rules) {
  claim if is_newcomer(each, rules) {
    class_for(video.exposure(each)) <= class_for(rules.newcomer_max_showings)
      and class_for(each.age_hours else 0) <= class_for(rules.newcomer_max_age_hours)
  }

  sketch.classes_rise(video.exposure(each), rules.newcomer_max_showings)
  sketch.classes_rise(each.age_hours else 0, rules.newcomer_max_age_hours)
}

proof fn root_is_limited(root: F32, dividend: Int, divisor: Int, limit: Int) {
  require 1 <= dividend <= divisor <= 1 << 33, 0 < limit <= 2 * parts, 0.0 <= root <= 2.0
  require F64(dividend) <= F64(root) * F64(root) * F64(divisor) * 1.000_000_5
  require limit >= parts or F64(root) * F64(parts) * 1.000_000_5 <= F64(limit)

  claim dividend * parts * parts <= limit * limit * divisor
}

proof fn table_has_the_start(class: Int) {
  require 0 <= class <= last_class

  claim class_starts[class] == class_start(class)
}

proof fn limits_chain(points: Int, weight: Int, numerator: Int, limit: Int, denominator: Int) {
  require denominator > 0, weight >= 0
  require points * denominator <= weight * numerator, numerator <= limit * denominator

  claim points <= weight * limit
}

proof fn roots_keep_order(a: Int, b: Int) {
  require b >= 0, a * a <= b * b

  claim a <= b
}
