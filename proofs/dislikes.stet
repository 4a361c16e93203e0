// The steps toward the laws in dislike_laws.stet.

part of dislike_laws

proof fn peers_are_more_disliked(before: [Video], after: [Video], category: CategoryId) {
  require are_more_disliked(before, after)

  claim are_more_disliked(in_category(before, category), in_category(after, category))

  if before.size == 0 { return }
  last = before.size - 1
  peers_are_more_disliked(before[..last], after[..last], category)
}

proof fn only_the_dislike_rate_grows(before: [Video], after: [Video]) {
  require are_more_disliked(before, after)

  claim hits(after, :play) == hits(before, :play)
  claim trials(after, :play) == trials(before, :play)
  claim hits(after, :completion) == hits(before, :completion)
  claim trials(after, :completion) == trials(before, :completion)
  claim hits(after, :dislike) >= hits(before, :dislike)
  claim trials(after, :dislike) == trials(before, :dislike)
  claim mean_rate(after, :dislike) >= mean_rate(before, :dislike)
  claim mean_age(after) == mean_age(before)

  prove total_hours(after) == total_hours(before), known_ages(after) == known_ages(before)
}

// If `after` is the same as `before`, this says that a video doesn't gain when others are disliked.
proof fn dislikes_only_lower_the_formula(
  before: Video,
  after: Video,
  averages_before: Averages,
  averages_after: Averages,
  weights: Weights,
) {
  require is_more_disliked(before, after)
  require only_more_disliked(averages_before, averages_after)

  claim Breakdown.of(after, averages_after, weights).total()
    <= Breakdown.of(before, averages_before, weights).total()

  points_grow_with_the_rate(
    dislike_evidence(before),
    dislike_evidence(after),
    averages_before.dislike_rate,
    averages_after.dislike_rate,
    weights.dislike,
    weights.prior_trials,
  )
  points_grow_with_the_rate(
    fallback_dislike_evidence(before),
    fallback_dislike_evidence(after),
    averages_before.dislike_rate,
    averages_after.dislike_rate,
    weights.dislike,
    weights.prior_trials,
  )
  bonus_shrinks(exposure(before), exposure(after), weights.uncertainty, weights.prior_trials)
}

spec fn only_more_disliked(before: Averages, after: Averages) -> Bool {
  after == Averages { ..before, dislike_rate: after.dislike_rate }
    and after.dislike_rate >= before.dislike_rate
}

proof fn bonus_shrinks(less: u32, more: u32, weight: u16, prior: u16) {
  require less <= more, prior > 0

  spec dividend = Int(weight) * weight * prior

  claim (dividend / (more + prior)).isqrt() <= (dividend / (less + prior)).isqrt()
}

// The trials may grow too, once every one of them is a hit.
proof fn points_grow_with_the_rate(
  fewer: Evidence,
  more: Evidence,
  lower: Rate,
  higher: Rate,
  weight: u16,
  prior_trials: u16,
) {
  require fewer.trials == more.trials or fewer.trials <= more.trials == more.hits
  require fewer.hits <= more.hits, lower <= higher, prior_trials > 0

  claim rate_points(fewer, lower, weight, prior_trials)
    <= rate_points(more, higher, weight, prior_trials)

  (low, high) = (weight * lower / full_rate, weight * higher / full_rate)
  prove 0 <= low <= high <= weight
}

proof fn hits_are_paid_for(evidence: Evidence, most: u32, average: Rate, weight: u16, prior: u16) {
  require evidence.trials <= most, prior > 0

  claim rate_points(evidence, average, weight, prior) >= weight * evidence.hits / (most + prior)
}
