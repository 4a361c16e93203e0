// The steps toward the laws in new_category_laws.stet.

part of new_category_laws

proof fn near_rates_give_near_scores(
  video: Video,
  typical: Averages,
  overall: Averages,
  counts: (Int, Int, Int),
  weights: Weights,
) {
  require is_near(typical.play_rate, overall.play_rate, counts.0)
  require is_near(typical.completion_rate, overall.completion_rate, counts.1)
  require is_near(typical.dislike_rate, overall.dislike_rate, counts.2)
  require typical.age_hours == overall.age_hours

  claim gap(score_with(video, typical, weights), score_with(video, overall, weights))
    <= leeway(weights.play, counts.0)
      + leeway(weights.completion, counts.1)
      + leeway(weights.dislike, counts.2)

  prior = weights.prior_trials
  points_are_near(typical.play_rate, overall.play_rate, counts.0, weights.play, prior)
  points_are_near(
    typical.completion_rate, overall.completion_rate, counts.1, weights.completion, prior,
  )
  points_are_near(typical.dislike_rate, overall.dislike_rate, counts.2, weights.dislike, prior)

  (a, b) = (Breakdown.of(video, typical, weights), Breakdown.of(video, overall, weights))
  fading_widens_no_gap(
    a.play_points + a.completion_points,
    b.play_points + b.completion_points,
    video.age_hours else typical.age_hours,
    weights.half_fade_hours,
  )
}

proof fn points_are_near(rate: Rate, overall: Rate, count: Int, weight: u16, prior: u16) {
  require is_near(rate, overall, count), prior > 0

  claim every evidence: Evidence {
    gap(rate_points(evidence, rate, weight, prior), rate_points(evidence, overall, weight, prior))
      <= leeway(weight, count)
  } by {
    (a, b) = (Int(weight) * rate / full_rate, Int(weight) * overall / full_rate)
    pooling_widens_no_gap(a, b, Int(weight) * evidence.hits, evidence.trials, prior)
  }
}

proof fn pooling_widens_no_gap(a: Int, b: Int, own: Int, count: Int, prior: Int) {
  require a >= 0, b >= 0, own >= 0, count >= 0, prior > 0

  claim gap((own + a * prior) / (count + prior), (own + b * prior) / (count + prior)) <= gap(a, b)
}

proof fn fading_widens_no_gap(a: Int, b: Int, age: Int, half_fade: Int) {
  require a >= 0, b >= 0, age >= 0, half_fade > 0

  claim gap(a - a * age / (age + half_fade), b - b * age / (age + half_fade)) <= gap(a, b)
}
