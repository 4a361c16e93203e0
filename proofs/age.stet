// The steps toward the law in age_laws.stet.

part of age_laws

proof fn peers_differ_only_in_age(before: [Video], after: [Video], category: CategoryId) {
  require differ_only_in_age(before, after)

  claim differ_only_in_age(in_category(before, category), in_category(after, category))

  last = before.size - 1
  if last >= 0 {
    peers_differ_only_in_age(before[..last], after[..last], category)
  }
}

proof fn ages_change_no_rate(before: [Video], after: [Video]) {
  require differ_only_in_age(before, after)

  // A rate depends on nothing but these two totals.
  claim every measure: Measure {
    hits(after, measure) == hits(before, measure)
      and trials(after, measure) == trials(before, measure)
  }
}

proof fn age_only_lowers_the_formula(
  young: Video,
  older: Video,
  averages: Averages,
  weights: Weights,
) {
  require older == Video { ..young, age_hours: older.age_hours }
  require young.age_hours is some(less) and older.age_hours is some(more) and less <= more

  claim Breakdown.of(older, averages, weights).total()
    <= Breakdown.of(young, averages, weights).total()

  fresh = Breakdown.of(young, averages, weights)
  if young.age_hours is some(low) and older.age_hours is some(high) {
    share_grows(fresh.play_points + fresh.completion_points, low, high, weights.half_fade_hours)
  }
}

proof fn share_grows(points: Int, less: Int, more: Int, rest: Int) {
  require points >= 0, 0 <= less <= more, rest > 0

  claim points * less / (less + rest) <= points * more / (more + rest)
}
