// Laws that compare two scores. This file is only here for its proofs.

import ./averages { Averages, Rate, Tally, full_rate }
import ./score { Breakdown, Weights, rate_points }
import ./video { Evidence, Video, dislike_evidence }

// A dislike also moves the averages that its video is pulled toward, so this law counts the video
// into them. `category` and `catalog` are the tallies of all the other videos.
pub fn a_dislike_never_raises_its_videos_score(
  before: Video,
  extra: u32,
  category: Tally,
  catalog: Tally,
  weights: Weights,
) -> Bool {
  claim result

  dislikes = before.dislikes else return true
  after = Video { ..before, dislikes: dislikes + extra }
  averages_before = Averages.of(category.plus(before), catalog.plus(before))
  averages_after = Averages.of(category.plus(after), catalog.plus(after))

  proof more_dislikes_never_raise_a_score(before, after, averages_before, averages_after, weights)

  Breakdown.of(after, averages_after, weights).total()
    <= Breakdown.of(before, averages_before, weights).total()
}

// If `after` is the same as `before`, this says that a video doesn't gain when others are disliked.
pub proof fn more_dislikes_never_raise_a_score(
  before: Video,
  after: Video,
  averages_before: Averages,
  averages_after: Averages,
  weights: Weights,
) {
  require after == Video { ..before, dislikes: after.dislikes }
  require after == before
    or (before.dislikes is some(fewer) and after.dislikes is some(more) and fewer <= more)
  require only_more_disliked(averages_before, averages_after)

  claim Breakdown.of(after, averages_after, weights).total()
    <= Breakdown.of(before, averages_before, weights).total()

  points_grow_with_the_rate(
    dislike_evidence(before),
    dislike_evidence(after),
    averages_before.dislike_rate,
    averages_after.dislike_rate,
    weights.dislike,
    weights.prior_trials,
  )
}

proof fn points_grow_with_the_rate(
  fewer: Evidence,
  more: Evidence,
  lower: Rate,
  higher: Rate,
  weight: u16,
  prior_trials: u16,
) {
  require fewer.trials == more.trials, fewer.hits <= more.hits, lower <= higher, prior_trials > 0

  claim rate_points(fewer, lower, weight, prior_trials)
    <= rate_points(more, higher, weight, prior_trials)
}

spec fn only_more_disliked(before: Averages, after: Averages) -> Bool {
  after == Averages { ..before, dislike_rate: after.dislike_rate }
    and after.dislike_rate >= before.dislike_rate
}

pub proof fn growing_older_never_raises_a_score(
  young: Video,
  older: Video,
  averages: Averages,
  weights: Weights,
) {
  require older == Video { ..young, age_hours: older.age_hours }
  require young.age_hours is some(less) and older.age_hours is some(more) and less <= more

  claim Breakdown.of(older, averages, weights).total()
    <= Breakdown.of(young, averages, weights).total()

  fresh = Breakdown.of(young, averages, weights)
  if young.age_hours is some(low) and older.age_hours is some(high) {
    share_grows(fresh.play_points + fresh.completion_points, low, high, weights.half_fade_hours)
  }
}

proof fn share_grows(points: Int, less: Int, more: Int, rest: Int) {
  require points >= 0, 0 <= less <= more, rest > 0

  claim points * less / (less + rest) <= points * more / (more + rest)
}
