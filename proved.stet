// Laws about dislikes and age. This file is only here for its proofs.

import ./averages { Averages, Rate, full_rate }
import ./catalog { Catalog }
import ./definition {
  Measure, averages_for, hits, in_category, known_ages, mean_age, mean_rate, score_of, total_hours,
  trials,
}
import ./picking { Rules }
import ./score { Breakdown, Weights, rate_points }
import ./video {
  CategoryId, Evidence, Video, VideoId, dislike_evidence, exposure, fallback_dislike_evidence,
}

// Whichever counts are missing, a video pays for its own dislikes. Its rate of them is never taken
// to be lower than if it had been played `most` times, where none of its counts is above that.
pub proof fn dislikes_are_paid_for(catalog: Catalog, at: Int, most: u32, weights: Weights) {
  require 0 <= at < catalog.videos.size, has_no_count_above(catalog.videos[at], most)

  claim catalog.explain(at, weights).dislike_penalty
    >= weights.dislike * payable_dislikes(catalog.videos[at]) / (most + weights.prior_trials)

  (video, prior) = (catalog.videos[at], weights.prior_trials)
  averages = averages_for(catalog.videos, video.category)
  prove catalog.explain(at, weights) == Breakdown.of(video, averages, weights)

  hits_are_paid_for(dislike_evidence(video), most, averages.dislike_rate, weights.dislike, prior)
  hits_are_paid_for(
    fallback_dislike_evidence(video),
    most,
    averages.dislike_rate,
    weights.dislike,
    prior,
  )
}

proof fn hits_are_paid_for(evidence: Evidence, most: u32, average: Rate, weight: u16, prior: u16) {
  require evidence.trials <= most, prior > 0

  claim rate_points(evidence, average, weight, prior) >= weight * evidence.hits / (most + prior)
}

spec fn has_no_count_above(video: Video, most: Int) -> Bool {
  (video.showings else 0) <= most
    and (video.plays else 0) <= most
    and (video.finishes else 0) <= most
    and (video.dislikes else 0) <= most
}

// A video that's known to have been played pays for at most one dislike for each play.
spec fn payable_dislikes(video: Video) -> Int {
  dislikes = video.dislikes else 0
  if video.plays is some(plays) and plays > 0 { min(dislikes, plays) } else { dislikes }
}

// A video that many have disliked doesn't pass for an untried one. Its bonus is at most that for as
// many showings.
pub proof fn dislikes_wear_off_the_bonus(catalog: Catalog, at: Int, weights: Weights) {
  require 0 <= at < catalog.videos.size

  spec bonus = catalog.explain(at, weights).uncertainty_bonus
  spec (whole, prior) = (Int(weights.uncertainty), Int(weights.prior_trials))

  claim bonus * bonus * ((catalog.videos[at].dislikes else 0) + prior) <= whole * whole * prior

  video = catalog.videos[at]
  prove bonus == (whole * whole * prior / (exposure(video) + prior)).isqrt()
}

// Nor does it pass for a newcomer, by its dislikes or by any other count.
pub proof fn a_newcomer_has_no_large_count(
  catalog: Catalog,
  rules: Rules,
  blocked: Set<VideoId>,
  weights: Weights,
) {
  claim every pick in catalog.fill(rules, blocked, weights) {
    if pick.is_newcomer { has_no_count_above(pick.video, rules.newcomer_max_showings) }
  }
}

// With everything else equal, extra dislikes on any videos raise no video's score. That counts the
// change to the averages that the catalog has added up.
pub proof fn a_dislike_never_raises_a_score(
  before: Catalog,
  after: Catalog,
  at: Int,
  weights: Weights,
) {
  require are_more_disliked(before.videos, after.videos), 0 <= at < before.videos.size

  claim after.scores(weights)[at] <= before.scores(weights)[at]
  claim after.explain(at, weights).total() <= before.explain(at, weights).total()

  category = before.videos[at].category
  peers_are_more_disliked(before.videos, after.videos, category)
  only_the_dislike_rate_grows(before.videos, after.videos)
  only_the_dislike_rate_grows(
    in_category(before.videos, category),
    in_category(after.videos, category),
  )
  more_dislikes_never_raise_a_score(
    before.videos[at],
    after.videos[at],
    averages_for(before.videos, category),
    averages_for(after.videos, category),
    weights,
  )
  prove score_of(after.videos[at], after.videos, weights)
    <= score_of(before.videos[at], before.videos, weights)
}

// They're the same videos, except that some known counts of dislikes may be higher.
pub spec fn are_more_disliked(before: [Video], after: [Video]) -> Bool {
  before.size == after.size and every at, video in before { is_more_disliked(video, after[at]) }
}

spec fn is_more_disliked(before: Video, after: Video) -> Bool {
  after == before
    or (after == Video { ..before, dislikes: after.dislikes }
      and before.dislikes is some(fewer)
      and after.dislikes is some(more)
      and fewer <= more)
}

proof fn peers_are_more_disliked(before: [Video], after: [Video], category: CategoryId) {
  require are_more_disliked(before, after)

  claim are_more_disliked(in_category(before, category), in_category(after, category))

  if before.size == 0 { return }
  last = before.size - 1
  peers_are_more_disliked(before[..last], after[..last], category)
}

proof fn only_the_dislike_rate_grows(before: [Video], after: [Video]) {
  require are_more_disliked(before, after)

  claim mean_rate(after, :play) == mean_rate(before, :play)
  claim mean_rate(after, :completion) == mean_rate(before, :completion)
  claim mean_age(after) == mean_age(before)
  claim (mean_rate(after, :dislike) is none) == (mean_rate(before, :dislike) is none)
  claim (mean_rate(after, :dislike) else 0) >= (mean_rate(before, :dislike) else 0)

  prove hits(after, :play) == hits(before, :play)
  prove trials(after, :play) == trials(before, :play)
  prove hits(after, :completion) == hits(before, :completion)
  prove trials(after, :completion) == trials(before, :completion)
  prove hits(after, :dislike) >= hits(before, :dislike)
  prove trials(after, :dislike) == trials(before, :dislike)
  prove total_hours(after) == total_hours(before), known_ages(after) == known_ages(before)
}

// If `after` is the same as `before`, this says that a video doesn't gain when others are disliked.
pub proof fn more_dislikes_never_raise_a_score(
  before: Video,
  after: Video,
  averages_before: Averages,
  averages_after: Averages,
  weights: Weights,
) {
  require is_more_disliked(before, after)
  require only_more_disliked(averages_before, averages_after)

  claim Breakdown.of(after, averages_after, weights).total()
    <= Breakdown.of(before, averages_before, weights).total()

  points_grow_with_the_rate(
    dislike_evidence(before),
    dislike_evidence(after),
    averages_before.dislike_rate,
    averages_after.dislike_rate,
    weights.dislike,
    weights.prior_trials,
  )
  points_grow_with_the_rate(
    fallback_dislike_evidence(before),
    fallback_dislike_evidence(after),
    averages_before.dislike_rate,
    averages_after.dislike_rate,
    weights.dislike,
    weights.prior_trials,
  )
  bonus_shrinks(exposure(before), exposure(after), weights.uncertainty, weights.prior_trials)
}

proof fn bonus_shrinks(less: u32, more: u32, weight: u16, prior: u16) {
  require less <= more, prior > 0

  spec dividend = Int(weight) * weight * prior

  claim (dividend / (more + prior)).isqrt() <= (dividend / (less + prior)).isqrt()
}

// The trials may grow too, once every one of them is a hit.
proof fn points_grow_with_the_rate(
  fewer: Evidence,
  more: Evidence,
  lower: Rate,
  higher: Rate,
  weight: u16,
  prior_trials: u16,
) {
  require fewer.trials == more.trials or fewer.trials <= more.trials == more.hits
  require fewer.hits <= more.hits, lower <= higher, prior_trials > 0

  claim rate_points(fewer, lower, weight, prior_trials)
    <= rate_points(more, higher, weight, prior_trials)

  (low, high) = (weight * lower / full_rate, weight * higher / full_rate)
  prove 0 <= low <= high <= weight
}

spec fn only_more_disliked(before: Averages, after: Averages) -> Bool {
  after == Averages { ..before, dislike_rate: after.dislike_rate }
    and after.dislike_rate >= before.dislike_rate
}

// With everything else equal, a video of known age never gains as it, or any other, grows older.
pub proof fn growing_older_never_raises_a_score(
  before: Catalog,
  after: Catalog,
  at: Int,
  weights: Weights,
) {
  require differ_only_in_age(before.videos, after.videos), 0 <= at < before.videos.size
  require before.videos[at].age_hours is some(less)
    and after.videos[at].age_hours is some(more)
    and less <= more

  claim after.scores(weights)[at] <= before.scores(weights)[at]
  claim after.explain(at, weights).total() <= before.explain(at, weights).total()

  (young, older) = (before.videos[at], after.videos[at])
  peers_differ_only_in_age(before.videos, after.videos, young.category)
  ages_change_no_rate(before.videos, after.videos)
  ages_change_no_rate(
    in_category(before.videos, young.category),
    in_category(after.videos, young.category),
  )
  (earlier, later) =
    (averages_for(before.videos, young.category), averages_for(after.videos, young.category))
  more_hours_never_raise_a_score(young, older, earlier, weights)
  prove score_of(older, after.videos, weights) <= score_of(young, before.videos, weights)
}

pub spec fn differ_only_in_age(before: [Video], after: [Video]) -> Bool {
  before.size == after.size and every at, video in before {
    after[at] == Video { ..video, age_hours: after[at].age_hours }
  }
}

proof fn peers_differ_only_in_age(before: [Video], after: [Video], category: CategoryId) {
  require differ_only_in_age(before, after)

  claim differ_only_in_age(in_category(before, category), in_category(after, category))

  last = before.size - 1
  if last >= 0 {
    peers_differ_only_in_age(before[..last], after[..last], category)
  }
}

proof fn ages_change_no_rate(before: [Video], after: [Video]) {
  require differ_only_in_age(before, after)

  claim every measure: Measure { mean_rate(after, measure) == mean_rate(before, measure) } by {
    // A rate depends on nothing but these two totals.
    prove hits(after, measure) == hits(before, measure),
      trials(after, measure) == trials(before, measure)
  }
}

pub proof fn more_hours_never_raise_a_score(
  young: Video,
  older: Video,
  averages: Averages,
  weights: Weights,
) {
  require older == Video { ..young, age_hours: older.age_hours }
  require young.age_hours is some(less) and older.age_hours is some(more) and less <= more

  claim Breakdown.of(older, averages, weights).total()
    <= Breakdown.of(young, averages, weights).total()

  fresh = Breakdown.of(young, averages, weights)
  if young.age_hours is some(low) and older.age_hours is some(high) {
    share_grows(fresh.play_points + fresh.completion_points, low, high, weights.half_fade_hours)
  }
}

proof fn share_grows(points: Int, less: Int, more: Int, rest: Int) {
  require points >= 0, 0 <= less <= more, rest > 0

  claim points * less / (less + rest) <= points * more / (more + rest)
}
