// Laws about dislikes, age and new categories. This file is only here for its proofs.

import ./averages { Averages, Rate, full_rate }
import ./catalog { Catalog }
import ./definition {
  Measure, averages_for, hits, in_category, known_ages, mean_age, mean_rate, score_of, total_hours,
  trials,
}
import ./rules { Rules }
import ./score { Breakdown, Weights, rate_points, score_with }
import ./video {
  CategoryId, Evidence, Video, VideoId, dislike_evidence, exposure, fallback_dislike_evidence,
}

// Whichever counts are missing, a video pays for its own dislikes. Its rate of them is never taken
// to be lower than if it had been played `most` times, where none of its counts is above that.
pub proof fn dislikes_are_paid_for(catalog: Catalog, at: Int, most: u32, weights: Weights) {
  require 0 <= at < catalog.videos.size, has_no_count_above(catalog.videos[at], most)

  claim catalog.explain(at, weights).dislike_penalty
    >= weights.dislike * payable_dislikes(catalog.videos[at]) / (most + weights.prior_trials)

  (video, prior) = (catalog.videos[at], weights.prior_trials)
  averages = averages_for(catalog.videos, video.category)
  prove catalog.explain(at, weights) == Breakdown.of(video, averages, weights)

  hits_are_paid_for(dislike_evidence(video), most, averages.dislike_rate, weights.dislike, prior)
  hits_are_paid_for(
    fallback_dislike_evidence(video),
    most,
    averages.dislike_rate,
    weights.dislike,
    prior,
  )
}

proof fn hits_are_paid_for(evidence: Evidence, most: u32, average: Rate, weight: u16, prior: u16) {
  require evidence.trials <= most, prior > 0

  claim rate_points(evidence, average, weight, prior) >= weight * evidence.hits / (most + prior)
}

spec fn has_no_count_above(video: Video, most: Int) -> Bool {
  (video.showings else 0) <= most
    and (video.plays else 0) <= most
    and (video.finishes else 0) <= most
    and (video.dislikes else 0) <= most
}

// A video that's known to have been played pays for at most one dislike for each play.
spec fn payable_dislikes(video: Video) -> Int {
  dislikes = video.dislikes else 0
  if video.plays is some(plays) and plays > 0 { min(dislikes, plays) } else { dislikes }
}

// A video that many have disliked doesn't pass for an untried one. Its bonus is at most that for as
// many showings.
pub proof fn dislikes_wear_off_the_bonus(catalog: Catalog, at: Int, weights: Weights) {
  require 0 <= at < catalog.videos.size

  spec bonus = catalog.explain(at, weights).uncertainty_bonus
  spec (whole, prior) = (Int(weights.uncertainty), Int(weights.prior_trials))

  claim bonus * bonus * ((catalog.videos[at].dislikes else 0) + prior) <= whole * whole * prior

  video = catalog.videos[at]
  prove bonus == (whole * whole * prior / (exposure(video) + prior)).isqrt()
}

// Nor does it pass for a newcomer, by its dislikes or by any other count.
pub proof fn a_newcomer_has_no_large_count(
  catalog: Catalog,
  rules: Rules,
  blocked: Set<VideoId>,
  weights: Weights,
) {
  claim every pick in catalog.fill(rules, blocked, weights) {
    if pick.is_newcomer { has_no_count_above(pick.video, rules.newcomer_max_showings) }
  }
}

// With everything else equal, extra dislikes on any videos raise no video's score. That counts the
// change to the averages that the catalog has added up.
pub proof fn a_dislike_never_raises_a_score(
  before: Catalog,
  after: Catalog,
  at: Int,
  weights: Weights,
) {
  require are_more_disliked(before.videos, after.videos), 0 <= at < before.videos.size

  claim after.scores(weights)[at] <= before.scores(weights)[at]
  claim after.explain(at, weights).total() <= before.explain(at, weights).total()

  category = before.videos[at].category
  peers_are_more_disliked(before.videos, after.videos, category)
  only_the_dislike_rate_grows(before.videos, after.videos)
  only_the_dislike_rate_grows(
    in_category(before.videos, category),
    in_category(after.videos, category),
  )
  more_dislikes_never_raise_a_score(
    before.videos[at],
    after.videos[at],
    averages_for(before.videos, category),
    averages_for(after.videos, category),
    weights,
  )
}

// They're the same videos, except that some known counts of dislikes may be higher.
pub spec fn are_more_disliked(before: [Video], after: [Video]) -> Bool {
  before.size == after.size and every at, video in before { is_more_disliked(video, after[at]) }
}

spec fn is_more_disliked(before: Video, after: Video) -> Bool {
  after == before
    or (after == Video { ..before, dislikes: after.dislikes }
      and before.dislikes is some(fewer)
      and after.dislikes is some(more)
      and fewer <= more)
}

proof fn peers_are_more_disliked(before: [Video], after: [Video], category: CategoryId) {
  require are_more_disliked(before, after)

  claim are_more_disliked(in_category(before, category), in_category(after, category))

  if before.size == 0 { return }
  last = before.size - 1
  peers_are_more_disliked(before[..last], after[..last], category)
}

proof fn only_the_dislike_rate_grows(before: [Video], after: [Video]) {
  require are_more_disliked(before, after)

  claim hits(after, :play) == hits(before, :play)
  claim trials(after, :play) == trials(before, :play)
  claim hits(after, :completion) == hits(before, :completion)
  claim trials(after, :completion) == trials(before, :completion)
  claim hits(after, :dislike) >= hits(before, :dislike)
  claim trials(after, :dislike) == trials(before, :dislike)
  claim mean_rate(after, :dislike) >= mean_rate(before, :dislike)
  claim mean_age(after) == mean_age(before)

  prove total_hours(after) == total_hours(before), known_ages(after) == known_ages(before)
}

// If `after` is the same as `before`, this says that a video doesn't gain when others are disliked.
pub proof fn more_dislikes_never_raise_a_score(
  before: Video,
  after: Video,
  averages_before: Averages,
  averages_after: Averages,
  weights: Weights,
) {
  require is_more_disliked(before, after)
  require only_more_disliked(averages_before, averages_after)

  claim Breakdown.of(after, averages_after, weights).total()
    <= Breakdown.of(before, averages_before, weights).total()

  points_grow_with_the_rate(
    dislike_evidence(before),
    dislike_evidence(after),
    averages_before.dislike_rate,
    averages_after.dislike_rate,
    weights.dislike,
    weights.prior_trials,
  )
  points_grow_with_the_rate(
    fallback_dislike_evidence(before),
    fallback_dislike_evidence(after),
    averages_before.dislike_rate,
    averages_after.dislike_rate,
    weights.dislike,
    weights.prior_trials,
  )
  bonus_shrinks(exposure(before), exposure(after), weights.uncertainty, weights.prior_trials)
}

proof fn bonus_shrinks(less: u32, more: u32, weight: u16, prior: u16) {
  require less <= more, prior > 0

  spec dividend = Int(weight) * weight * prior

  claim (dividend / (more + prior)).isqrt() <= (dividend / (less + prior)).isqrt()
}

// The trials may grow too, once every one of them is a hit.
proof fn points_grow_with_the_rate(
  fewer: Evidence,
  more: Evidence,
  lower: Rate,
  higher: Rate,
  weight: u16,
  prior_trials: u16,
) {
  require fewer.trials == more.trials or fewer.trials <= more.trials == more.hits
  require fewer.hits <= more.hits, lower <= higher, prior_trials > 0

  claim rate_points(fewer, lower, weight, prior_trials)
    <= rate_points(more, higher, weight, prior_trials)

  (low, high) = (weight * lower / full_rate, weight * higher / full_rate)
  prove 0 <= low <= high <= weight
}

spec fn only_more_disliked(before: Averages, after: Averages) -> Bool {
  after == Averages { ..before, dislike_rate: after.dislike_rate }
    and after.dislike_rate >= before.dislike_rate
}

// With everything else equal, a video of known age never gains as it, or any other, grows older.
pub proof fn growing_older_never_raises_a_score(
  before: Catalog,
  after: Catalog,
  at: Int,
  weights: Weights,
) {
  require differ_only_in_age(before.videos, after.videos), 0 <= at < before.videos.size
  require before.videos[at].age_hours is some(less)
    and after.videos[at].age_hours is some(more)
    and less <= more

  claim after.scores(weights)[at] <= before.scores(weights)[at]
  claim after.explain(at, weights).total() <= before.explain(at, weights).total()

  (young, older) = (before.videos[at], after.videos[at])
  peers_differ_only_in_age(before.videos, after.videos, young.category)
  ages_change_no_rate(before.videos, after.videos)
  ages_change_no_rate(
    in_category(before.videos, young.category),
    in_category(after.videos, young.category),
  )
  (earlier, later) =
    (averages_for(before.videos, young.category), averages_for(after.videos, young.category))
  more_hours_never_raise_a_score(young, older, earlier, weights)
  prove score_of(older, after.videos, weights) <= score_of(young, before.videos, weights)
}

pub spec fn differ_only_in_age(before: [Video], after: [Video]) -> Bool {
  before.size == after.size and every at, video in before {
    after[at] == Video { ..video, age_hours: after[at].age_hours }
  }
}

proof fn peers_differ_only_in_age(before: [Video], after: [Video], category: CategoryId) {
  require differ_only_in_age(before, after)

  claim differ_only_in_age(in_category(before, category), in_category(after, category))

  last = before.size - 1
  if last >= 0 {
    peers_differ_only_in_age(before[..last], after[..last], category)
  }
}

proof fn ages_change_no_rate(before: [Video], after: [Video]) {
  require differ_only_in_age(before, after)

  // A rate depends on nothing but these two totals.
  claim every measure: Measure {
    hits(after, measure) == hits(before, measure)
      and trials(after, measure) == trials(before, measure)
  }
}

pub proof fn more_hours_never_raise_a_score(
  young: Video,
  older: Video,
  averages: Averages,
  weights: Weights,
) {
  require older == Video { ..young, age_hours: older.age_hours }
  require young.age_hours is some(less) and older.age_hours is some(more) and less <= more

  claim Breakdown.of(older, averages, weights).total()
    <= Breakdown.of(young, averages, weights).total()

  fresh = Breakdown.of(young, averages, weights)
  if young.age_hours is some(low) and older.age_hours is some(high) {
    share_grows(fresh.play_points + fresh.completion_points, low, high, weights.half_fade_hours)
  }
}

proof fn share_grows(points: Int, less: Int, more: Int, rest: Int) {
  require points >= 0, 0 <= less <= more, rest > 0

  claim points * less / (less + rest) <= points * more / (more + rest)
}

// Each trial moves a category's rate at most 0.1 percentage points from the whole catalog's.
pub proof fn few_trials_barely_move_an_average(videos: [Video], category: CategoryId) {
  spec (peers, typical) = (in_category(videos, category), averages_for(videos, category))
  spec overall = own_averages(videos)

  claim is_near(typical.play_rate, overall.play_rate, trials(peers, :play))
  claim is_near(typical.completion_rate, overall.completion_rate, trials(peers, :completion))
  claim is_near(typical.dislike_rate, overall.dislike_rate, trials(peers, :dislike))
}

// Rounding down can lose less than one 32,768th more.
spec fn is_near(rate: Rate, overall: Rate, count: Int) -> Bool {
  1000 * (rate - overall) <= count * full_rate and 1000 * (overall - rate - 1) < count * full_rate
}

// The averages of just these videos, however few trials they have.
spec fn own_averages(videos: [Video]) -> Averages {
  Averages {
    play_rate: mean_rate(videos, :play),
    completion_rate: mean_rate(videos, :completion),
    dislike_rate: mean_rate(videos, :dislike),
    age_hours: mean_age(videos) else 0,
  }
}

// A few viewers can't lift or sink a whole category. Each of its videos scores about what it would
// at the whole catalog's rates.
pub proof fn few_viewers_barely_move_a_score(catalog: Catalog, at: Int, weights: Weights) {
  require 0 <= at < catalog.videos.size

  spec video = catalog.videos[at]
  spec peers = in_category(catalog.videos, video.category)
  spec typical = averages_for(catalog.videos, video.category)
  spec overall = Averages { ..own_averages(catalog.videos), age_hours: typical.age_hours }

  claim gap(catalog.scores(weights)[at], score_with(video, overall, weights))
    <= leeway(weights.play, trials(peers, :play))
      + leeway(weights.completion, trials(peers, :completion))
      + leeway(weights.dislike, trials(peers, :dislike))

  // The two scores differ only in their averages.
  prove catalog.scores(weights)[at] == score_with(video, typical, weights)
  few_trials_barely_move_an_average(catalog.videos, video.category)
  near_rates_give_near_scores(
    video,
    typical,
    overall,
    (trials(peers, :play), trials(peers, :completion), trials(peers, :dislike)),
    weights,
  )
}

spec fn gap(a: Int, b: Int) -> Int { (a - b).abs() }

// A thousandth of the weight for each trial, and 3 points for rounding.
spec fn leeway(weight: u16, count: Int) -> Int { weight * count / 1000 + 3 }

proof fn near_rates_give_near_scores(
  video: Video,
  typical: Averages,
  overall: Averages,
  counts: (Int, Int, Int),
  weights: Weights,
) {
  require is_near(typical.play_rate, overall.play_rate, counts.0)
  require is_near(typical.completion_rate, overall.completion_rate, counts.1)
  require is_near(typical.dislike_rate, overall.dislike_rate, counts.2)
  require typical.age_hours == overall.age_hours

  claim gap(score_with(video, typical, weights), score_with(video, overall, weights))
    <= leeway(weights.play, counts.0)
      + leeway(weights.completion, counts.1)
      + leeway(weights.dislike, counts.2)

  prior = weights.prior_trials
  points_are_near(typical.play_rate, overall.play_rate, counts.0, weights.play, prior)
  points_are_near(
    typical.completion_rate, overall.completion_rate, counts.1, weights.completion, prior,
  )
  points_are_near(typical.dislike_rate, overall.dislike_rate, counts.2, weights.dislike, prior)

  (a, b) = (Breakdown.of(video, typical, weights), Breakdown.of(video, overall, weights))
  fading_widens_no_gap(
    a.play_points + a.completion_points,
    b.play_points + b.completion_points,
    video.age_hours else typical.age_hours,
    weights.half_fade_hours,
  )
}

proof fn points_are_near(rate: Rate, overall: Rate, count: Int, weight: u16, prior: u16) {
  require is_near(rate, overall, count), prior > 0

  claim every evidence: Evidence {
    gap(rate_points(evidence, rate, weight, prior), rate_points(evidence, overall, weight, prior))
      <= leeway(weight, count)
  } by {
    (a, b) = (Int(weight) * rate / full_rate, Int(weight) * overall / full_rate)
    pooling_widens_no_gap(a, b, Int(weight) * evidence.hits, evidence.trials, prior)
  }
}

proof fn pooling_widens_no_gap(a: Int, b: Int, own: Int, count: Int, prior: Int) {
  require a >= 0, b >= 0, own >= 0, count >= 0, prior > 0

  claim gap((own + a * prior) / (count + prior), (own + b * prior) / (count + prior)) <= gap(a, b)
}

proof fn fading_widens_no_gap(a: Int, b: Int, age: Int, half_fade: Int) {
  require a >= 0, b >= 0, age >= 0, half_fade > 0

  claim gap(a - a * age / (age + half_fade), b - b * age / (age + half_fade)) <= gap(a, b)
}

// With 1,000 trials for each rate, a category's videos are scored by its own rates alone.
pub proof fn enough_trials_count_in_full(catalog: Catalog, at: Int, weights: Weights) {
  require 0 <= at < catalog.videos.size

  spec video = catalog.videos[at]
  spec peers = in_category(catalog.videos, video.category)
  spec age_hours = mean_age(peers) else own_averages(catalog.videos).age_hours

  require trials(peers, :play) >= 1000, trials(peers, :completion) >= 1000
  require trials(peers, :dislike) >= 1000

  claim catalog.explain(at, weights)
    == Breakdown.of(video, Averages { ..own_averages(peers), age_hours }, weights)
}
