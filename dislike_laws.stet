// What dislikes are proved to do to a video.

part proofs/dislikes

import ./averages { Averages, Rate, full_rate }
import ./catalog { Catalog }
import ./definition {
  averages_for, hits, in_category, known_ages, mean_age, mean_rate, total_hours, trials,
}
import ./rules { Rules }
import ./score { Breakdown, Weights, rate_points }
import ./video {
  CategoryId, Evidence, Video, VideoId, dislike_evidence, exposure, fallback_dislike_evidence,
}

// With everything else equal, extra dislikes on any videos raise no video's score. That counts the
// change to the averages that the catalog has added up.
pub proof fn a_dislike_never_raises_a_score(
  before: Catalog,
  after: Catalog,
  at: Int,
  weights: Weights,
) {
  require are_more_disliked(before.videos, after.videos), 0 <= at < before.videos.size

  claim after.scores(weights)[at] <= before.scores(weights)[at]
  claim after.explain(at, weights).total() <= before.explain(at, weights).total()

  category = before.videos[at].category
  peers_are_more_disliked(before.videos, after.videos, category)
  only_the_dislike_rate_grows(before.videos, after.videos)
  only_the_dislike_rate_grows(
    in_category(before.videos, category),
    in_category(after.videos, category),
  )
  dislikes_only_lower_the_formula(
    before.videos[at],
    after.videos[at],
    averages_for(before.videos, category),
    averages_for(after.videos, category),
    weights,
  )
}

// They're the same videos, except that some known counts of dislikes may be higher.
pub spec fn are_more_disliked(before: [Video], after: [Video]) -> Bool {
  before.size == after.size and every at, video in before { is_more_disliked(video, after[at]) }
}

spec fn is_more_disliked(before: Video, after: Video) -> Bool {
  after == before
    or (after == Video { ..before, dislikes: after.dislikes }
      and before.dislikes is some(fewer)
      and after.dislikes is some(more)
      and fewer <= more)
}

// Whichever counts are missing, a video pays for its own dislikes. Its rate of them is never taken
// to be lower than if it had been played `most` times, where none of its counts is above that.
pub proof fn dislikes_are_paid_for(catalog: Catalog, at: Int, most: u32, weights: Weights) {
  require 0 <= at < catalog.videos.size, has_no_count_above(catalog.videos[at], most)

  claim catalog.explain(at, weights).dislike_penalty
    >= weights.dislike * payable_dislikes(catalog.videos[at]) / (most + weights.prior_trials)

  (video, prior) = (catalog.videos[at], weights.prior_trials)
  averages = averages_for(catalog.videos, video.category)
  prove catalog.explain(at, weights) == Breakdown.of(video, averages, weights)

  hits_are_paid_for(dislike_evidence(video), most, averages.dislike_rate, weights.dislike, prior)
  hits_are_paid_for(
    fallback_dislike_evidence(video),
    most,
    averages.dislike_rate,
    weights.dislike,
    prior,
  )
}

spec fn has_no_count_above(video: Video, most: Int) -> Bool {
  (video.showings else 0) <= most
    and (video.plays else 0) <= most
    and (video.finishes else 0) <= most
    and (video.dislikes else 0) <= most
}

// A video that's known to have been played pays for at most one dislike for each play.
spec fn payable_dislikes(video: Video) -> Int {
  dislikes = video.dislikes else 0
  if video.plays is some(plays) and plays > 0 { min(dislikes, plays) } else { dislikes }
}

// A video that many have disliked doesn't pass for an untried one. Its bonus is at most that for as
// many showings.
pub proof fn dislikes_wear_off_the_bonus(catalog: Catalog, at: Int, weights: Weights) {
  require 0 <= at < catalog.videos.size

  spec bonus = catalog.explain(at, weights).uncertainty_bonus
  spec (whole, prior) = (Int(weights.uncertainty), Int(weights.prior_trials))

  claim bonus * bonus * ((catalog.videos[at].dislikes else 0) + prior) <= whole * whole * prior

  video = catalog.videos[at]
  prove bonus == (whole * whole * prior / (exposure(video) + prior)).isqrt()
}

// Nor does it pass for a newcomer, by its dislikes or by any other count.
pub proof fn a_newcomer_has_no_large_count(
  catalog: Catalog,
  rules: Rules,
  blocked: Set<VideoId>,
  weights: Weights,
) {
  claim every pick in catalog.fill(rules, blocked, weights) {
    if pick.is_newcomer { has_no_count_above(pick.video, rules.newcomer_max_showings) }
  }
}
