// How far a category's first viewers are proved to move its averages and its scores.

part proofs/new_categories

import ./averages { Averages, Rate, full_rate }
import ./catalog { Catalog }
import ./definition { averages_for, in_category, mean_age, mean_rate, trials }
import ./score { Breakdown, Weights, rate_points, score_with }
import ./video { CategoryId, Evidence, Video }

// Each trial moves a category's rate at most 0.1 percentage points from the whole catalog's.
pub proof fn few_trials_barely_move_an_average(videos: [Video], category: CategoryId) {
  spec (peers, typical) = (in_category(videos, category), averages_for(videos, category))
  spec overall = own_averages(videos)

  claim is_near(typical.play_rate, overall.play_rate, trials(peers, :play))
  claim is_near(typical.completion_rate, overall.completion_rate, trials(peers, :completion))
  claim is_near(typical.dislike_rate, overall.dislike_rate, trials(peers, :dislike))
}

// Rounding down can lose less than one 32,768th more.
spec fn is_near(rate: Rate, overall: Rate, count: Int) -> Bool {
  1000 * (rate - overall) <= count * full_rate and 1000 * (overall - rate - 1) < count * full_rate
}

// The averages of just these videos, however few trials they have.
spec fn own_averages(videos: [Video]) -> Averages {
  Averages {
    play_rate: mean_rate(videos, :play),
    completion_rate: mean_rate(videos, :completion),
    dislike_rate: mean_rate(videos, :dislike),
    age_hours: mean_age(videos) else 0,
  }
}

// A few viewers can't lift or sink a whole category. Each of its videos scores about what it would
// at the whole catalog's rates.
pub proof fn few_viewers_barely_move_a_score(catalog: Catalog, at: Int, weights: Weights) {
  require 0 <= at < catalog.videos.size

  spec video = catalog.videos[at]
  spec peers = in_category(catalog.videos, video.category)
  spec typical = averages_for(catalog.videos, video.category)
  spec overall = Averages { ..own_averages(catalog.videos), age_hours: typical.age_hours }

  claim gap(catalog.scores(weights)[at], score_with(video, overall, weights))
    <= leeway(weights.play, trials(peers, :play))
      + leeway(weights.completion, trials(peers, :completion))
      + leeway(weights.dislike, trials(peers, :dislike))

  // The two scores differ only in their averages.
  prove catalog.scores(weights)[at] == score_with(video, typical, weights)
  few_trials_barely_move_an_average(catalog.videos, video.category)
  near_rates_give_near_scores(
    video,
    typical,
    overall,
    (trials(peers, :play), trials(peers, :completion), trials(peers, :dislike)),
    weights,
  )
}

spec fn gap(a: Int, b: Int) -> Int { (a - b).abs() }

// A thousandth of the weight for each trial, and 3 points for rounding.
spec fn leeway(weight: u16, count: Int) -> Int { weight * count / 1000 + 3 }

// With 1,000 trials for each rate, a category's videos are scored by its own rates alone.
pub proof fn enough_trials_count_in_full(catalog: Catalog, at: Int, weights: Weights) {
  require 0 <= at < catalog.videos.size

  spec video = catalog.videos[at]
  spec peers = in_category(catalog.videos, video.category)
  spec age_hours = mean_age(peers) else own_averages(catalog.videos).age_hours

  require trials(peers, :play) >= 1000, trials(peers, :completion) >= 1000
  require trials(peers, :dislike) >= 1000

  claim catalog.explain(at, weights)
    == Breakdown.of(video, Averages { ..own_averages(peers), age_hours }, weights)
}
