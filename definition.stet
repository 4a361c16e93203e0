// What a score is, in terms of the videos alone. The catalog is proved to agree with this.

import ./averages { Averages, Rate, enough_trials, full_rate }
import ./score { Breakdown, Weights, score_with }
import ./video { CategoryId, Evidence, Video }

// The score of one of the videos.
pub spec fn score_of(video: Video, videos: [Video], weights: Weights) -> Int {
  score_with(video, averages_for(videos, video.category), weights)
}

pub spec fn breakdown_of(video: Video, videos: [Video], weights: Weights) -> Breakdown {
  opaque

  claim result.total() == score_of(video, videos, weights)

  Breakdown.of(video, averages_for(videos, video.category), weights)
}

pub spec fn averages_for(videos: [Video], category: CategoryId) -> Averages {
  opaque

  peers = in_category(videos, category)
  Averages {
    play_rate: category_rate(peers, videos, :play),
    completion_rate: category_rate(peers, videos, :completion),
    dislike_rate: category_rate(peers, videos, :dislike),
    age_hours: mean_age(peers) else mean_age(videos) else 0,
  }
}

pub spec fn in_category(videos: [Video], category: CategoryId) -> [Video] {
  videos.filter(video => video.category == category)
}

pub spec type Measure = play | completion | dislike

pub spec fn Measure.of(self, each: Video) -> Evidence {
  match self {
    :play => video.play_evidence(each)
    :completion => video.completion_evidence(each)
    :dislike => video.dislike_evidence(each)
  }
}

// If the peers have too few trials, the missing ones are made up at the rate of all the videos.
pub spec fn category_rate(peers: [Video], videos: [Video], measure: Measure) -> Rate {
  missing = enough_trials - trials(peers, measure)
  if missing <= 0 { return mean_rate(peers, measure) }
  made_up = Int(mean_rate(videos, measure)) * missing
  u16((hits(peers, measure) * full_rate + made_up) / enough_trials)
}

pub spec fn mean_rate(videos: [Video], measure: Measure) -> Rate {
  if trials(videos, measure) == 0 { return 0 }
  u16(hits(videos, measure) * full_rate / trials(videos, measure))
}

pub spec fn mean_age(videos: [Video]) -> u32? {
  if known_ages(videos) == 0 { return none }
  u32(total_hours(videos) / known_ages(videos))
}

pub spec fn hits(videos: [Video], measure: Measure) -> Int {
  claim 0 <= result <= trials(videos, measure)

  videos.sum(video => Int(measure.of(video).hits))
}

pub spec fn trials(videos: [Video], measure: Measure) -> Int {
  videos.sum(video => Int(measure.of(video).trials))
}

pub spec fn total_hours(videos: [Video]) -> Int {
  claim 0 <= result <= u32.max_value() * known_ages(videos)

  videos.sum(video => Int(video.age_hours else 0))
}

pub spec fn known_ages(videos: [Video]) -> Int {
  videos.sum(video => Int(video.age_hours is not none))
}
