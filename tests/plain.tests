// The plain version: slow, obvious, and sharing only its types with the package.

import shelf { Breakdown, Video, Weights }

type Measure = play | completion | dislike

// Returns the hits and the trials.
fn counts(video: Video, measure: Measure) -> (Int, Int) {
  pair = match measure {
    :play => (video.plays, video.showings)
    :completion => (video.finishes, video.plays)
    :dislike => (video.dislikes, video.plays)
  }

  hits = pair.0 else return (0, 0)
  trials = pair.1 else return (0, 0)
  (Int(min(hits, trials)), Int(trials))
}

// Divides one total by another, over the video's category, or else over all the videos.
fn average(video: Video, videos: [Video], fraction: fn(Video) -> (Int, Int)) -> Int {
  peers = videos.filter(other => other.category == video.category)
  if peers.any(other => fraction(other).1 > 0) {
    peers.sum(other => fraction(other).0) / peers.sum(other => fraction(other).1)
  } else if videos.any(other => fraction(other).1 > 0) {
    videos.sum(other => fraction(other).0) / videos.sum(other => fraction(other).1)
  } else {
    0
  }
}

fn points(video: Video, videos: [Video], measure: Measure, weight: Int, prior: Int) -> Int {
  rate =
    average(video, videos, other => (counts(other, measure).0 * 32_768, counts(other, measure).1))
  (hits, trials) = counts(video, measure)
  (weight * hits + prior * (weight * rate / 32_768)) / (trials + prior)
}

fn times_seen(video: Video) -> Int {
  var most = 0
  for count in [video.showings, video.plays, video.finishes] {
    if count is some(known) and known > most { most = known }
  }

  most
}

pub fn breakdown(video: Video, videos: [Video], weights: Weights) -> Breakdown {
  prior = Int(weights.prior_trials)
  play_points = points(video, videos, :play, weights.play, prior)
  completion_points = points(video, videos, :completion, weights.completion, prior)
  age = if video.age_hours is some(hours) {
    Int(hours)
  } else {
    average(video, videos, other => if other.age_hours is some(known) {
      (Int(known), 1)
    } else {
      (0, 0)
    })
  }

  Breakdown {
    play_points,
    completion_points,
    uncertainty_bonus: (
      Int(weights.uncertainty).pow(2) * prior / (prior + times_seen(video))
    ).isqrt(),
    age_penalty: (play_points + completion_points) * age / (age + weights.half_fade_hours),
    dislike_penalty: points(video, videos, :dislike, weights.dislike, prior),
  }
}

pub fn score(video: Video, videos: [Video], weights: Weights) -> Int {
  parts = breakdown(video, videos, weights)
  gains = parts.play_points + parts.completion_points + parts.uncertainty_bonus
  gains - (parts.age_penalty + parts.dislike_penalty)
}
