// Making a catalog, and its scores.

import random
import shelf { Catalog, DuplicateId, Video, VideoId, Weights }
import ./fixtures { the_ten }
import ./plain
import ./samples { any_videos, any_weights }

test "two videos can't share an id" {
  videos = [7, 3, 9, 7].map(id => Video { id: VideoId(id), creator: 1, category: 1 })
  expect Catalog.new(videos) fails DuplicateId { id: 7 }
}

test "the lowest of several repeated ids is named" {
  videos = [9, 3, 9, 3, 7].map(id => Video { id: VideoId(id), creator: 1, category: 1 })
  expect Catalog.new(videos) fails DuplicateId { id: 3 }
  expect "{DuplicateId { id: 3 }}" == "more than one video has the id 3"
}

test "the ten videos have the scores that the worked cases rely on" {
  expect Catalog.new(the_ten).scores()
    == [16_483, 14_811, 13_139, 3104, 13_124, 13_298, 13_476, 15_026, 13_386, -22_879]
}

test "every breakdown is the plain version's" (seed: u64, count: u8) {
  var rng = random.new(seed)
  videos = any_videos(edit rng, count % 50)
  weights = any_weights(edit rng)
  catalog = Catalog.new(videos)
  for position, video in videos {
    expect catalog.explain(position, weights) == plain.breakdown(video, videos, weights)
    expect catalog.explain(position, weights).total() == plain.score(video, videos, weights)
  }
}

test "the vector scores are the plain version's" (seed: u64, count: u8) {
  var rng = random.new(seed)
  videos = any_videos(edit rng, count % 50)
  weights = any_weights(edit rng)
  expect Catalog.new(videos).scores(weights) == plain_scores(videos, weights)
}

test "the vector scores are the breakdowns' totals, for a catalog of any size" (seed: u64) {
  var rng = random.new(seed)
  catalog = Catalog.new(any_videos(edit rng, rng.below(300)))
  weights = any_weights(edit rng)
  expect catalog.scores(weights)
    == List.filled_by(catalog.videos.size, at => i32(catalog.explain(at, weights).total()))
}

test "the vector scores are exact at the ends of every range" {
  ends: [u32?; 4] = [none, 0, 1, u32.max_value()]
  catalog = Catalog.new(List.filled_by(1024, n => Video {
    id: VideoId(n),
    creator: 1,
    category: 1,
    age_hours: ends[n % 4],
    showings: ends[n / 4 % 4],
    plays: ends[n / 16 % 4],
    finishes: ends[n / 64 % 4],
    dislikes: ends[n / 256],
  }))

  weight = u16(each(0, 1, 65_535))
  weights = Weights {
    play: weight,
    completion: weight,
    dislike: weight,
    uncertainty: weight,
    prior_trials: each(1, 65_535),
    half_fade_hours: each(1, u32.max_value()),
  }

  for position, score in catalog.scores(weights) {
    expect score == catalog.explain(position, weights).total()
  }
}

test "the vector bonus is exact where it steps down by a point" (seed: u64) {
  var rng = random.new(seed)
  weights = any_weights(edit rng)
  bonus = rng.between(1, max(1, weights.uncertainty))
  step =
    Int(weights.uncertainty).pow(2) * weights.prior_trials / bonus.pow(2) - weights.prior_trials
  videos = [step - 1, step, step + 1]
    .filter_map(showings => u32.of(showings))
    .map(showings => Video { id: VideoId(showings), creator: 1, category: 1, showings })

  expect Catalog.new(videos).scores(weights) == plain_scores(videos, weights)
}

test "a video that's often shown and never played keeps its category's completion points" {
  hit = the_ten[0]
  ignored = Video { ..hit, id: 9, showings: 1_000_000, plays: 0, finishes: 0 }
  parts = Catalog.new(the_ten + [ignored]).explain(10)
  expect parts.play_points == 0
  expect parts.completion_points == 12_390  // 20,000 * 2,540 / 4,100
  expect parts.total() == 10_157
}

fn plain_scores(videos: [Video], weights: Weights) -> List<i32> {
  videos.map(video => i32(plain.score(video, videos, weights)))
}
