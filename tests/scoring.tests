import random
import shelf { Catalog, DuplicateId, Video }
import ./plain
import ./samples { any_videos, any_weights }

test "two videos can't share an id" {
  videos = [7, 3, 9, 7].map(id => Video { id: shelf.VideoId(id), creator: 1, category: 1 })
  expect Catalog.new(videos) fails DuplicateId { id: 7 }
}

test "every breakdown is the plain version's" (seed: u64, count: u8) {
  var rng = random.new(seed)
  videos = any_videos(edit rng, count % 50)
  weights = any_weights(edit rng)
  catalog = Catalog.new(videos)
  for position, video in videos {
    expect catalog.explain(position, weights) == plain.breakdown(video, videos, weights)
    expect catalog.explain(position, weights).total() == plain.score(video, videos, weights)
  }
}
