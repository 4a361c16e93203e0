import random
import ./tests/plain
import ./tests/samples { any_blocked, any_rules, any_videos, any_weights }

test "the shelf doesn't depend on how the catalog is divided among cores" (seed: u64) {
  var rng = random.new(seed)
  videos = any_videos(edit rng, rng.below(400))
  rules = any_rules(edit rng)
  blocked = any_blocked(edit rng, videos)
  weights = any_weights(edit rng)

  catalog = Catalog.in_shards(videos, rng.between(16, 400))
  scores = List.filled_by(videos.size, position => catalog.explain(position, weights).total())
  expect catalog.fill(rules, blocked, weights).map(pick => pick.video)
    == plain.fill(videos, scores, rules, blocked)
}
