import random
import ./averages { Averages }
import ./tests/samples { any_videos }
import ./tests/tallies { tally_of }

test "the shards' totals give the averages that tallying each video does" (seed: u64) {
  var rng = random.new(seed)
  videos = any_videos(edit rng, rng.below(100))
  shard_size = rng.between(10, 100)
  shards = split(videos, shard_size)
  var prints = Fingerprints.new(shards)
  surveys = of_each(shards, shard_size, edit prints, proof_only(videos))

  averages = category_averages(surveys, proof_only(videos))
  for id, peers in videos.group_by(video => video.category) {
    expect averages.get(id) == Averages.of(tally_of(peers), tally_of(videos))
  }
}
