import random
import ./averages { Averages, Tally }
import ./tests/samples { any_videos }

fn tally_of(videos: [Video]) -> Tally {
  var tally = Tally.new()
  for video in videos { tally = tally.plus(video) }
  tally
}

test "the shards' totals give the averages that tallying each video does" (seed: u64) {
  var rng = random.new(seed)
  videos = any_videos(edit rng, rng.below(100))
  shards = videos.chunks(rng.between(10, 100)).list()
  var prints = Fingerprints.new(shards)
  surveys = of_each(shards, edit prints)

  averages = category_averages(surveys)
  for id, peers in videos.group_by(video => video.category) {
    expect averages.get(id) == Averages.of(tally_of(peers), tally_of(videos))
  }
}
