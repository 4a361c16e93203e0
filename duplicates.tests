import random

fn repeat_among(ids: [u64], group_size: Size) -> VideoId? {
  videos = ids.map(id => Video { id: VideoId(id), creator: 1, category: 1 })
  groups = videos.chunks(group_size).list()
  prints = groups.map(fingerprints_of)
  repeated_id(groups, prints.map(group => group.buckets[..]))
}

fn fingerprints_of(videos: [Video]) -> Fingerprints {
  var prints = Fingerprints.new(videos.size)
  for video in videos { prints.add(video.id) }
  prints
}

// Multiplies by the inverse of the hash's multiplier.
fn id_with_hash(wanted: u64) -> u64 { wanted *% 0xf1de_83e1_9937_733d }

test "the lowest repeated id is found, within a group or across groups" (seed: u64) {
  var rng = random.new(seed)
  var ids = List.filled_by(rng.between(1, 300), _ => rng.next())
  repeats = List.filled_by(rng.below(4), _ => ids[rng.below(ids.size)])
  ids.extend(repeats)
  rng.shuffle(edit ids)
  expect repeat_among(ids, rng.between(30, 300)) == repeats.min().map(id => VideoId(id))
}

test "ids that share a bucket and a fingerprint aren't taken for duplicates" {
  var ids = List.filled_by(each(2, max_searches + 1, 300), at => id_with_hash(u64(at)))
  expect ids.all(id => bucket_of(VideoId(id)) == 0 and fingerprint(VideoId(id)) == 0)
  expect repeat_among(ids, 50) is none

  ids.push(ids[1])
  expect repeat_among(ids, 50) == VideoId(ids[1])
}
