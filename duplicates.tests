import random

fn repeat_among(ids: [u64], shard_size: Size) -> VideoId? {
  videos = ids.map(id => Video { id: VideoId(id), creator: 1, category: 1 })
  shards = videos.chunks(shard_size).list()
  var prints = Fingerprints.new(shards)
  for at, shard in shards {
    add_ids(
      edit prints.sizes[at],
      edit prints.space.chunk(at, prints.space_per_shard),
      shard,
      proof_only([]),
    )
  }

  // These few ids would otherwise just be sorted.
  filtered = lowest_repeat(suspect_ids(shards, prints))
  expect repeated_id(shards, prints) == filtered
  filtered
}

// Multiplies by the inverse of the hash's multiplier.
fn id_with_hash(wanted: u64) -> u64 { wanted *% 0xf1de_83e1_9937_733d }

test "the lowest repeated id is found, within a shard or across shards" (seed: u64) {
  var rng = random.new(seed)
  var ids = List.filled_by(rng.between(1, 300), _ => rng.next())
  repeats = List.filled_by(rng.below(4), _ => ids[rng.below(ids.size)])
  ids.extend(repeats)
  rng.shuffle(edit ids)
  expect repeat_among(ids, rng.between(30, 300)) == repeats.min().map(id => VideoId(id))
}

test "ids that share a bucket and a fingerprint aren't taken for duplicates" {
  var ids = List.filled_by(each(2, max_searches + 1, 300), at => id_with_hash(u64(at)))
  expect ids.all(id => bucket_of(VideoId(id)) == 0 and fingerprint(VideoId(id)) == 0)

  // Shards of 50 overflow the bucket, and shards of 4 don't.
  shard_size = each(4, 50)
  expect repeat_among(ids, shard_size) is none

  ids.push(ids[1])
  expect repeat_among(ids, shard_size) == VideoId(ids[1])
}
