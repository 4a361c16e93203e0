// Why no repeated id gets past the buckets and the filter.

part of duplicates

spec fn prints_in(videos: [Video], bucket: Int) -> [u32] {
  videos.filter(video => bucket_of(video.id) == bucket).map(video => fingerprint(video.id))
}

// Keeping `kept` of an id's `count` uses makes none up, and loses none if the id repeats.
spec fn keeps(kept: Int, count: Int, shards: [[Video]], id: VideoId) -> Bool {
  kept <= count and (kept == count or count_in_shards(shards, id) <= 1)
}

spec fn has_the_repeats(ids: [u64], shards: [[Video]]) -> Bool {
  every id: VideoId {
    keeps(ids.count_of(u64(id)), count_in_shards(shards, id), shards, id)
  }
}

spec fn count_in_lists(lists: [[u32]], print: u32) -> Int {
  lists.sum(list => list.count_of(print))
}

spec fn is_traced(print: u32, lists: [[u32]], suspects: [Int]) -> Bool {
  count_in_lists(lists, print) <= 1
    or every number, list in lists { list.count_of(print) == 0 or suspects.has(number) }
}

spec fn seems_to_have(filter: [u64], print: u32) -> Bool {
  opaque

  word = filter.get(Int(print) & (filter.size - 1)) else return false
  has_bits(word, bit_patterns[print >> 22])
}

spec fn has_bits(word: u64, bits: u64) -> Bool {
  opaque

  (bits & ~word) == 0
}

proof fn setting_bits_loses_none(word: u64, more: u64) {
  claim has_bits(word | more, more)
  claim every bits: u64 {
    if has_bits(word, bits) { has_bits(word | more, bits) }
  }
}

// The filter and the hits count a fingerprint up to two, and may count too high.
spec fn times_noted(print: u32, filter: [u64], hits: [u32]) -> Int {
  if not seems_to_have(filter, print) { 0 } else if hits.has(print) { 2 } else { 1 }
}

spec fn is_noted(print: u32, times: Int, filter: [u64], hits: [u32]) -> Bool {
  times_noted(print, filter, hits) >= min(times, 2)
}

proof fn an_id_leaves_its_print(videos: [Video], id: VideoId) {
  claim count_with_id(videos, id) <= prints_in(videos, bucket_of(id)).count_of(fingerprint(id))

  if not videos.is_empty() { an_id_leaves_its_print(videos[..videos.size - 1], id) }
}

proof fn repeated_ids_repeat_their_prints(
  shards: [[Video]],
  lists: [[u32]],
  bucket: Int,
  id: VideoId,
) {
  require lists.size == shards.size
  require every shard, list in lists { list == prints_in(shards[shard], bucket) }

  claim count_in_shards(shards, id) <= count_in_lists(lists, fingerprint(id))
    or bucket_of(id) != bucket

  if shards.is_empty() { return }
  last = shards.size - 1
  repeated_ids_repeat_their_prints(shards[..last], lists[..last], bucket, id)
  an_id_leaves_its_print(shards[last], id)
}
