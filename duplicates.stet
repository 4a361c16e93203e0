// Finds an id that two videos share, without sorting them all.
//
// Each id is hashed to a bucket and a fingerprint. Equal ids agree in both, so only a bucket in
// which a fingerprint repeats can hide a duplicate, and only its ids are sorted. Ids that were
// chosen to collide can do no worse than make every bucket suspect.
//
// This runs before the catalog's `Shard`s are complete, so each shard is given as its videos.

part proofs/fingerprints

import parallel
import sorted/numbers
import ./shard { max_shard_size }
import ./totals { max_videos }
import ./video { Video, VideoId }

const bucket_count = 256

// With more hits in its filter than this, a bucket is quicker to sort than to search for each.
const max_searches = 64

// Fewer videos than this are quicker to sort.
const min_videos_to_filter = 1 << 13

// How many of a shard's ids are in each bucket. Each bucket has an equal share of the shard's
// space, and one that overflows it is suspect.
pub type BucketSizes = [u32; bucket_count]

// The fingerprints of all the shards are in one list, since a large list gets huge pages.
pub data Fingerprints { sizes: List<BucketSizes>, space: List<u32>, space_per_shard: Size }

// No sum of their sizes can overflow.
pub spec fn are_small<T: Exact>(lists: [[T]]) -> Bool {
  claim if result { lists.sum(list => list.size) <= max_videos * max_shard_size }

  lists.size <= max_videos and every list in lists { list.size <= max_shard_size }
}

pub fn Fingerprints.new(shards: [[Video]]) -> Fingerprints {
  proved require are_small(shards)

  claim result.have_room_for(shards.size)

  // Five standard deviations leave a few catalogs in a thousand with a bucket that overflows.
  expected = (shards.first()?.size else 0).ceil_div(bucket_count)
  space_per_shard = bucket_count * (expected + 5 * expected.isqrt() + 4)
  Fingerprints {
    sizes: List.filled(shards.size, [0; bucket_count]),
    space: List.filled(shards.size * space_per_shard, 0),
    space_per_shard,
  }
}

pub spec fn Fingerprints.have_room_for(self, shard_count: Int) -> Bool {
  @sizes.size == shard_count
    and @space_per_shard % bucket_count == 0
    and @space.size == shard_count * @space_per_shard
}

// The fingerprints are those of these shards' videos.
pub spec fn Fingerprints.are_of(self, shards: [[Video]]) -> Bool {
  are_small(shards) and @have_room_for(shards.size) and every shard, videos in shards {
    are_printed(@sizes[shard], piece(@space, shard, @space_per_shard), videos)
  }
}

// Each bucket has the fingerprints of its videos, as far as they fit.
pub spec fn are_printed(sizes: BucketSizes, space: [u32], videos: [Video]) -> Bool {
  opaque

  claim if videos.is_empty() and sizes == [0; bucket_count] { result }

  capacity = space.size / bucket_count
  every bucket in 0..bucket_count {
    sizes[bucket] == prints_in(videos, bucket).size
      and (sizes[bucket] > capacity
        or prints_in(videos, bucket).is_prefix_of(piece(space, bucket, capacity)))
  }
}

// It's empty if the space has no such piece.
pub spec fn piece(space: [u32], number: Int, size: Int) -> [u32] {
  if not (0 <= number * size <= number * size + size <= space.size) { return [] }
  space[number * size..number * size + size]
}

pub spec fn count_with_id(videos: [Video], id: VideoId) -> Int {
  videos.count(video => video.id == id)
}

pub proof fn ids_differ(videos: [Video], earlier: Int, later: Int) {
  require 0 <= earlier < later < videos.size, count_with_id(videos, videos[later].id) <= 1

  claim videos[earlier].id != videos[later].id
}

pub proof fn an_id_names_one_video(videos: [Video], video: Video, position: Int) {
  require videos.has(video), 0 <= position < videos.size, count_with_id(videos, video.id) <= 1

  claim if videos[position].id == video.id { videos[position] == video }
}

pub spec fn count_in_shards(shards: [[Video]], id: VideoId) -> Int {
  shards.sum(videos => count_with_id(videos, id))
}

// Adds the videos' ids to their shard's part of a Fingerprints.
pub inline fn add_ids(
  edit sizes: BucketSizes,
  edit space: [u32],
  videos: [Video],
  earlier: ProofOnly<List<Video>>,
) {
  proved require are_printed(sizes, space, earlier), earlier.size + videos.size <= u32.max_value()

  claim are_printed(sizes, space, earlier + videos)

  for done, video in videos {
    add_id(edit sizes, edit space, video, proof_only(earlier + videos[..done]))
  }
}

inline fn add_id(
  edit sizes: BucketSizes,
  edit space: [u32],
  video: Video,
  earlier: ProofOnly<List<Video>>,
) {
  proved require are_printed(sizes, space, earlier), earlier.size < u32.max_value()

  claim are_printed(sizes, space, earlier + [video])

  proof unfold are_printed(sizes, space, earlier)
  capacity = space.size / bucket_count
  bucket = bucket_of(video.id)
  size = sizes[bucket]
  sizes[bucket] = size + 1
  at = bucket * capacity + size
  if size < capacity { space[at] = fingerprint(video.id) }

  prove every other in 0..bucket_count {
    other == bucket
      or (piece(space, other, capacity) == piece(old space, other, capacity)
        and prints_in(earlier + [video], other) == prints_in(earlier, other))
  }

  prove prints_in(earlier + [video], bucket) == prints_in(earlier, bucket) + [fingerprint(video.id)]
  prove size >= capacity
    or prints_in(earlier + [video], bucket).is_prefix_of(piece(space, bucket, capacity))
}

// Returns the lowest id that repeats.
pub fn repeated_id(shards: [[Video]], prints: Fingerprints) -> VideoId? {
  proved require prints.are_of(shards)

  claim if result is some(id) {
    count_in_shards(shards, id) > 1
  } else {
    every id: VideoId { count_in_shards(shards, id) <= 1 }
  }

  if shards.sum(shard => shard.size) < min_videos_to_filter {
    lowest_repeat(join(shards.map(videos => all_ids(videos)), proof_only(shards)))
  } else {
    lowest_repeat(suspect_ids(shards, prints))
  }
}

fn suspect_ids(shards: [[Video]], prints: Fingerprints) -> List<u64> {
  proved require prints.are_of(shards)

  claim has_the_repeats(result, shards)

  all: ProofOnly<List<List<Video>>> = proof_only(shards)
  suspects = parallel.filled_by(bucket_count, bucket => suspect_shards(prints, bucket, all))
  lists = parallel.filled_by(shards.size, shard => {
    ids_in_buckets(shards[shard], suspects.map(numbers => numbers.has(shard)))
  })

  join(lists, all)
}

fn join(lists: [List<u64>], shards: ProofOnly<List<List<Video>>>) -> List<u64> {
  proved require lists.size == shards.size
  proved require every shard, ids in lists {
    every id: VideoId {
      keeps(ids.count_of(u64(id)), count_with_id(shards[shard], id), shards, id)
    }
  }

  claim has_the_repeats(result, shards)

  var joined = List<u64>()
  for done, ids in lists {
    invariant every id: VideoId {
      keeps(joined.count_of(u64(id)), count_in_shards(shards[..done], id), shards, id)
    }

    joined.extend(ids)
  }

  joined
}

// Returns the numbers of the shards that may have a repeated id in this bucket.
simd fn suspect_shards(
  prints: Fingerprints,
  bucket: Int,
  shards: ProofOnly<List<List<Video>>>,
) -> List<Int> {
  require 0 <= bucket < bucket_count
  proved require prints.are_of(shards)

  claim every shard, videos in shards {
    every id: VideoId {
      if bucket_of(id) == bucket
          and count_with_id(videos, id) > 0
          and count_in_shards(shards, id) > 1 {
        result.has(shard)
      }
    }
  }

  capacity = prints.space_per_shard / bucket_count
  if prints.sizes.any(sizes => sizes[bucket] > capacity) { return every_shard(prints.sizes.size) }

  lists = List.filled_by(prints.sizes.size, shard => prints.in_bucket(shard, bucket, shards))
  for list in lists {
    for at in 0..list.size by 16 { list.prefetch(at) }
  }

  prove every id: VideoId {
    count_in_shards(shards, id) <= count_in_lists(lists, fingerprint(id)) or bucket_of(id) != bucket
  } by {
    repeated_ids_repeat_their_prints(shards, lists, bucket, id)
  }

  prove every shard, videos in shards {
    every id: VideoId {
      count_with_id(videos, id) <= lists[shard].count_of(fingerprint(id)) or bucket_of(id) != bucket
    }
  }

  lists_with_repeats(lists)
}

inline fn Fingerprints.in_bucket(
  self,
  shard: Int,
  bucket: Int,
  shards: ProofOnly<List<List<Video>>>,
) -> [u32] {
  proved require @are_of(shards), 0 <= shard < shards.size, 0 <= bucket < bucket_count
  proved require @sizes[shard][bucket] <= @space_per_shard / bucket_count

  claim result == prints_in(shards[shard], bucket)

  space = @space.chunk(shard, @space_per_shard)
  space.chunk(bucket, space.size / bucket_count)[..@sizes[shard][bucket]]
}

// Returns the number of every list that has a repeated fingerprint, and perhaps others.
inline fn lists_with_repeats(lists: [[u32]]) -> List<Int> {
  proved require are_small(lists)

  claim every print: u32 { is_traced(print, lists, result) }

  hits = possible_repeats(lists)
  if hits.size > max_searches { return every_shard(lists.size) }

  var suspects = List<Int>()
  for done, hit in hits {
    invariant every print in hits[..done] { is_traced(print, lists, suspects) }

    counts = lists.map(list => list.count(print => print == hit))
    prove every shard, count in counts { count == lists[shard].count_of(hit) }
    if counts.sum() == 1 { continue }

    spec earlier = suspects
    for shard, count in counts {
      invariant every number in earlier { suspects.has(number) }
      invariant every number in 0..shard { counts[number] == 0 or suspects.has(number) }

      if count > 0 { suspects.push_unique(shard) }
    }
  }

  suspects
}

fn every_shard(count: Size) -> List<Int> {
  claim every shard in 0..count { result.has(shard) }

  List.filled_by(count, shard => shard)
}

// Returns every fingerprint that repeats an earlier one, and about 1 in 2,000 of the others. It's a
// Bloom filter, in which each fingerprint sets a few bits of one word.
inline fn possible_repeats(lists: [[u32]]) -> List<u32> {
  proved require are_small(lists)

  claim every print: u32 { count_in_lists(lists, print) <= 1 or result.has(print) }

  word_count = 1 << u64(lists.sum(list => list.size)).bit_width()
  var filter = List.filled(word_count, u64(0)), hits = List<u32>()
  for done, list in lists {
    invariant every print: u32 {
      is_noted(print, count_in_lists(lists[..done], print), filter, hits)
    }

    add_to_filter(edit filter, list, edit hits)
  }

  hits
}

simd fn add_to_filter(edit filter: [u64], prints: [u32], edit hits: List<u32>) {
  require filter.size.is_power_of_two()

  claim every print: u32 {
    is_noted(print, times_noted(print, old filter, old hits) + prints.count_of(print), filter, hits)
  }

  for print in prints {
    if add_print(edit filter, print) { hits.push(print) }
  }
}

// Returns true if the filter seemed to have it already.
inline fn add_print(edit filter: [u64], print: u32) -> Bool {
  require filter.size.is_power_of_two()

  claim result == seems_to_have(old filter, print) and seems_to_have(filter, print)
  claim every other: u32 {
    if seems_to_have(old filter, other) { seems_to_have(filter, other) }
  }

  bits = bit_patterns[print >> 22]
  edit word = filter[Int(print) & (filter.size - 1)]
  if (bits & ~word) == 0 { return true }

  // Without this step, an importer's proof gets lost in the table of patterns.
  proof setting_bits_loses_none(word, bits)
  word |= bits
  false
}

// Each pattern has one bit in each quarter of a word.
const bit_patterns = List.filled_by(1024, number => {
  (a, b, c) = (number % 16, number / 16 % 16, number / 256)
  (u64(1) << a)
    | (u64(1) << (16 + b))
    | (u64(1) << (32 + (a + b + c) % 16))
    | (u64(1) << (48 + (a + 3 * b + 4 * c) % 16))
})

fn all_ids(videos: [Video]) -> List<u64> {
  claim every id: VideoId { result.count_of(u64(id)) == count_with_id(videos, id) }

  videos.map(video => u64(video.id))
}

fn ids_in_buckets(videos: [Video], is_wanted: [Bool]) -> List<u64> {
  require is_wanted.size == bucket_count

  claim every id: VideoId {
    result.count_of(u64(id)) == if is_wanted[bucket_of(id)] { count_with_id(videos, id) } else { 0 }
  }

  var ids = List<u64>()
  if not is_wanted.has(true) { return ids }
  for video in videos {
    if is_wanted[bucket_of(video.id)] { ids.push(u64(video.id)) }
  }

  ids
}

fn lowest_repeat(take ids: List<u64>) -> VideoId? {
  claim if result is some(id) {
    ids.count_of(u64(id)) > 1
  } else {
    every id: u64 { ids.count_of(id) <= 1 }
  }

  numbers.sort_u64s(edit ids)
  for at in 1..ids.size {
    invariant ids[..min(at, ids.size)].all_distinct(id => id)

    if ids[at] == ids[at - 1] { return VideoId(ids[at]) }
  }

  none
}

fn hash(id: VideoId) -> u64 { u64(id) *% 0x9e37_79b9_7f4a_7c15 }
fn bucket_of(id: VideoId) -> Int { Int(hash(id) >> 56) }
fn fingerprint(id: VideoId) -> u32 { u32.wrap(hash(id) >> 24) }
