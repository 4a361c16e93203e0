// Finds an id that two videos share, without sorting them all.
//
// Each id is hashed to a bucket and a fingerprint. Equal ids agree in both, so only a bucket in
// which a fingerprint repeats can hide a duplicate, and only its ids are sorted. Ids that were
// chosen to collide can do no worse than make every bucket suspect.

import parallel
import sorted/numbers
import ./video { Video, VideoId }

const bucket_count = 256

// With more hits in its filter than this, a bucket is quicker to sort than to search for each.
const max_searches = 64

// Fewer videos than this are quicker to sort.
const min_videos_to_filter = 1 << 13

// How many of a group's ids are in each bucket. Each bucket has an equal share of the group's
// space, and one that overflows it is suspect.
pub type BucketSizes = [u32; bucket_count]

// The fingerprints of all the groups are in one list, since a large list gets huge pages.
pub data Fingerprints { sizes: List<BucketSizes>, space: List<u32>, space_per_group: Size }

pub fn Fingerprints.new(groups: [[Video]]) -> Fingerprints {
  // Five standard deviations leave a few catalogs in a thousand with a bucket that overflows.
  expected = (groups.first()?.size else 0).ceil_div(bucket_count)
  space_per_group = bucket_count * (expected + 5 * expected.isqrt() + 4)
  Fingerprints {
    sizes: List.filled(groups.size, [0; bucket_count]),
    space: List.filled(groups.size * space_per_group, 0),
    space_per_group,
  }
}

// Adds the videos' ids to their group's part of a Fingerprints.
pub inline fn add_ids(edit sizes: BucketSizes, edit space: [u32], videos: [Video]) {
  capacity = space.size / bucket_count
  for video in videos {
    bucket = bucket_of(video.id)
    size = sizes[bucket]
    sizes[bucket] = size + 1
    at = bucket * capacity + size
    if size < capacity { space[at] = fingerprint(video.id) }
  }
}

// Returns the lowest id that repeats.
pub fn repeated_id(groups: [[Video]], prints: Fingerprints) -> VideoId? {
  if groups.sum(group => group.size) < min_videos_to_filter {
    lowest_repeat(groups.flat_map(group => group.map(video => u64(video.id))))
  } else {
    lowest_repeat(suspect_ids(groups, prints))
  }
}

fn suspect_ids(groups: [[Video]], prints: Fingerprints) -> List<u64> {
  suspects = parallel.filled_by(bucket_count, bucket => suspect_groups(prints, bucket))
  parallel
    .filled_by(
      groups.size,
      group => ids_in_buckets(groups[group], suspects.map(numbers => numbers.has(group))),
    )
    .flatten()
}

// Returns the numbers of the groups that may have a repeated id in this bucket.
simd fn suspect_groups(prints: Fingerprints, bucket: Int) -> List<Int> {
  capacity = prints.space_per_group / bucket_count
  if prints.sizes.any(sizes => sizes[bucket] > capacity) { return every_group(prints) }

  lists = List.filled_by(prints.sizes.size, group => {
    prints.space.chunk(group * bucket_count + bucket, capacity)[..prints.sizes[group][bucket]]
  })

  for list in lists {
    for at in 0..list.size by 16 { list.prefetch(at) }
  }

  hits = possible_repeats(lists)
  if hits.size > max_searches { return every_group(prints) }

  var suspects = List<Int>()
  for hit in hits {
    counts = lists.map(list => list.count(print => print == hit))
    if counts.sum() == 1 { continue }
    for group, count in counts {
      if count > 0 { suspects.push_unique(group) }
    }
  }

  suspects
}

fn every_group(prints: Fingerprints) -> List<Int> {
  List.filled_by(prints.sizes.size, group => group)
}

// Returns every fingerprint that repeats an earlier one, and about 1 in 2,000 of the others. It's a
// Bloom filter, in which each fingerprint sets a few bits of one word.
inline fn possible_repeats(lists: [[u32]]) -> List<u32> {
  word_count = 1 << u64(lists.sum(list => list.size)).bit_width()
  var filter = List.filled(word_count, u64(0)), hits = List<u32>()
  for list in lists { add_to_filter(edit filter, list, edit hits) }
  hits
}

simd fn add_to_filter(edit filter: [u64], prints: [u32], edit hits: List<u32>) {
  require filter.size.is_power_of_two()

  for print in prints {
    bits = bit_patterns[print >> 22]
    edit word = filter[Int(print) & (filter.size - 1)]
    if (bits & ~word) == 0 { hits.push(print) } else { word |= bits }
  }
}

// Each pattern has one bit in each quarter of a word.
const bit_patterns = List.filled_by(1024, number => {
  (a, b, c) = (number % 16, number / 16 % 16, number / 256)
  (u64(1) << a)
    | (u64(1) << (16 + b))
    | (u64(1) << (32 + (a + b + c) % 16))
    | (u64(1) << (48 + (a + 3 * b + 4 * c) % 16))
})

fn ids_in_buckets(videos: [Video], is_wanted: [Bool]) -> List<u64> {
  if not is_wanted.has(true) { return [] }
  videos.filter_map(video => if is_wanted[bucket_of(video.id)] { u64(video.id) } else { none })
}

fn lowest_repeat(take ids: List<u64>) -> VideoId? {
  numbers.sort_u64s(edit ids)
  for at in 1..ids.size {
    if ids[at] == ids[at - 1] { return VideoId(ids[at]) }
  }

  none
}

fn hash(id: VideoId) -> u64 { u64(id) *% 0x9e37_79b9_7f4a_7c15 }
fn bucket_of(id: VideoId) -> Int { Int(hash(id) >> 56) }
fn fingerprint(id: VideoId) -> u32 { u32.wrap(hash(id) >> 24) }
