// Finds an id that two videos share, without sorting them all.
//
// Each id is hashed to a bucket and a fingerprint. Equal ids agree in both, so only a bucket in
// which a fingerprint repeats can hide a duplicate, and only its ids are sorted. Ids that were
// chosen to collide can do no worse than make every bucket suspect.

import parallel
import sorted/numbers
import ./video { Video, VideoId }

const bucket_count = 256

// With more hits in its filter than this, a bucket is quicker to sort than to search for each.
const max_searches = 64

// The fingerprints of some of the videos.
pub type Fingerprints { pub readonly buckets: List<List<u32>> } where buckets.size == bucket_count

pub fn Fingerprints.new(expected_count: Size) -> Fingerprints {
  var buckets = List.filled(bucket_count, List<u32>())
  for edit bucket in buckets { bucket.reserve_exact(expected_count * 5 / 4 / bucket_count) }
  Fingerprints { buckets }
}

pub inline fn Fingerprints.add(edit self, id: VideoId) {
  edit bucket = @buckets[bucket_of(id)]
  bucket.prefetch(bucket.size + 8)
  bucket.push(fingerprint(id))
}

// Returns the lowest id that repeats. Each group of videos comes with its fingerprints' buckets.
pub fn repeated_id(groups: [[Video]], prints: [[List<u32>]]) -> VideoId? {
  require groups.size == prints.size

  suspects = parallel.filled_by(bucket_count, bucket => suspect_groups(prints, bucket))
  ids = parallel.filled_by(groups.size, group => {
    ids_in_buckets(groups[group], suspects.map(numbers => numbers.has(group)))
  })

  lowest_repeat(ids.flatten())
}

// Returns the numbers of the groups that may have a repeated id in this bucket.
simd fn suspect_groups(prints: [[List<u32>]], bucket: Int) -> List<Int> {
  lists = prints.map(buckets => buckets[bucket][..])
  for list in lists {
    for at in 0..list.size by 16 { list.prefetch(at) }
  }

  hits = possible_repeats(lists)
  if hits.size > max_searches { return List.filled_by(lists.size, group => group) }

  var suspects = List<Int>()
  for hit in hits {
    counts = lists.map(list => list.count(print => print == hit))
    if counts.sum() == 1 { continue }
    for group, count in counts {
      if count > 0 { suspects.push_unique(group) }
    }
  }

  suspects
}

// Returns every fingerprint that repeats an earlier one, and about 1 in 2,000 of the others. It's a
// Bloom filter, in which each fingerprint sets a few bits of one word.
inline fn possible_repeats(lists: [[u32]]) -> List<u32> {
  word_count = 1 << u64(lists.sum(list => list.size)).bit_width()
  var filter = List.filled(word_count, u64(0)), hits = List<u32>()
  for list in lists { add_to_filter(edit filter, list, edit hits) }
  hits
}

simd fn add_to_filter(edit filter: [u64], prints: [u32], edit hits: List<u32>) {
  require filter.size.is_power_of_two()

  for print in prints {
    bits = bit_patterns[print >> 22]
    edit word = filter[Int(print) & (filter.size - 1)]
    if (bits & ~word) == 0 { hits.push(print) } else { word |= bits }
  }
}

// Each pattern has one bit in each quarter of a word.
const bit_patterns = List.filled_by(1024, number => {
  (a, b, c) = (number % 16, number / 16 % 16, number / 256)
  (u64(1) << a)
    | (u64(1) << (16 + b))
    | (u64(1) << (32 + (a + b + c) % 16))
    | (u64(1) << (48 + (a + 3 * b + 4 * c) % 16))
})

fn ids_in_buckets(videos: [Video], is_wanted: [Bool]) -> List<u64> {
  if not is_wanted.has(true) { return [] }
  videos.filter_map(video => if is_wanted[bucket_of(video.id)] { u64(video.id) } else { none })
}

fn lowest_repeat(take ids: List<u64>) -> VideoId? {
  numbers.sort_u64s(edit ids)
  for at in 1..ids.size {
    if ids[at] == ids[at - 1] { return VideoId(ids[at]) }
  }

  none
}

fn hash(id: VideoId) -> u64 { u64(id) *% 0x9e37_79b9_7f4a_7c15 }
fn bucket_of(id: VideoId) -> Int { Int(hash(id) >> 56) }
fn fingerprint(id: VideoId) -> u32 { u32.wrap(hash(id) >> 24) }
