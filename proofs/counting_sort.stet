// Why the counting sort gives each video a place of its own, and leaves no place empty.

part of shard

spec fn item_at(rows: [[u16; width]], place: Int) -> Int {
  opaque

  if 0 <= place < rows.size * width { rows[place / width][place % width] } else { 0 }
}

spec fn count_below(keys: [SortKey], limit: Int) -> Int { keys.count(key => key < limit) }
spec fn count_equal(keys: [SortKey], wanted: Int) -> Int { keys.count(key => key == wanted) }

spec fn sorted_place(keys: [SortKey], offset: Int) -> Int {
  opaque

  key = keys.get(offset) else return 0
  count_below(keys, key) + count_equal(keys[..offset], key)
}

spec fn sorted_places(keys: [SortKey]) -> [Int] {
  range_list(0, keys.size).map(offset => sorted_place(keys, offset))
}

proof fn place_is_among_its_keys(keys: [SortKey], offset: Int) {
  require 0 <= offset < keys.size

  claim count_below(keys, keys[offset]) <= sorted_place(keys, offset)
  claim 0 <= sorted_place(keys, offset) < count_below(keys, keys[offset] + 1)
}

proof fn places_differ(keys: [SortKey], a: Int, b: Int) {
  require 0 <= a < b < keys.size

  claim sorted_place(keys, a) != sorted_place(keys, b)

  place_is_among_its_keys(keys, a)
  place_is_among_its_keys(keys, b)

  prove count_equal(keys[..a + 1], keys[a]) <= count_equal(keys[..b], keys[a])
}

proof fn places_are_a_permutation(keys: [SortKey]) {
  claim every offset in 0..keys.size { 0 <= sorted_place(keys, offset) < keys.size }
  claim every b in 0..keys.size {
    every a in 0..b { sorted_place(keys, a) != sorted_place(keys, b) }
  }

  claim every place in 0..keys.size {
    any offset in 0..keys.size { sorted_place(keys, offset) == place }
  }

  prove every offset in 0..keys.size { 0 <= sorted_place(keys, offset) < keys.size }

  prove every b in 0..keys.size {
    every a in 0..b { sorted_place(keys, a) != sorted_place(keys, b) }
  } by {
    places_differ(keys, a, b)
  }

  pigeonhole_in_range(range_list(0, keys.size), offset => sorted_place(keys, offset), 0, keys.size)
}
