// Numbers categories from 0, so that what's known about them can be kept in lists.

import ./rows { Row, lanes }
import ./video { CategoryId, Video }

const slot_bits = 12

type Slot { id: CategoryId = 0, number: u32 = 0 }

// The slots are a cache, which is several times faster than the Map. Category 0 always has the
// number 0, so a slot that was never written is right too.
pub type Categories {
  // A category's number is its position here.
  pub readonly ids: List<CategoryId>,
  numbers: Map<CategoryId, u32>,
  slots: Box<[Slot; 1 << slot_bits]>,
}
  claim every number, id in @ids { @numbers.get(id) is some(known) and known == number }
  claim every id, number in @numbers { number < @ids.size and @ids[number] == id }
  claim @numbers.size == @ids.size
  claim every slot in @slots[..] { slot.number < @ids.size and @ids[slot.number] == slot.id }

pub spec fn Categories.has(self, id: CategoryId) -> Bool {
  claim result == @ids.has(id)

  @numbers.has(id)
}

pub spec fn Categories.number_for(self, id: CategoryId) -> Int {
  claim 0 <= result < @ids.size
  claim if @has(id) { @ids[result] == id }
  claim every number, other in @ids {
    if other == id { number == result }
  }

  @numbers.get(id) else @slots[0].number
}

// Each video's lane has the position of its category in `ids`.
pub spec fn are_numbered(videos: [Video], numbers: Row, ids: [CategoryId]) -> Bool {
  videos.size <= lanes and every lane, video in videos {
    numbers[lane] < ids.size and ids[numbers[lane]] == video.category
  }
}

pub fn Categories.new() -> Categories {
  claim result.ids.size == 1

  Categories {
    ids: [0],
    numbers: Map.of_pairs([(CategoryId(0), u32(0))]),
    slots: Box.of([Slot {}; 1 << slot_bits]),
  }
}

// Returns the category's number, and gives it the next one if it's new.
pub fn Categories.add(edit self, id: CategoryId) -> u32 {
  claim result < @ids.size and @ids[result] == id
  claim if result < old @ids.size { @ids == old @ids } else { @ids == old @ids + [id] }

  next = @ids.size
  number = @numbers.get_or_insert_by(id, () => u32(next))
  if number == next { @ids.push(id) }
  @slots[slot_for(id)] = Slot { id, number }
  number
}

pub fn Categories.number(self, id: CategoryId) -> u32 {
  proved require @has(id)

  claim result == @number_for(id)

  slot = @slots[slot_for(id)]
  if slot.id == id { slot.number } else { @numbers.get(id) else never }
}

// Does `add` for each lane's video.
pub inline fn Categories.add_each(edit self, videos: [Video], edit numbers: Row) {
  require videos.size <= lanes

  claim are_numbered(videos, numbers, @ids)
  claim every spare in videos.size..lanes { numbers[spare] == (old numbers)[spare] }
  claim (old @ids).is_prefix_of(@ids)

  if @read_cache(videos, edit numbers) { return }
  for lane, video in videos {
    invariant are_numbered(videos[..lane], numbers, @ids)

    slot = @slots[slot_for(video.category)]
    numbers[lane] = if slot.id == video.category { slot.number } else { @add(video.category) }
  }
}

pub inline fn Categories.number_each(self, videos: [Video], edit numbers: Row) {
  require videos.size <= lanes
  proved require every video in videos { @has(video.category) }

  claim are_numbered(videos, numbers, @ids)

  if @read_cache(videos, edit numbers) { return }
  for lane, video in videos { numbers[lane] = @number(video.category) }
}

// Returns false if any of the numbers is another category's.
inline fn Categories.read_cache(self, videos: [Video], edit numbers: Row) -> Bool {
  require videos.size <= lanes

  claim if result { are_numbered(videos, numbers, @ids) }
  claim every spare in videos.size..lanes { numbers[spare] == (old numbers)[spare] }

  var differences: u32 = 0
  slots = @slots[..]
  rows.each_lane(videos, (lane, video) => {
    invariant if differences == 0 { are_numbered(videos[..lane], numbers, @ids) }

    slot = slots[slot_for(video.category)]
    numbers[lane] = slot.number
    differences |= u32(slot.id) ^ u32(video.category)
  })

  differences == 0
}

inline fn slot_for(id: CategoryId) -> u32 { (u32(id) *% 0x9e37_79b1) >> (32 - slot_bits) }
