// Numbers categories from 0, so that what's known about them can be kept in lists.

import ./rows { Row }
import ./video { CategoryId, Video }

const slot_bits = 12

type Slot { id: CategoryId = 0, number: u32 = 0 }

// The slots are a cache, which is several times faster than the Map. Category 0 always has the
// number 0, so a slot that was never written is right too.
pub type Categories {
  pub readonly numbers: Map<CategoryId, u32>,
  slots: Box<[Slot; 1 << slot_bits]>,
}

pub fn Categories.new() -> Categories {
  Categories {
    numbers: Map.of_pairs([(CategoryId(0), u32(0))]),
    slots: Box.of([Slot {}; 1 << slot_bits]),
  }
}

// Returns the category's number, and gives it the next one if it's new.
pub fn Categories.add(edit self, id: CategoryId) -> u32 {
  next = @numbers.size
  number = @numbers.get_or_insert_by(id, () => u32(next))
  @slots[slot_for(id)] = Slot { id, number }
  number
}

pub fn Categories.number(self, id: CategoryId) -> u32 {
  slot = @slots[slot_for(id)]
  if slot.id == id { slot.number } else { @numbers.get(id) else panic("the category was added") }
}

// Does `add` for each lane's video.
pub inline fn Categories.add_each(edit self, videos: [Video], edit numbers: Row) {
  if @read_cache(videos, edit numbers) { return }
  for lane, video in videos {
    slot = @slots[slot_for(video.category)]
    numbers[lane] = if slot.id == video.category { slot.number } else { @add(video.category) }
  }
}

pub inline fn Categories.number_each(self, videos: [Video], edit numbers: Row) {
  if @read_cache(videos, edit numbers) { return }
  for lane, video in videos { numbers[lane] = @number(video.category) }
}

// Returns false if any of the numbers is another category's.
inline fn Categories.read_cache(self, videos: [Video], edit numbers: Row) -> Bool {
  var differences: u32 = 0
  slots = @slots[..]
  rows.each_lane(videos, (lane, video) => {
    slot = slots[slot_for(video.category)]
    numbers[lane] = slot.number
    differences |= u32(slot.id) ^ u32(video.category)
  })

  differences == 0
}

inline fn slot_for(id: CategoryId) -> u32 { (u32(id) *% 0x9e37_79b1) >> (32 - slot_bits) }
