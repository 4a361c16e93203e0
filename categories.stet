// Numbers categories from 0, so that what's known about them can be kept in lists.

import ./video { CategoryId }

const slot_bits = 12

type Slot { id: CategoryId = 0, number: u32 = 0 }

// The slots are a cache, which is several times faster than the Map. Category 0 always has the
// number 0, so a slot that was never written is right too.
pub type Categories {
  pub readonly numbers: Map<CategoryId, u32>,
  slots: Box<[Slot; 1 << slot_bits]>,
}

pub fn Categories.new() -> Categories {
  Categories {
    numbers: Map.of_pairs([(CategoryId(0), u32(0))]),
    slots: Box.of([Slot {}; 1 << slot_bits]),
  }
}

// Returns the category's number, and gives it the next one if it's new.
pub inline fn Categories.add(edit self, id: CategoryId) -> u32 {
  slot = @slots[slot_for(id)]
  if slot.id == id { slot.number } else { @add_uncached(id) }
}

pub inline fn Categories.number(self, id: CategoryId) -> u32 {
  slot = @slots[slot_for(id)]
  if slot.id == id { slot.number } else { @numbers.get(id) else panic("the category was added") }
}

fn Categories.add_uncached(edit self, id: CategoryId) -> u32 {
  next = @numbers.size
  number = @numbers.get_or_insert_by(id, () => u32(next))
  @slots[slot_for(id)] = Slot { id, number }
  number
}

inline fn slot_for(id: CategoryId) -> u32 { (u32(id) *% 0x9e37_79b1) >> (32 - slot_bits) }
