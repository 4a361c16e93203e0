// Keeps what a Shortlist would, from entries that come in roughly descending order. It knows when
// it's full, so that the rest needn't be found.

import ./selection { Entry, outranks }
import ./video { CreatorId }

pub type Ranking {
  size: Size,
  per_creator: Size,
  // These could still be outranked by an entry that's to come.
  unsettled: List<Entry> = [],
  // Best first.
  chosen: List<Entry> = [],
  counts: Map<CreatorId, Int> = Map(),
}

pub fn Ranking.new(size: Size, per_creator: Size) -> Ranking { Ranking { size, per_creator } }

pub fn Ranking.is_full(self) -> Bool { @chosen.size == @size }

// Says whether the entries so far might fill it, once they're settled.
pub fn Ranking.has_enough_entries(self) -> Bool { @chosen.size + @unsettled.size >= @size }

pub fn Ranking.add(edit self, entry: Entry) { @unsettled.push(entry) }

// Chooses from the entries that score above the limit. No later entry may do so.
pub fn Ranking.settle_above(edit self, limit: Int) {
  var settled = Heap<Entry>(), kept = 0
  for at in 0..@unsettled.size {
    entry = @unsettled[at]
    @unsettled[kept] = entry
    if entry.score <= limit {
      kept += 1
    } else if @counts.get(entry.creator) != @per_creator {
      settled.push(entry, outranks)
    }
  }

  @unsettled.truncate(kept)
  while not @is_full() and settled.pop(outranks) is some(best) {
    edit count = @counts.get_or_insert(best.creator, 0)
    if count == @per_creator { continue }
    count += 1
    @chosen.push(best)
  }
}

pub fn Ranking.finish(take self) -> List<Entry> { take @chosen }
