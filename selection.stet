// Chooses scored videos one at a time, under a limit per creator. Taking them best first gives the
// best few, and the best few of several such choices are the best few of all.

part proofs/room

import ./definition
import ./score { Weights }
import ./video { CreatorId, Video, VideoId }

pub data Entry { score: i32, id: VideoId, creator: CreatorId, position: Int }

pub data Limits { size: Size, per_creator: Size }

pub fn outranks(a: Entry, b: Entry) -> Bool {
  (a.score > b.score) | ((a.score == b.score) & (a.id < b.id))
}

pub type Selection {
  pub readonly per_creator: Size,
  pub readonly entries: List<Entry> = [],
  counts: Map<CreatorId, Int> = Map(),
}
  claim every creator: CreatorId { (@counts.get(creator) else 0) == count_by(creator, @entries) }
  claim every creator: CreatorId { count_by(creator, @entries) <= @per_creator }

pub fn Selection.new(per_creator: Size) -> Selection {
  claim result.per_creator == per_creator and result.entries.is_empty()

  Selection { per_creator }
}

pub fn Selection.is_at_limit(self, creator: CreatorId) -> Bool {
  claim result == (count_by(creator, @entries) == @per_creator)

  (@counts.get(creator) else 0) == @per_creator
}

// Adds the entry, unless its creator is at the limit.
pub inline fn Selection.offer(edit self, entry: Entry) -> Bool {
  claim result == (count_by(entry.creator, old @entries) < @per_creator)
  claim @entries == if result { old @entries + [entry] } else { old @entries }

  edit count = @counts.get_or_insert(entry.creator, 0)
  if count >= @per_creator { return false }
  count += 1
  @entries.push(entry)
  true
}

pub fn Selection.finish(take self) -> List<Entry> { take @entries }

pub spec fn count_by(creator: CreatorId, entries: [Entry]) -> Int {
  entries.count(entry => entry.creator == creator)
}

pub spec fn fit(entries: [Entry], limits: Limits) -> Bool {
  entries.size <= limits.size
    and (every entry: Entry { entries.count_of(entry) <= 1 })
    and every creator: CreatorId { count_by(creator, entries) <= limits.per_creator }
}

pub spec fn are_in_order(entries: [Entry]) -> Bool {
  every later in 0..entries.size {
    every earlier in 0..later { not outranks(entries[later], entries[earlier]) }
  }
}

pub spec fn leave_room(entries: [Entry], creator: CreatorId, limits: Limits) -> Bool {
  entries.size < limits.size and count_by(creator, entries) < limits.per_creator
}

// The entries that may keep this one out: those that are as good, and those that are `favored`.
pub spec fn rivals(entry: Entry, entries: [Entry], favored: [Entry]) -> [Entry] {
  entries.filter(rival => favored.has(rival) or not outranks(entry, rival))
}

// The entry was chosen, or else its rivals left no room for it.
pub spec fn is_fair_to(entry: Entry, chosen: [Entry], limits: Limits) -> Bool {
  is_fair_despite(entry, chosen, limits, [])
}

pub spec fn is_fair_despite(
  entry: Entry,
  chosen: [Entry],
  limits: Limits,
  favored: [Entry],
) -> Bool {
  opaque

  claim if chosen.has(entry) or limits.size == 0 or limits.per_creator == 0 { result }

  chosen.has(entry) or not leave_room(rivals(entry, chosen, favored), entry.creator, limits)
}

// The entry has the id, the creator and the true score of the video at its position.
pub spec fn is_entry(entry: Entry, videos: [Video], weights: Weights) -> Bool {
  0 <= entry.position < videos.size
    and entry.id == videos[entry.position].id
    and entry.creator == videos[entry.position].creator
    and entry.score == definition.score_of(videos[entry.position], videos, weights)
}
