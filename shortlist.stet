// Keeps the best few of a stream of videos, under a limit per creator.
//
// A video is dropped only once its creator has `per_creator` better ones, or `size` better ones fit
// on a shelf together. Either way it can't win an open slot, whichever videos come later and
// whichever newcomers take the reserved slots. So shortlists of separate streams can be joined.

import ./video { CreatorId, VideoId }

pub data Entry { score: i32, id: VideoId, creator: CreatorId, position: Int }

// Entries pile up between trims. The slack keeps a very short list from being trimmed too often.
const slack = 16

pub type Shortlist {
  size: Size,
  per_creator: Size,
  entries: List<Entry> = [],
  // The entry to beat, once the list is full.
  cutoff: Entry? = none,
  // The entry to beat, for each creator who was at the limit in the last trim.
  creator_cutoffs: Map<CreatorId, Entry> = Map(),
}

pub fn Shortlist.new(size: Size, per_creator: Size) -> Shortlist {
  Shortlist { size: if per_creator == 0 { 0 } else { size }, per_creator }
}

// An entry with a lower score than this is sure to be dropped.
pub fn Shortlist.min_score(self) -> i32 {
  if @size == 0 { return i32.max_value() }
  @cutoff?.score else i32.min_value()
}

// Returns false if the entry is sure to be dropped.
pub fn Shortlist.wants(self, entry: Entry) -> Bool {
  beats(entry, @cutoff) and beats(entry, @creator_cutoffs.get(entry.creator))
}

pub fn Shortlist.add(edit self, entry: Entry) {
  @entries.push(entry)
  if @entries.size >= 2 * @size + slack { @trim() }
}

// Returns the best entries, best first.
pub fn Shortlist.finish(take self) -> List<Entry> {
  @trim()
  take @entries
}

fn Shortlist.trim(edit self) {
  @entries.sort_with(outranks)
  @creator_cutoffs.clear()

  var kept = List<Entry>(), counts = Map<CreatorId, Int>()
  for entry in @entries {
    if kept.size == @size { break }
    edit count = counts.get_or_insert(entry.creator, 0)
    if count == @per_creator { continue }

    count += 1
    kept.push(entry)
    if count == @per_creator { @creator_cutoffs[entry.creator] = entry }
    if kept.size == @size { @cutoff = entry }
  }

  @entries = kept
}

fn beats(entry: Entry, cutoff: Entry?) -> Bool {
  rival = cutoff else return true
  outranks(entry, rival)
}

pub fn outranks(a: Entry, b: Entry) -> Bool {
  (a.score > b.score) | ((a.score == b.score) & (a.id < b.id))
}
