// Keeps the best few of a stream of videos, under a limit per creator.
//
// A video is dropped only once its creator has `per_creator` better ones, or `size` better ones fit
// on a shelf together. Either way it can't win an open slot, whichever videos come later and
// whichever newcomers take the reserved slots. So shortlists of separate streams can be joined.

import ./selection { Entry, Limits, Selection, are_in_order, fit, is_fair_to, outranks }
import ./video { CreatorId }

// Entries pile up between trims. The slack keeps a very short list from being trimmed too often.
const slack = 16

pub type Shortlist {
  pub readonly limits: Limits,
  pub readonly entries: List<Entry> = [],
  // The entry to beat, once the list is full.
  cutoff: Entry? = none,
  // The entry to beat, for each creator who was at the limit in the last trim.
  creator_cutoffs: Map<CreatorId, Entry> = Map(),
  // The entries that the last trim kept.
  kept: ProofOnly<List<Entry>> = proof_only([]),
}
  claim every entry: Entry { @entries.count_of(entry) <= 1 }
  claim fit(@kept, @limits) and every entry in @kept { @entries.has(entry) }
  claim every entry: Entry { beats(entry, @cutoff) or is_fair_to(entry, @kept, @limits) }
  claim are_cutoffs(@creator_cutoffs, @kept, @limits)

spec fn are_cutoffs(cutoffs: Map<CreatorId, Entry>, kept: [Entry], limits: Limits) -> Bool {
  every entry: Entry {
    beats(entry, cutoffs.get(entry.creator)) or is_fair_to(entry, kept, limits)
  }
}

// It has this entry, or else it has enough better ones.
pub spec fn Shortlist.accounts_for(self, entry: Entry) -> Bool {
  @entries.has(entry) or is_fair_to(entry, @kept, @limits)
}

pub fn Shortlist.new(limits: Limits) -> Shortlist {
  claim result.limits == limits and result.entries.is_empty()

  Shortlist { limits }
}

// An entry with a lower score than this is sure to be dropped.
pub fn Shortlist.min_score(self) -> i32 {
  claim every entry: Entry { entry.score >= result or @accounts_for(entry) }

  if @limits.size == 0 { return i32.max_value() }
  @cutoff?.score else i32.min_value()
}

// Returns false if the entry is sure to be dropped.
pub fn Shortlist.wants(self, entry: Entry) -> Bool {
  claim result or @accounts_for(entry)

  beats(entry, @cutoff) and beats(entry, @creator_cutoffs.get(entry.creator))
}

pub fn Shortlist.add(edit self, entry: Entry) {
  proved require not @entries.has(entry)

  claim every each in @entries { each == entry or (old @entries).has(each) }
  claim every each: Entry {
    if each == entry or (old self).accounts_for(each) { @accounts_for(each) }
  }

  @entries.push(entry)
  if @entries.size >= 2 * @limits.size + slack { @trim() }
}

// Returns the best entries, best first.
pub fn Shortlist.finish(take self) -> List<Entry> {
  claim fit(result, @limits) and are_in_order(result)
  claim every entry in result { @entries.has(entry) }
  claim every entry: Entry {
    if @accounts_for(entry) { is_fair_to(entry, result, @limits) }
  }

  @trim()
  take @entries
}

fn Shortlist.trim(edit self) {
  claim @entries == @kept and are_in_order(@entries)
  claim every entry in @entries { (old @entries).has(entry) }
  claim every entry: Entry {
    if (old self).accounts_for(entry) { is_fair_to(entry, @kept, @limits) }
  } by {
    selection.fairness_carries_over(entry, old @kept, @kept, @limits, [])
  }

  @entries.sort_with(outranks)
  best = best_of(@entries, @limits, edit @creator_cutoffs)

  @cutoff = if best.size == @limits.size { best.last() } else { none }
  prove every entry: Entry { beats(entry, @cutoff) or is_fair_to(entry, best, @limits) }

  @kept = proof_only(best)
  @entries = best
}

// Also replaces the cutoffs, with the last entry of each creator who reaches the limit.
fn best_of(sorted: [Entry], limits: Limits, edit cutoffs: Map<CreatorId, Entry>) -> List<Entry> {
  proved require are_in_order(sorted), every entry: Entry { sorted.count_of(entry) <= 1 }

  claim is_best_of(result, sorted, limits) and are_cutoffs(cutoffs, result, limits)

  cutoffs.clear()
  var best = Selection.new(limits.per_creator)
  for done, entry in sorted {
    invariant best.per_creator == limits.per_creator
    invariant is_best_of(best.entries, sorted[..done], limits)
    invariant are_cutoffs(cutoffs, best.entries, limits)

    if best.entries.size == limits.size {
      prove every rest in sorted[done..] { is_fair_to(rest, best.entries, limits) } by {
        selection.refusing_the_worst_is_fair(rest, best.entries, limits, [])
      }

      break
    }

    spec before = best.entries
    prove not sorted[..done].has(entry)
    proof selection.refusing_the_worst_is_fair(entry, before, limits, [])
    if not best.offer(entry) { continue }

    proof selection.choosing_more_stays_fair(before, best.entries, limits, [])
    if best.is_at_limit(entry.creator) {
      prove every other: Entry {
        other.creator != entry.creator
          or outranks(other, entry)
          or is_fair_to(other, best.entries, limits)
      } by {
        selection.refusing_the_worst_is_fair(other, best.entries, limits, [])
      }

      cutoffs[entry.creator] = entry
    }
  }

  best.finish()
}

spec fn is_best_of(best: [Entry], entries: [Entry], limits: Limits) -> Bool {
  fit(best, limits)
    and are_in_order(best)
    and (every entry in best { entries.has(entry) })
    and every entry in entries { is_fair_to(entry, best, limits) }
}

fn beats(entry: Entry, cutoff: Entry?) -> Bool {
  rival = cutoff else return true
  outranks(entry, rival)
}
