// Keeps what a Shortlist would, from entries that come in roughly descending order. It knows when
// it's full, so that the rest needn't be found.

import ./selection { Entry, Limits, Selection, are_in_order, fit, is_fair_to, outranks }

pub type Ranking {
  pub readonly limits: Limits,
  // These could still be outranked by an entry that's to come.
  unsettled: List<Entry> = [],
  // Best first.
  chosen: Selection,
  // All the entries so far, and the highest score that another may have.
  pub readonly added: ProofOnly<List<Entry>> = proof_only([]),
  pub readonly score_limit: ProofOnly<Int>,
}
  claim is_chosen(@chosen, @limits, @score_limit)
  claim every entry in @unsettled { entry.score <= @score_limit }
  claim account_for(@added, @chosen.entries, @unsettled, @limits)

spec fn is_chosen(chosen: Selection, limits: Limits, score_limit: Int) -> Bool {
  chosen.per_creator == limits.per_creator
    and chosen.entries.size <= limits.size
    and are_in_order(chosen.entries)
    and every entry in chosen.entries { entry.score > score_limit }
}

// No entry is made up or held twice, and none has been dropped unfairly.
spec fn account_for(added: [Entry], chosen: [Entry], unsettled: [Entry], limits: Limits) -> Bool {
  (every entry: Entry {
    chosen.count_of(entry) + unsettled.count_of(entry) <= Int(added.has(entry))
  })
    and every entry in added {
      unsettled.count_of(entry) > 0 or is_fair_to(entry, chosen, limits)
    }
}

pub fn Ranking.new(limits: Limits, score_limit: ProofOnly<Int>) -> Ranking {
  claim result.limits == limits and result.added.is_empty() and result.score_limit == score_limit

  Ranking { limits, chosen: Selection.new(limits.per_creator), score_limit }
}

pub fn Ranking.is_full(self) -> Bool { @chosen.entries.size == @limits.size }

// Says whether the entries so far might fill it, once they're settled.
pub fn Ranking.has_enough_entries(self) -> Bool {
  @chosen.entries.size + @unsettled.size >= @limits.size
}

pub fn Ranking.add(edit self, entry: Entry) {
  proved require entry.score <= @score_limit, not @added.has(entry)

  claim @added == old @added + [entry]

  @unsettled.push(entry)
  @added = proof_only(@added + [entry])
}

// Chooses from the entries that score above the limit. No later entry may do so.
pub fn Ranking.settle_above(edit self, limit: Int) {
  proved require limit <= @score_limit

  claim @score_limit == limit

  var settled = take_above(edit @unsettled, limit, @chosen)
  prove every entry in old @unsettled {
    if @chosen.is_at_limit(entry.creator) { is_fair_to(entry, @chosen.entries, @limits) }
  }

  choose_from(edit @chosen, edit settled, @limits)
  proof selection.choosing_more_stays_fair(old @chosen.entries, @chosen.entries, @limits, [])
  @score_limit = proof_only(limit)
}

// Removes the entries that score above the limit, and returns those whose creators have room.
inline fn take_above(edit entries: List<Entry>, limit: Int, chosen: Selection) -> Heap<Entry> {
  claim is_heap(result.items(), outranks)
  claim are_divided(old entries, entries, result.items(), limit, chosen)

  var above = Heap<Entry>(), kept = 0
  for at in 0..entries.size {
    invariant 0 <= kept <= at and entries[at..] == (old entries)[at..]

    entry = entries[at]
    entries[kept] = entry
    if entry.score <= limit {
      kept += 1
    } else if not chosen.is_at_limit(entry.creator) {
      above.push(entry, outranks)
    }
  }

  entries.truncate(kept)
  above
}

spec fn are_divided(
  entries: [Entry],
  below: [Entry],
  above: [Entry],
  limit: Int,
  chosen: Selection,
) -> Bool {
  every entry: Entry {
    has_room = selection.count_by(entry.creator, chosen.entries) < chosen.per_creator
    below.count_of(entry) == (if entry.score <= limit { entries.count_of(entry) } else { 0 })
      and above.count_of(entry)
        == (if entry.score > limit and has_room { entries.count_of(entry) } else { 0 })
  }
}

inline fn choose_from(edit chosen: Selection, edit heap: Heap<Entry>, limits: Limits) {
  proved require is_heap(heap.items(), outranks), can_continue(chosen, heap.items(), limits)

  claim can_continue(chosen, [], limits) and (old chosen.entries).is_prefix_of(chosen.entries)
  claim every entry: Entry {
    chosen.entries.count_of(entry)
      <= (old chosen.entries).count_of(entry) + (old heap.items()).count_of(entry)
  }

  claim every entry in old heap.items() { is_fair_to(entry, chosen.entries, limits) }

  while chosen.entries.size < limits.size {
    invariant is_heap(heap.items(), outranks) and can_continue(chosen, heap.items(), limits)
    invariant every entry: Entry {
      chosen.entries.count_of(entry) + heap.items().count_of(entry)
        <= (old chosen.entries).count_of(entry) + (old heap.items()).count_of(entry)
    }

    invariant every entry in old heap.items() {
      heap.items().has(entry) or is_fair_to(entry, chosen.entries, limits)
    }

    decreases heap.size

    spec before = chosen.entries
    best = heap.pop(outranks) else break
    proof selection.refusing_the_worst_is_fair(best, before, limits, [])
    _ = chosen.offer(best)
    proof selection.choosing_more_stays_fair(before, chosen.entries, limits, [])
  }

  prove every entry in heap.items() { is_fair_to(entry, chosen.entries, limits) } by {
    selection.refusing_the_worst_is_fair(entry, chosen.entries, limits, [])
  }
}

// No entry that's to come outranks one that has been chosen.
spec fn can_continue(chosen: Selection, to_come: [Entry], limits: Limits) -> Bool {
  chosen.per_creator == limits.per_creator
    and chosen.entries.size <= limits.size
    and are_in_order(chosen.entries)
    and every later in to_come {
      every earlier in chosen.entries { not outranks(later, earlier) }
    }
}

pub fn Ranking.finish(take self) -> List<Entry> {
  proved require @is_full() or every entry in @added { entry.score > @score_limit }

  claim fit(result, @limits) and are_in_order(result)
  claim every entry in result { @added.has(entry) }

  // If it's full, it's also fair to the entries that were still to come.
  claim every entry: Entry {
    if @added.has(entry) or (@is_full() and entry.score <= @score_limit) {
      is_fair_to(entry, result, @limits)
    }
  }

  (take @chosen).finish()
}
