// Chooses a shelf's videos from the best that the searches have found.

part proofs/request, proofs/rounds

import ./definition
import ./duplicates { count_with_id }
import ./merging
import ./promises {
  beats, better_newcomers, better_pinned_or_at_minimum, better_placed_or_reserved, count_by,
  crowd_out, has_reserved_slot, is_allowed, is_eligible, is_fair, is_genuine, is_left_off,
  is_placed, is_ranked, is_rightly_left_off, placed_or_better_newcomers,
}
import ./proofs/sizes { max_list_size }
import ./round { Round }
import ./rules { Pick, Rules, is_newcomer }
import ./score { Weights }
import ./selection {
  Entry, Limits, Selection, are_in_order, fit, is_entry, is_fair_despite, is_fair_to, leave_room,
  outranks, rivals,
}
import ./video { CreatorId, Video, VideoId }

// Returns the offered videos, and then the pinned one if it may join them. It never takes an
// offered video's slot, since the cycle promises each waiting video its trial.
pub fn place(offered: [Entry], pinned: Entry?, rules: Rules, blocked: Set<VideoId>) -> List<Entry> {
  claim result == with_pin(offered, pinned, rules, blocked)

  var placed = copy offered
  if pinned is some(pin)
      and not blocked.has(pin.id)
      and not offered.has(pin)
      and offered.size < rules.size
      and offered.count(entry => entry.creator == pin.creator) < rules.per_creator {
    placed.push(pin)
  }

  placed
}

pub data Choice {
  // Best first.
  entries: List<Entry>,
  // The shelf after each round, in the order of choosing.
  after_reserved: ProofOnly<List<Entry>>,
  after_open: ProofOnly<List<Entry>>,
}

// Puts the placed videos on first. Then gives the reserved slots to the best newcomers that reach
// the minimum, and the rest to the best videos that remain.
pub fn choose(
  rules: Rules,
  placed: [Entry],
  edit newcomers: [[Entry]],
  edit best: [[Entry]],
  request: ProofOnly<Request>,
) -> Choice {
  proved require request.rules == rules, request.placed == placed
  proved require request.has_unique_ids(), request.has_valid_start()
  proved require request.is_covered(newcomers, :reserved), request.is_covered(best, :open)

  claim result.answers(request)
  claim every entry in result.entries { request.admits(entry, :open) }
  claim every entry in result.entries { 0 <= entry.position < request.videos.size }

  proof ids_tell_entries_apart(request)
  var shelf = Shelf.of(placed, rules.per_creator)
  shelf.fill(
    Round.reserved.limits(rules, placed.size),
    edit newcomers,
    proof_only(:reserved),
    request,
  )
  spec after_reserved = shelf.chosen.entries
  shelf.fill(Round.open.limits(rules, placed.size), edit best, proof_only(:open), request)
  spec after_open = shelf.chosen.entries

  var entries = (take shelf.chosen).finish()
  entries.sort_with(outranks)
  Choice { entries, after_reserved: proof_only(after_reserved), after_open: proof_only(after_open) }
}

// A shelf that is being filled.
type Shelf { chosen: Selection, ids: Set<VideoId> = Set() }
  claim every entry in @chosen.entries { @ids.has(entry.id) }
  claim every id in @ids {
    any entry in @chosen.entries { entry.id == id }
  }

fn Shelf.of(entries: [Entry], per_creator: Size) -> Shelf {
  proved require entries.all_distinct(entry => entry.id)
  proved require every creator: CreatorId { selection.count_by(creator, entries) <= per_creator }

  claim result.chosen.entries == entries and result.chosen.per_creator == per_creator

  var shelf = Shelf { chosen: Selection.new(per_creator) }
  for done, entry in entries {
    invariant shelf.chosen.entries == entries[..done] and shelf.chosen.per_creator == per_creator

    // These steps keep the proof short for an importer, who doesn't get proofs/found.
    prove not shelf.ids.has(entry.id)
    prove selection.count_by(entry.creator, entries[..done])
      < selection.count_by(entry.creator, entries)
    shelf.offer(entry)
  }

  shelf
}

// Adds the entry, unless it's already on or its creator is at the limit.
inline fn Shelf.offer(edit self, entry: Entry) {
  claim @chosen.per_creator == old @chosen.per_creator
  claim @chosen.entries
    == if not (old @ids).has(entry.id)
        and selection.count_by(entry.creator, old @chosen.entries) < @chosen.per_creator {
          old @chosen.entries + [entry]
        } else {
          old @chosen.entries
        }

  if not @ids.has(entry.id) and @chosen.offer(entry) { @ids.add(entry.id) }
}

fn Shelf.fill(
  edit self,
  limits: Limits,
  edit lists: [[Entry]],
  round: ProofOnly<Round>,
  request: ProofOnly<Request>,
) {
  spec before = old @chosen.entries

  proved require request.has_unique_ids(), request.is_covered(lists, round)
  proved require limits == request.limits(round), request.placed.size <= before.size
  proved require @chosen.per_creator == limits.per_creator, fit(before, limits)
  proved require every entry in before { request.admits(entry, :open) }

  claim request.is_round(round, before, @chosen.entries)
    and @chosen.per_creator == limits.per_creator

  proof ids_tell_entries_apart(request)
  var left = merging.count_entries(lists)
  while left > 0 and @chosen.entries.size < limits.size {
    invariant left == merging.entry_count(lists)
    invariant @chosen.per_creator == limits.per_creator and fit(@chosen.entries, limits)
    invariant every entry in @chosen.entries { before.has(entry) or request.admits(entry, round) }
    invariant every entry: Entry {
      if merging.have(lists, entry) {
        request.admits(entry, round)
          and every rival in @chosen.entries { before.has(rival) or not outranks(entry, rival) }
      } else if merging.have(old lists, entry) {
        is_fair_despite(entry, @chosen.entries, limits, before)
      }
    }

    spec so_far = @chosen.entries
    entry = merging.take_best(edit lists) else break
    left -= 1
    proof selection.refusing_the_worst_is_fair(entry, so_far, limits, before)
    prove @ids.has(entry.id) == so_far.has(entry)
    @offer(entry)
    proof selection.choosing_more_stays_fair(so_far, @chosen.entries, limits, before)
  }

  prove every entry: Entry {
    if merging.have(old lists, entry) { is_fair_despite(entry, @chosen.entries, limits, before) }
  }

  prove every list in old lists {
    every entry: Entry {
      if is_fair_to(entry, list, limits) { is_fair_despite(entry, @chosen.entries, limits, before) }
    }
  } by {
    selection.fairness_carries_over(entry, list, @chosen.entries, limits, before)
  }

  prove every entry: Entry {
    if request.placed.size >= limits.size {
      is_fair_despite(entry, @chosen.entries, limits, before)
    }
  }
}
