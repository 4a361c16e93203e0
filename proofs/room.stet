// Why a choice that's fair to the best few of some entries is fair to them all.

part of selection

pub proof fn choosing_more_stays_fair(
  before: [Entry],
  after: [Entry],
  limits: Limits,
  favored: [Entry],
) {
  require before.is_prefix_of(after)

  claim every entry: Entry {
    if is_fair_despite(entry, before, limits, favored) {
      is_fair_despite(entry, after, limits, favored)
    }
  } by {
    prove after == before + after[before.size..]
  }
}

pub proof fn refusing_the_worst_is_fair(
  entry: Entry,
  chosen: [Entry],
  limits: Limits,
  favored: [Entry],
) {
  claim if (every rival in chosen { favored.has(rival) or not outranks(entry, rival) })
      and not leave_room(chosen, entry.creator, limits) {
    is_fair_despite(entry, chosen, limits, favored)
  }
}

pub proof fn fairness_carries_over(
  entry: Entry,
  few: [Entry],
  chosen: [Entry],
  limits: Limits,
  favored: [Entry],
) {
  require fit(few, limits), every each in few { is_fair_despite(each, chosen, limits, favored) }

  claim if is_fair_to(entry, few, limits) { is_fair_despite(entry, chosen, limits, favored) }

  (before, after) = (rivals(entry, few, []), rivals(entry, chosen, favored))
  prove every each in before {
    after.has(each) or not leave_room(after, each.creator, limits)
  } by {
    a_worse_entry_has_more_rivals(each, entry, chosen, favored)
  }

  // Each of the entry's old rivals was either chosen, or was itself crowded out by better ones.
  lack_of_room_carries_over(before, after, entry.creator, limits)
}

pub proof fn rivals_fit(entry: Entry, entries: [Entry], favored: [Entry], limits: Limits) {
  require fit(entries, limits)

  spec some_of_them = rivals(entry, entries, favored)

  claim fit(some_of_them, limits)
}

proof fn a_worse_entry_has_more_rivals(
  better: Entry,
  worse: Entry,
  entries: [Entry],
  favored: [Entry],
) {
  require not outranks(worse, better)

  spec (fewer, more) = (rivals(better, entries, favored), rivals(worse, entries, favored))

  claim fewer.size <= more.size
  claim count_by(better.creator, fewer) <= count_by(better.creator, more)
}

proof fn lack_of_room_carries_over(
  before: [Entry],
  after: [Entry],
  creator: CreatorId,
  limits: Limits,
) {
  require fit(before, limits)
  require every entry in before {
    after.has(entry) or not leave_room(after, entry.creator, limits)
  }

  claim if leave_room(after, creator, limits) { leave_room(before, creator, limits) }

  if after.size >= limits.size { return }
  prove every each: CreatorId { count_by(each, before) <= count_by(each, after) } by {
    if count_by(each, after) < limits.per_creator { a_subset_has_fewer(before, after, each) }
  }

  fewer_by_each_is_fewer(before, after)
}

proof fn a_subset_has_fewer(part: [Entry], whole: [Entry], creator: CreatorId) {
  require every entry: Entry { part.count_of(entry) <= 1 }
  require every entry in part { entry.creator != creator or whole.has(entry) }

  claim count_by(creator, part) <= count_by(creator, whole)

  prove part.all_distinct(entry => entry)

  pigeonhole(
    part.filter(entry => entry.creator == creator),
    entry => entry,
    whole.filter(entry => entry.creator == creator),
  )
}

proof fn fewer_by_each_is_fewer(fewer: [Entry], more: [Entry]) {
  require every creator: CreatorId { count_by(creator, fewer) <= count_by(creator, more) }
  decreases fewer.size

  claim fewer.size <= more.size

  if fewer.is_empty() { return }
  creator = fewer[0].creator
  prove count_by(creator, more) > 0
  if more.find_where(entry => entry.creator == creator) is some(at) {
    fewer_by_each_is_fewer(fewer.without(0), more.without(at))
  }
}

pub proof fn one_each_fits(entries: [Entry], limits: Limits) {
  require entries.all_distinct(entry => entry.creator), entries.size <= limits.size
  require entries.is_empty() or limits.per_creator > 0

  claim fit(entries, limits)
}
