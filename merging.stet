// Takes entries from several lists, best first.

import ./selection { Entry, are_in_order, outranks }

pub spec fn have(lists: [[Entry]], entry: Entry) -> Bool {
  any list in lists { list.has(entry) }
}

pub spec fn entry_count(lists: [[Entry]]) -> Int {
  claim result >= 0 and every list in lists { list.size <= result }

  lists.sum(list => list.size)
}

pub fn count_entries(lists: [[Entry]]) -> i128 {
  claim result == entry_count(lists)

  lists.sum(list => i128(list.size))
}

// Removes the best of the lists' first entries.
pub fn take_best(edit lists: [[Entry]]) -> Entry? {
  proved require every list in lists { are_in_order(list) }

  claim every list in lists { are_in_order(list) }
  claim if result is some(best) {
    have(old lists, best)
      and entry_count(lists) == entry_count(old lists) - 1
      and (every entry: Entry {
        have(old lists, entry) == (entry == best or have(lists, entry))
      })
      and every entry: Entry {
        if have(lists, entry) { not outranks(entry, best) }
      }
  } else {
    every entry: Entry { not have(old lists, entry) and not have(lists, entry) }
  }

  if lists.is_empty() { return none }

  var best = 0
  for at, list in lists {
    if list.is_empty() { continue }
    if lists[best].is_empty() or outranks(list[0], lists[best][0]) { best = at }
  }

  entry = try lists[best].first()
  lists[best] = lists[best][1..]
  entry
}
