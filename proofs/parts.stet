// Why the searches of a catalog leave out no video between them.

part of catalog

spec fn Catalog.has_shards(self, shards: [Shard]) -> Bool {
  are_consecutive(shards) and every shard in shards { shard.is_of(@videos, @averages) }
}

// The position where one search starts, and the one before it ends.
spec fn Catalog.part_start(self, number: Int) -> Int {
  @shards.get(number * shards_per_search)?.start else @videos.size
}

spec fn Catalog.is_best_of_part(
  self,
  best: [Entry],
  number: Int,
  search: Search,
  blocked: Set<VideoId>,
) -> Bool {
  search.has_found(best, @part_start(number), @part_start(number + 1), @videos, blocked)
}

proof fn parts_cover_the_catalog(
  catalog: Catalog,
  lists: [[Entry]],
  search: Search,
  request: Request,
) {
  require request.videos == catalog.videos,
    request.rules == search.rules,
    request.weights == search.weights
  require search.round is :open or search.placed_count == request.placed.size
  require lists.size == catalog.search_count()
  require every number, list in lists {
    catalog.is_best_of_part(list, number, search, request.blocked)
  }

  claim request.is_covered(lists, search.round)

  prove every number in 0..lists.size + 1 {
    every entry: Entry {
      if request.admits(entry, search.round) and entry.position < catalog.part_start(number) {
        any list in lists { is_fair_to(entry, list, search.limits()) }
      }
    }
  }
}
