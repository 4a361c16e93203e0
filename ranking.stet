// Finds the best videos in some of the shards, and scores only as many as that takes.

part of catalog

type Entry { score: i32, id: VideoId, position: Int }

fn outranks(a: Entry, b: Entry) -> Bool {
  (a.score > b.score) | ((a.score == b.score) & (a.id < b.id))
}

// What to look for.
type Search { count: Size, only_newcomers: Bool, rules: Rules, weights: Weights }

// Returns the best `count` videos of these shards that could share a shelf, best first.
//
// A video is left out only if its creator has `per_creator` better ones, or `count` better ones fit
// on a shelf together. Either way it can't win an open slot, whatever the other shards hold and
// whichever newcomers take the reserved slots. So the shortlists of separate shards can be merged.
fn Catalog.shortlist(self, shards: [Index], search: Search, blocked: Set<VideoId>) -> List<Entry> {
  if search.count == 0 or search.rules.per_creator == 0 { return [] }

  var ceilings = Ceilings.new(search.weights, @averages.lowest_age_hours)
  if search.only_newcomers { ceilings = ceilings.for_newcomers(search.rules) }
  var sweep = Sweep.new(shards, ceilings), positions = List<Int>(), scored = List<Entry>()
  var chosen = List<Entry>(), counts = Map<CreatorId, Int>()
  counts.reserve(min(search.count, shards.sum(shard => shard.size)))
  while chosen.size < search.count and not sweep.is_finished() {
    positions.clear()
    sweep.descend(shards, chosen.size + scored.size >= search.count, edit positions)
    @score_found(edit positions, search, blocked, edit scored)

    // A video's rank is settled once no other can even tie with it.
    var settled = Heap<Entry>()
    limit = sweep.score_limit()
    scored.retain(entry => {
      if entry.score <= limit { return true }
      if counts.get(@videos[entry.position].creator) != search.rules.per_creator {
        settled.push(entry, outranks)
      }

      false
    })

    while chosen.size < search.count and settled.pop(outranks) is some(best) {
      edit count = counts.get_or_insert(@videos[best.position].creator, 0)
      if count == search.rules.per_creator { continue }
      count += 1
      chosen.push(best)
    }
  }

  chosen
}

// Scores those of the videos that could still be chosen. Each step has a loop of its own, so that
// its reads from memory overlap.
fn Catalog.score_found(
  self,
  edit positions: List<Int>,
  search: Search,
  blocked: Set<VideoId>,
  edit scored: List<Entry>,
) {
  if positions.is_empty() { return }
  is_blocked = positions.map(position => @videos[position].id).map(id => blocked.has(id))
  var kept = 0
  for at, is_out in is_blocked {
    positions[kept] = positions[at]
    kept += Int(not is_out)
  }

  videos = positions[..kept].map(position => @videos[position])
  var scores = List.filled(videos.size, i32(0))
  vector_score.write_scores(edit scores, videos, @averages, search.weights)
  for at, video in videos {
    if search.only_newcomers and not picking.is_newcomer(video, search.rules) { continue }
    scored.push(Entry { score: scores[at], id: video.id, position: positions[at] })
  }
}

// Removes the best of the lists' first entries, and returns its position.
fn Catalog.take_best(self, edit lists: [[Entry]]) -> Int? {
  var best = 0
  for at, list in lists {
    if list.first() is some(entry) and (lists[best].is_empty() or outranks(entry, lists[best][0])) {
      best = at
    }
  }

  entry = try lists.get(best)?.first()
  position = entry.position
  lists[best] = lists[best][1..]

  // Its video is in another core's cache.
  if lists[best].get(1) is some(later) { @videos.prefetch(later.position) }
  position
}
