// Finds the best videos in some of the shards, and scores only as many as that takes.

part of catalog

type Entry { score: i32, id: VideoId, position: Int }

fn outranks(a: Entry, b: Entry) -> Bool {
  (a.score > b.score) | ((a.score == b.score) & (a.id < b.id))
}

// What to look for.
type Search { count: Size, only_newcomers: Bool, rules: Rules, weights: Weights }

// Returns the best `count` videos of these shards that could share a shelf, best first.
//
// A video is left out only if its creator has `per_creator` better ones, or `count` better ones fit
// on a shelf together. Either way it can't win an open slot, whatever the other shards hold and
// whichever newcomers take the reserved slots. So the shortlists of separate shards can be merged.
fn Catalog.shortlist(self, shards: [Index], search: Search, blocked: Set<VideoId>) -> List<Entry> {
  if search.count == 0 or search.rules.per_creator == 0 { return [] }

  var ceilings = Ceilings.new(search.weights, @averages.lowest_age_hours)
  if search.only_newcomers { ceilings = ceilings.for_newcomers(search.rules) }
  var sweep = Sweep.new(shards, ceilings), positions = List<Int>(), scored = Heap<Entry>()
  var chosen = List<Entry>(), counts = Map<CreatorId, Int>()
  while chosen.size < search.count and not sweep.is_finished() {
    positions.clear()
    sweep.descend(shards, chosen.size + scored.size >= search.count, edit positions)
    @score_found(edit positions, search, blocked, counts, edit scored)

    // A video's rank is settled once no other can even tie with it.
    while chosen.size < search.count
        and scored.peek() is some(best)
        and sweep.is_below(best.score) {
      edit count = counts.get_or_insert(@videos[best.position].creator, 0)
      if count < search.rules.per_creator {
        count += 1
        chosen.push(best)
      }

      scored.pop(outranks)
    }
  }

  chosen
}

// Scores those of the videos that could still be chosen. Each step has a loop of its own, so that
// its reads from memory overlap.
fn Catalog.score_found(
  self,
  edit positions: List<Int>,
  search: Search,
  blocked: Set<VideoId>,
  counts: Map<CreatorId, Int>,
  edit scored: Heap<Entry>,
) {
  if positions.is_empty() { return }
  var videos = positions.map(position => @videos[position]), kept = 0
  for at in 0..videos.size {
    video = videos[at]
    (videos[kept], positions[kept]) = (video, positions[at])
    kept += Int(not blocked.has(video.id))
  }

  videos.truncate(kept)
  var scores = List.filled(videos.size, i32(0))
  vector_score.write_scores(edit scores, videos, @averages, search.weights)
  for at, video in videos {
    if search.only_newcomers and not picking.is_newcomer(video, search.rules) { continue }
    if counts.get(video.creator) == search.rules.per_creator { continue }
    scored.push(Entry { score: scores[at], id: video.id, position: positions[at] }, outranks)
  }
}

// Removes the best of the lists' first entries, and returns its position.
fn take_best(edit lists: [[Entry]]) -> Int? {
  var best = 0
  for at, list in lists {
    if list.first() is some(entry) and (lists[best].is_empty() or outranks(entry, lists[best][0])) {
      best = at
    }
  }

  entry = try lists.get(best)?.first()
  position = entry.position
  lists[best] = lists[best][1..]
  position
}
