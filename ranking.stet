// Gives a catalog's videos in exact order of rank, and scores only as many as that takes.

part of catalog

// How far ahead of their use the videos that a sweep found are fetched from memory.
const positions_ahead = 16

type Entry { score: i32, id: VideoId, position: Int }

fn outranks(a: Entry, b: Entry) -> Bool {
  a.score > b.score or (a.score == b.score and a.id < b.id)
}

type Ranking { sweep: Sweep, weights: Weights, scored: Heap<Entry> = Heap() }

// Returns the position of the best video that's left. It may skip any that the shelf would refuse.
fn Ranking.next(
  edit self,
  catalog: Catalog,
  shelf: Shelf,
  rules: Rules,
  blocked: Set<VideoId>,
) -> Int? {
  while not @is_settled() {
    var positions = List<Int>()
    @sweep.descend(catalog.shards, catalog.shard_size, edit positions)
    for entry in catalog.entries(positions, @weights, shelf, rules, blocked) {
      @scored.push(entry, outranks)
    }
  }

  @scored.pop(outranks)?.position
}

// Says whether the best of the scored videos outranks all the others, even in a tie.
fn Ranking.is_settled(self) -> Bool {
  @sweep.is_finished() or (@scored.peek() is some(best) and best.score > @sweep.score_limit())
}

fn Catalog.entries(
  self,
  positions: [Int],
  weights: Weights,
  shelf: Shelf,
  rules: Rules,
  blocked: Set<VideoId>,
) -> List<Entry> {
  var videos = List<Video>(), kept = List<Int>()
  videos.reserve(positions.size)
  kept.reserve(positions.size)
  for position in positions.first_items(positions_ahead) { @videos.prefetch(position) }
  for at, position in positions {
    if positions.get(at + positions_ahead) is some(later) { @videos.prefetch(later) }
    video = @videos[position]
    if blocked.has(video.id) or not shelf.has_room_for(video.creator, rules) { continue }
    videos.push(video)
    kept.push(position)
  }

  var scores = List.filled(videos.size, i32(0))
  vector_score.write_scores(edit scores, videos, @averages, weights)
  List.filled_by(videos.size, at => Entry {
    score: scores[at],
    id: videos[at].id,
    position: kept[at],
  })
}
