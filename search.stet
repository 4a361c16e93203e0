// Finds the best videos in some of the shards, and scores only as many as that takes.

part of catalog

// A scan scores this many videos at a time.
const videos_per_scan_step = 1024

// What to look for. `placed_count` is how many videos go on the shelf before the rounds.
type Search { round: Round, rules: Rules, weights: Weights, placed_count: Size = 0 }

fn Search.accepts(self, video: Video, score: i32) -> Bool { @round.accepts(video, score, @rules) }
fn Search.min_score(self) -> Int { @round.min_score(@rules) }
fn Search.limits(self) -> Limits { @round.limits(@rules, @placed_count) }

spec fn Search.is_candidate(self, entry: Entry, videos: [Video], blocked: Set<VideoId>) -> Bool {
  is_entry(entry, videos, @weights)
    and not blocked.has(entry.id)
    and @accepts(videos[entry.position], entry.score)
}

// These are the best candidates that have positions from `start` to `end`, best first.
spec fn Search.has_found(
  self,
  best: [Entry],
  start: Int,
  end: Int,
  videos: [Video],
  blocked: Set<VideoId>,
) -> Bool {
  fit(best, @limits())
    and are_in_order(best)
    and (every entry in best { @is_candidate(entry, videos, blocked) })
    and every entry: Entry {
      if start <= entry.position < end and @is_candidate(entry, videos, blocked) {
        is_fair_to(entry, best, @limits())
      }
    }
}

fn Catalog.search_count(self) -> Int { @shards.size.ceil_div(shards_per_search) }

// Searches one group of `shards_per_search` shards.
fn Catalog.search_part(self, number: Int, search: Search, blocked: Set<VideoId>) -> List<Entry> {
  require 0 <= number < @search_count()

  claim @is_best_of_part(result, number, search, blocked)

  @search(@shards.chunk_up_to(number, shards_per_search), search, blocked)
}

// Returns what a Shortlist would keep of these shards' videos, which have to be consecutive.
fn Catalog.search(self, shards: [Shard], search: Search, blocked: Set<VideoId>) -> List<Entry> {
  require not shards.is_empty()
  proved require @has_shards(shards)

  claim search.has_found(result, shards[0].start, shards[shards.size - 1].end(), @videos, blocked)

  limits = search.limits()
  if limits.size == 0 or limits.per_creator == 0 { return [] }

  // A video that a sweep finds costs several times as much as one that's scanned. So a sweep that
  // finds many and can use few, as when most are blocked or tie, gives way to a scan.
  last = shards[shards.size - 1]
  size = last.start + last.size - shards[0].start
  budget = size / 16 + 8 * limits.size
  if size > width and @sweep(shards, search, blocked, budget) is some(entries) { return entries }
  @scan(shards[0].start, size, search, blocked)
}

// Scores the videos with the highest ceilings first, and stops when the rest can't compete or
// can't reach the round's minimum. Returns none if that takes more videos than the budget.
fn Catalog.sweep(
  self,
  shards: [Shard],
  search: Search,
  blocked: Set<VideoId>,
  budget: Int,
) -> List<Entry>? {
  require not shards.is_empty()
  proved require @has_shards(shards)

  claim if result is some(best) {
    search.has_found(best, shards[0].start, shards[shards.size - 1].end(), @videos, blocked)
  }

  var ceilings = Ceilings.new(search.weights, @averages.lowest_age_hours)
  if search.round is :reserved { ceilings = ceilings.for_newcomers(search.rules) }

  proof consecutive_shards_leave_no_gap(shards)
  prove every position: Int {
    height(ceilings, shards, position) == 0
      or (0 <= position < @videos.size and has_position(shards, position))
  } by {
    // A sweep only finds the positions of these shards.
    a_video_is_under_its_height(ceilings, shards, @videos, @averages, position)
  }

  prove every entry: Entry {
    if has_position(shards, entry.position) and search.is_candidate(entry, @videos, blocked) {
      ceilings.allow(height(ceilings, shards, entry.position), entry.score)
    }
  } by {
    a_video_is_under_its_height(ceilings, shards, @videos, @averages, entry.position)
  }

  var sweep = Sweep.new(shards, ceilings), positions = List<Int>(), spare = budget
  var ranking = Ranking.new(search.limits(), proof_only(sweep.score_limit()))
  while not ranking.is_full()
      and not sweep.is_finished()
      and sweep.score_limit() >= search.min_score() {
    // The ranking has been given exactly the candidates that the level has passed.
    invariant sweep.is_of(shards) and identical(sweep.ceilings, ceilings)
    invariant ranking.limits == search.limits() and ranking.score_limit == sweep.score_limit()
    invariant every entry: Entry {
      ranking.added.has(entry)
        == (search.is_candidate(entry, @videos, blocked)
          and height(ceilings, shards, entry.position) > sweep.level)
    }

    decreases sweep.level

    sweep.descend(shards, ranking.has_enough_entries(), edit positions)
    if positions.size > spare { return none }
    spare -= positions.size

    @score_found(edit positions, search, blocked, edit ranking)
    ranking.settle_above(sweep.score_limit())
  }

  ranking.finish()
}

// Each step has a loop of its own, with no branch on a video, so that its reads from memory
// overlap.
fn Catalog.score_found(
  self,
  edit positions: List<Int>,
  search: Search,
  blocked: Set<VideoId>,
  edit ranking: Ranking,
) {
  proved require are_positions(positions, @videos)
  proved require every entry: Entry {
    if positions.has(entry.position) and search.is_candidate(entry, @videos, blocked) {
      entry.score <= ranking.score_limit and not ranking.added.has(entry)
    }
  }

  claim every entry: Entry {
    is_new = (old positions).has(entry.position) and search.is_candidate(entry, @videos, blocked)
    ranking.added.has(entry) == ((old ranking.added).has(entry) or is_new)
  }

  @remove_blocked(edit positions, blocked)
  if positions.is_empty() { return }

  videos = positions.map(position => @videos[position])
  for at, score in @scores_of(videos, search.weights) {
    invariant every entry: Entry {
      is_new = positions[..at].has(entry.position) and search.is_candidate(entry, @videos, blocked)
      ranking.added.has(entry) == ((old ranking.added).has(entry) or is_new)
    }

    prove is_entry(entry_for(videos[at], positions[at], score), @videos, search.weights)
    if search.accepts(videos[at], score) {
      ranking.add(entry_for(videos[at], positions[at], score))
    }
  }
}

fn Catalog.remove_blocked(self, edit positions: List<Int>, blocked: Set<VideoId>) {
  proved require are_positions(positions, @videos)

  claim positions == (old positions).filter(position => not blocked.has(@videos[position].id))
  claim are_positions(positions, @videos)

  var kept = 0
  for at, id in positions.map(position => @videos[position].id) {
    invariant 0 <= kept <= at and positions[at..] == (old positions)[at..]
    invariant positions[..kept]
      == (old positions)[..at].filter(position => not blocked.has(@videos[position].id))

    positions[kept] = positions[at]
    kept += Int(not blocked.has(id))
  }

  positions.truncate(kept)
}

spec fn are_positions(positions: [Int], videos: [Video]) -> Bool {
  positions.all_distinct(position => position)
    and every position in positions { 0 <= position < videos.size }
}

// Scores every video in a range.
fn Catalog.scan(
  self,
  start: Size,
  size: Size,
  search: Search,
  blocked: Set<VideoId>,
) -> List<Entry> {
  proved require start + size <= @videos.size

  claim search.has_found(result, start, start + size, @videos, blocked)

  var best = Shortlist.new(search.limits())
  for step in 0..size.ceil_div(videos_per_scan_step) {
    invariant search.has_scanned(
      best,
      start,
      start + min(step * videos_per_scan_step, size),
      @videos,
      blocked,
    )

    first = start + step * videos_per_scan_step
    videos = @videos[first..min(first + videos_per_scan_step, start + size)]
    for at, score in @scores_of(videos, search.weights) {
      invariant search.has_scanned(best, start, first + at, @videos, blocked)

      if score < best.min_score() or not search.accepts(videos[at], score) { continue }
      entry = entry_for(videos[at], first + at, score)
      if best.wants(entry) and not blocked.has(entry.id) { best.add(entry) }
    }
  }

  best.finish()
}

spec fn Search.has_scanned(
  self,
  best: Shortlist,
  start: Int,
  end: Int,
  videos: [Video],
  blocked: Set<VideoId>,
) -> Bool {
  best.limits == @limits()
    and (every entry in best.entries {
      entry.position < end and @is_candidate(entry, videos, blocked)
    })
    and every entry: Entry {
      if start <= entry.position < end and @is_candidate(entry, videos, blocked) {
        best.accounts_for(entry)
      }
    }
}

fn Catalog.scores_of(self, videos: [Video], weights: Weights) -> List<i32> {
  proved require @averages.has_all(videos)

  claim vector_score.are_scores(result, videos, @averages, weights)

  var scores = List.filled(videos.size, i32(0))
  vector_score.write_scores(edit scores, videos, @averages, weights)
  scores
}

fn entry_for(video: Video, position: Int, score: i32) -> Entry {
  Entry { score, id: video.id, creator: video.creator, position }
}
