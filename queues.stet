// The waiting videos, in a queue for each creator.

import ./selection { Entry, Limits, outranks }
import ./shortlist { Shortlist }
import ./video { CreatorId, VideoId }

// Longer runs pass over a flood from one creator in fewer steps, but a run that's blocked may be
// read to its end.
const max_run_size = 64

pub type Queues {
  // The creators are in order of id, and so are each one's videos.
  pub readonly by_id: List<List<Entry>>,
  // The same videos, in runs that each have one creator. A run is best first, and the runs are in
  // order of their best.
  runs: List<List<Entry>>,
}

pub fn Queues.new(take waiting: List<Entry>) -> Queues {
  waiting.sort_with((a, b) => a.id < b.id)
  var by_id = waiting.group_by(entry => entry.creator).values()
  by_id.sort_with((a, b) => a[0].creator < b[0].creator)

  waiting.sort_with(outranks)
  Queues { by_id, runs: runs_of(waiting) }
}

fn runs_of(ranked: [Entry]) -> List<List<Entry>> {
  var runs = List<List<Entry>>(), latest = Map<CreatorId, Int>()
  for entry in ranked {
    if latest.get(entry.creator) is some(number) and runs[number].size < max_run_size {
      runs[number].push(entry)
    } else {
      latest[entry.creator] = runs.size
      runs.push([entry])
    }
  }

  runs
}

// How many turns it takes to go through the longest queue, and so through them all.
pub fn Queues.cycle(self, offers_per_turn: Size) -> Int {
  if offers_per_turn == 0 { return 0 }
  longest = @by_id.map(queue => queue.size).max() else 0
  (@by_id.size * longest).ceil_div(offers_per_turn)
}

// Returns the videos that a turn offers. An offer lapses if its creator's are all blocked.
pub fn Queues.offers(self, turn: u64, offers_per_turn: Size, blocked: Set<VideoId>) -> List<Entry> {
  require offers_per_turn <= @by_id.size

  var offered = List<Entry>()
  creators = i128(@by_id.size)
  for at in 0..offers_per_turn {
    offer = i128(turn) * offers_per_turn + at
    queue = @by_id[Int(offer % creators)]
    place = Int(offer / creators % queue.size)
    if next_unblocked(queue, place, blocked) is some(entry) { offered.push(entry) }
  }

  offered
}

// Starts at the place, and goes round to the start.
fn next_unblocked(queue: [Entry], place: Size, blocked: Set<VideoId>) -> Entry? {
  require place < queue.size

  queue[place..].first_where(entry => not blocked.has(entry.id))
    else queue[..place].first_where(entry => not blocked.has(entry.id))
}

// Returns the best videos that aren't blocked, best first. It leaves a run as soon as the rest of
// it can't compete, so a flood of one creator's uploads doesn't slow it down.
pub fn Queues.best(self, limits: Limits, blocked: Set<VideoId>) -> List<Entry> {
  var best = Shortlist.new(limits)
  for run in @runs {
    if run[0].score < best.min_score() { break }
    for entry in run {
      if not best.wants(entry) { break }
      if not blocked.has(entry.id) { best.add(entry) }
    }
  }

  best.finish()
}
