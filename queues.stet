// The waiting videos, in a queue for each creator.

import ./selection { Entry, Limits, outranks }
import ./shortlist { Shortlist }
import ./video { VideoId }

pub type Queues {
  // The creators are in order of id, and so are each one's videos.
  pub readonly by_id: List<List<Entry>>,
  // The same videos, with each creator's best first, and the creators in order of their best.
  by_rank: List<List<Entry>>,
}

pub fn Queues.new(take waiting: List<Entry>) -> Queues {
  waiting.sort_with((a, b) => a.id < b.id)
  var by_id = waiting.group_by(entry => entry.creator).values()
  by_id.sort_with((a, b) => a[0].creator < b[0].creator)

  var by_rank = copy by_id
  for edit queue in by_rank { queue.sort_with(outranks) }
  by_rank.sort_with((a, b) => a[0].score > b[0].score)
  Queues { by_id, by_rank }
}

// How many turns it takes to go through the longest queue, and so through them all.
pub fn Queues.cycle(self, offers_per_turn: Size) -> Int {
  if offers_per_turn == 0 { return 0 }
  longest = @by_id.map(queue => queue.size).max() else 0
  (@by_id.size * longest).ceil_div(offers_per_turn)
}

// Returns the videos that a turn offers. An offer lapses if its creator's are all blocked.
pub fn Queues.offers(self, turn: u64, offers_per_turn: Size, blocked: Set<VideoId>) -> List<Entry> {
  require offers_per_turn <= @by_id.size

  var offered = List<Entry>()
  creators = i128(@by_id.size)
  for at in 0..offers_per_turn {
    offer = i128(turn) * offers_per_turn + at
    queue = @by_id[Int(offer % creators)]
    place = Int(offer / creators % queue.size)
    if next_unblocked(queue, place, blocked) is some(entry) { offered.push(entry) }
  }

  offered
}

// Starts at the place, and goes round to the start.
fn next_unblocked(queue: [Entry], place: Size, blocked: Set<VideoId>) -> Entry? {
  require place < queue.size

  queue[place..].first_where(entry => not blocked.has(entry.id))
    else queue[..place].first_where(entry => not blocked.has(entry.id))
}

// Returns the best videos that aren't blocked, best first. It leaves a queue as soon as the rest of
// it can't compete, so a flood of one creator's uploads doesn't slow it down.
pub fn Queues.best(self, limits: Limits, blocked: Set<VideoId>) -> List<Entry> {
  var best = Shortlist.new(limits)
  for queue in @by_rank {
    if queue[0].score < best.min_score() { break }
    for entry in queue {
      if not best.wants(entry) { break }
      if not blocked.has(entry.id) { best.add(entry) }
    }
  }

  best.finish()
}
