// The waiting videos, in a queue for each creator.

import ./selection { Entry }

pub type Queues {
  // The creators are in order of id, and so are each one's videos.
  pub readonly by_id: List<List<Entry>>,
}

pub fn Queues.new(take waiting: List<Entry>) -> Queues {
  waiting.sort_with((a, b) => a.id < b.id)
  var by_id = waiting.group_by(entry => entry.creator).values()
  by_id.sort_with((a, b) => a[0].creator < b[0].creator)
  Queues { by_id }
}

// How many turns it takes to go through the longest queue, and so through them all.
pub fn Queues.cycle(self, offers_per_turn: Size) -> Int {
  if offers_per_turn == 0 { return 0 }
  longest = @by_id.map(queue => queue.size).max() else 0
  (@by_id.size * longest).ceil_div(offers_per_turn)
}
