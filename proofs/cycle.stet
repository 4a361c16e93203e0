// Why a cycle's offers reach every waiting video.

part of queues

// The first turn, from `start` on, that offers this video before passing over any that are blocked.
pub spec fn Queues.next_turn(self, entry: Entry, start: u64, offers_per_turn: Size) -> Int {
  opaque

  require @waiting.has(entry), offers_per_turn > 0

  claim start <= result < start + @cycle(offers_per_turn)
  claim every blocked: Set<VideoId> {
    blocked.has(entry.id) or @is_offered(entry, result, offers_per_turn, blocked)
  }

  (creators, cycle) = (@by_id.size, @cycle(offers_per_turn))
  creator = @by_id.find_where(queue => queue.has(entry)) else return start
  queue = @by_id[creator]
  place = queue.find(entry) else return start

  // Each video's offer comes round once in every `creators * queue.size`, which a cycle covers.
  number = next_offer(start * offers_per_turn, creator, creators, place, queue.size)
  prove creators * queue.size <= creators * @longest() <= cycle * offers_per_turn
  turn = number / offers_per_turn
  prove start <= turn < start + cycle
  prove turn * offers_per_turn <= number < turn * offers_per_turn + offers_per_turn
  prove every blocked: Set<VideoId> { blocked.has(entry.id) or @offer(number, blocked) == entry }

  prove every blocked: Set<VideoId> {
    blocked.has(entry.id) or @is_offered(entry, turn, offers_per_turn, blocked)
  }

  turn
}

// The first offer, from `first` on, that goes to this place in this creator's queue.
spec fn next_offer(first: Int, creator: Int, creators: Int, place: Int, places: Int) -> Int {
  opaque

  require first >= 0, 0 <= creator < creators, 0 <= place < places

  claim first <= result < first + creators * places
  claim result % creators == creator and result / creators % places == place

  lap = (first + creators - 1 - creator) / creators
  prove first <= lap * creators + creator < first + creators
  wanted = lap + (place - lap).floor_mod(places)
  prove lap <= wanted < lap + places and wanted % places == place
  prove (wanted * creators + creator) / creators == wanted
  wanted * creators + creator
}
