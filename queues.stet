// The waiting videos, in a queue for each creator.

part proofs/cycle

import ./selection { Entry, Limits, are_in_order, fit, is_fair_to, outranks }
import ./shortlist { Shortlist }
import ./totals { max_videos }
import ./video { CreatorId, VideoId }

// Longer runs pass over a flood from one creator in fewer steps, but a run that's blocked may be
// read to its end.
const max_run_size = 64

pub type Queues {
  // The creators are in order of id, and so are each one's videos.
  pub readonly by_id: List<List<Entry>>,
  // The same videos, in runs that each have one creator. A run is best first, and the runs are in
  // order of their best.
  runs: List<List<Entry>>,
  pub readonly waiting: ProofOnly<List<Entry>>,
}
  claim are_queues(@by_id, @waiting) and are_runs(@runs, @waiting)
  claim @by_id.size <= max_videos and every queue in @by_id { queue.size <= max_videos }

pub spec fn are_queues(queues: [List<Entry>], waiting: [Entry]) -> Bool {
  are_groups(queues, waiting)
    and (every queue in queues { queue.strictly_sorted((a, b) => a.id < b.id) })
    and every later in 0..queues.size {
      every earlier in 0..later { queues[earlier][0].creator < queues[later][0].creator }
    }
}

spec fn are_runs(runs: [List<Entry>], waiting: [Entry]) -> Bool {
  are_groups(runs, waiting)
    and (every run in runs { run.strictly_sorted(outranks) })
    and every later in 0..runs.size {
      every earlier in 0..later {
        runs[earlier][0].score >= runs[later][0].score
          and every entry in runs[later] { not runs[earlier].has(entry) }
      }
    }
}

// Each group has videos of one creator, and between them they have just the waiting ones.
pub spec fn are_groups(groups: [List<Entry>], waiting: [Entry]) -> Bool {
  (every group in groups {
    group.size > 0
      and every entry in group { waiting.has(entry) and entry.creator == group[0].creator }
  })
    and every entry in waiting {
      any group in groups { group.has(entry) }
    }
}

pub fn Queues.new(take waiting: List<Entry>) -> Queues {
  proved require waiting.all_distinct(entry => entry.id), waiting.size <= max_videos

  claim result.waiting == old waiting and result.by_id.is_empty() == (old waiting).is_empty()

  waiting.sort_with((a, b) => a.creator < b.creator or (a.creator == b.creator and a.id < b.id))
  by_id = queues_of(waiting)

  waiting.sort_with(outranks)
  runs = runs_of(waiting)
  Queues { by_id, runs, waiting: proof_only(old waiting) }
}

fn queues_of(sorted: [Entry]) -> List<List<Entry>> {
  proved require sorted.strictly_sorted(
    (a, b) => a.creator < b.creator or (a.creator == b.creator and a.id < b.id)
  )

  claim are_queues(result, sorted) and result.is_empty() == sorted.is_empty()
  claim result.size <= sorted.size and every queue in result { queue.size <= sorted.size }

  var queues = List<List<Entry>>()
  for done, entry in sorted {
    invariant are_queues(queues, sorted[..done])

    if edit queues.last() is some(queue) and queue[0].creator == entry.creator {
      queue.push(entry)
    } else {
      queues.push([entry])
    }
  }

  queues
}

fn runs_of(ranked: [Entry]) -> List<List<Entry>> {
  proved require ranked.strictly_sorted(outranks)

  claim are_runs(result, ranked)

  var runs = List<List<Entry>>(), latest = Map<CreatorId, Int>()
  for done, entry in ranked {
    invariant are_runs(runs, ranked[..done])
    invariant every creator, number in latest {
      0 <= number < runs.size and runs[number][0].creator == creator
    }

    if latest.get(entry.creator) is some(number) and runs[number].size < max_run_size {
      runs[number].push(entry)
    } else {
      latest[entry.creator] = runs.size
      runs.push([entry])
    }
  }

  runs
}

// How many turns it takes to go through the longest queue, and so through them all.
pub fn Queues.cycle(self, offers_per_turn: Size) -> Int {
  claim result
    == if offers_per_turn == 0 { 0 } else { (@by_id.size * @longest()).ceil_div(offers_per_turn) }

  claim (result > 0) == (offers_per_turn > 0 and @by_id.size > 0)

  if offers_per_turn == 0 { return 0 }
  (@by_id.size * @longest()).ceil_div(offers_per_turn)
}

pub fn Queues.longest(self) -> Size {
  claim result <= max_videos and every queue in @by_id { queue.size <= result }
  claim if @by_id.is_empty() {
    result == 0
  } else {
    any queue in @by_id { queue.size == result }
  }

  @by_id.map(queue => queue.size).max() else 0
}

// The video that an offer is for, after it has passed over any that are blocked.
pub spec fn Queues.offer(self, number: Int, blocked: Set<VideoId>) -> Entry? {
  opaque

  claim if result is some(entry) {
    @waiting.has(entry)
      and not blocked.has(entry.id)
      and @by_id.size > 0
      and number >= 0
      and entry.creator == @by_id[number % @by_id.size][0].creator
  }

  if number < 0 or @by_id.is_empty() { return none }
  queue = @by_id[number % @by_id.size]
  place = number / @by_id.size % queue.size
  (queue[place..] + queue[..place]).first_where(entry => not blocked.has(entry.id))
}

// One of the turn's offers is for this video.
pub spec fn Queues.is_offered(
  self,
  entry: Entry,
  turn: Int,
  offers_per_turn: Int,
  blocked: Set<VideoId>,
) -> Bool {
  any number in turn * offers_per_turn..turn * offers_per_turn + offers_per_turn {
    @offer(number, blocked) == entry
  }
}

// Returns the videos that a turn offers. An offer lapses if its creator's are all blocked.
pub fn Queues.offers(self, turn: u64, offers_per_turn: Size, blocked: Set<VideoId>) -> List<Entry> {
  proved require offers_per_turn <= @by_id.size

  spec first = turn * offers_per_turn

  claim result.size <= offers_per_turn and result.all_distinct(entry => entry.creator)
  claim every entry: Entry {
    result.has(entry) == @is_offered(entry, turn, offers_per_turn, blocked)
  }

  var offered = List<Entry>()
  creators = i128(@by_id.size)
  for at in 0..offers_per_turn {
    invariant offered.size <= at and offered.all_distinct(entry => entry.creator)
    invariant every entry: Entry {
      offered.has(entry) == any number in first..first + at { @offer(number, blocked) == entry }
    }

    offer = i128(turn) * offers_per_turn + at

    // There are no more offers than creators, so no creator gets two.
    prove every number in first..first + at { number % creators != offer % creators }

    queue = @by_id[Int(offer % creators)]
    place = Int(offer / creators % queue.size)
    found = next_unblocked(queue, place, blocked)
    prove found == @offer(offer, blocked)
    if found is some(entry) { offered.push(entry) }
  }

  offered
}

// Starts at the place, and goes round to the start.
fn next_unblocked(queue: [Entry], place: Size, blocked: Set<VideoId>) -> Entry? {
  require place < queue.size

  claim result == (queue[place..] + queue[..place]).first_where(entry => not blocked.has(entry.id))

  queue[place..].first_where(entry => not blocked.has(entry.id))
    else queue[..place].first_where(entry => not blocked.has(entry.id))
}

// Returns the best videos that aren't blocked, best first. It leaves a run as soon as the rest of
// it can't compete, so a flood of one creator's uploads doesn't slow it down.
pub fn Queues.best(self, limits: Limits, blocked: Set<VideoId>) -> List<Entry> {
  claim fit(result, limits) and are_in_order(result)
  claim every entry in result { @waiting.has(entry) and not blocked.has(entry.id) }
  claim every entry in @waiting { blocked.has(entry.id) or is_fair_to(entry, result, limits) }

  var best = Shortlist.new(limits)
  for done, run in @runs {
    invariant every entry in best.entries {
      @waiting.has(entry)
        and not blocked.has(entry.id)
        and every later in @runs[done..] { not later.has(entry) }
    }

    invariant every earlier in @runs[..done] {
      every entry in earlier { blocked.has(entry.id) or best.accounts_for(entry) }
    }

    // No video in this run or a later one scores higher.
    if run[0].score < best.min_score() { break }

    add_run(edit best, run, blocked)
  }

  best.finish()
}

inline fn add_run(edit best: Shortlist, run: [Entry], blocked: Set<VideoId>) {
  proved require run.strictly_sorted(outranks)
  proved require every entry in run {
    entry.creator == run[0].creator and not best.entries.has(entry)
  }

  claim best.limits == old best.limits
  claim every entry in best.entries {
    (old best.entries).has(entry) or (run.has(entry) and not blocked.has(entry.id))
  }

  claim every entry: Entry {
    if (old best).accounts_for(entry) or (run.has(entry) and not blocked.has(entry.id)) {
      best.accounts_for(entry)
    }
  }

  for done, entry in run {
    invariant every each in best.entries {
      (old best.entries).has(each) or (run[..done].has(each) and not blocked.has(each.id))
    }

    if not best.wants(entry) {
      prove every later in run[done..] { not best.wants(later) }
      return
    }

    if not blocked.has(entry.id) { best.add(entry) }
  }
}
