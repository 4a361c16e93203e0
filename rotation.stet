// Shelves with trial slots, which go to each waiting newcomer in turn.

import ./catalog { Catalog }
import ./definition { score_of }
import ./duplicates
import ./picking { Request }
import ./promises { crowd_out, is_allowed, is_fair, is_genuine, is_left_off, is_ranked }
import ./queues { Queues }
import ./round { Round }
import ./rules { Pick, Rules, is_newcomer }
import ./score { Weights }
import ./selection { Entry, is_entry }
import ./video { Video, VideoId }

// What all the turns have in common. It shares its catalog, so that it can be stored, and can't be
// used with the wrong one.
pub type Rotation {
  pub readonly catalog: Frozen<Catalog>,
  pub readonly rules: Rules,
  pub readonly weights: Weights,
  // The newcomers that reach the minimum score, blocked or not, and the creators that have one.
  pub readonly waiting_videos: Size,
  pub readonly waiting_creators: Size,
  // Any run of this many consecutive turns offers every waiting video. It's 0 if none is offered.
  pub readonly cycle: Int,
  offers_per_turn: Size,
  queues: Queues,
  // It's found once, since that reads the whole catalog.
  pinned: Entry?,
}
  claim are_the_waiting(@queues.waiting, @catalog.videos, @rules, @weights)
  claim @waiting_videos
    == @catalog.videos.count(video => is_waiting(video, @catalog.videos, @rules, @weights))
  claim @waiting_creators == @queues.by_id.size and @cycle == @queues.cycle(@offers_per_turn)
  claim @offers_per_turn <= min(@rules.size, @waiting_creators)
  claim @offers_per_turn == 0 or @rules.per_creator > 0
  claim picking.is_the_pin(@pinned, @catalog.videos, @rules, @weights)

pub spec fn is_waiting(video: Video, videos: [Video], rules: Rules, weights: Weights) -> Bool {
  promises.is_eligible(video, score_of(video, videos, weights), rules)
}

spec fn are_the_waiting(entries: [Entry], videos: [Video], rules: Rules, weights: Weights) -> Bool {
  every entry: Entry {
    entries.has(entry)
      == (is_entry(entry, videos, weights)
        and is_waiting(videos[entry.position], videos, rules, weights))
  }
}

// One of the turn's offers is for the video with this id.
pub spec fn Rotation.offers(self, id: VideoId, turn: u64, blocked: Set<VideoId>) -> Bool {
  opaque

  any entry in @queues.waiting {
    entry.id == id and @queues.is_offered(entry, turn, @offers_per_turn, blocked)
  }
}

pub fn Rotation.new(
  take catalog: Frozen<Catalog>,
  rules: Rules,
  trial_slots: Size,
  weights: Weights = Weights {},
) -> Rotation {
  claim terminates
  claim result.catalog.videos == catalog.videos
    and result.rules == rules
    and result.weights == weights

  // There's a cycle whenever some video is waiting, and a shelf has a trial slot that it may take.
  claim result.offers_per_turn
    == if rules.per_creator == 0 {
      0
    } else {
      min(min(trial_slots, rules.size), result.waiting_creators)
    }

  claim (result.cycle > 0)
    == (result.waiting_videos > 0 and trial_slots > 0 and rules.size > 0 and rules.per_creator > 0)

  waiting = find_waiting(catalog.value, rules, weights)
  waiting_videos = waiting.size
  queues = Queues.new(waiting)
  waiting_creators = queues.by_id.size
  offers_per_turn = if rules.per_creator == 0 {
    0
  } else {
    min(min(trial_slots, rules.size), waiting_creators)
  }

  cycle = queues.cycle(offers_per_turn)
  pinned = catalog.find_pinned(rules, weights)
  Rotation {
    catalog,
    rules,
    weights,
    waiting_videos,
    waiting_creators,
    cycle,
    offers_per_turn,
    queues,
    pinned,
  }
}

// Fills the shelf for one turn, and returns it with the highest score first.
pub fn Rotation.fill(self, turn: u64, blocked: Set<VideoId>) -> List<Pick> {
  spec videos = @catalog.videos

  claim terminates

  // It's a right shelf, as promises.stet defines that.
  claim is_allowed(result, @rules, blocked)
  claim is_ranked(result)
  claim every pick in result { is_genuine(pick, videos, @rules, @weights) }
  claim is_fair(result, videos, @rules, blocked, @weights)

  // The pinned video is on, unless it's blocked or the trial picks alone leave it no room.
  claim every video in videos {
    if @rules.pin == video.id and is_left_off(video, result, blocked) {
      crowd_out(result.filter(pick => pick.is_trial), video, @rules.size, @rules)
    }
  }

  // The trial picks are exactly the offered videos.
  claim every pick in result { pick.is_trial == @offers(pick.video.id, turn, blocked) }
  claim every id: VideoId {
    if @offers(id, turn, blocked) {
      any pick in result { pick.video.id == id }
    }
  }

  // Only waiting videos get trial slots, and however many a creator has, it gets one at most.
  claim every pick in result {
    if pick.is_trial { is_waiting(pick.video, videos, @rules, @weights) }
  }

  claim every a in result {
    every b in result {
      if a.is_trial and b.is_trial and a.video.creator == b.video.creator {
        a.video.id == b.video.id
      }
    }
  }

  offered = @queues.offers(turn, @offers_per_turn, blocked)
  placed = picking.place(offered, @pinned, @rules, blocked)
  limits = Round.reserved.limits(@rules, placed.size)
  newcomers = if placed.size < limits.size { @queues.best(limits, blocked) } else { [] }

  spec request = Request { videos, rules: @rules, blocked, weights: @weights, offered, placed }

  prove every entry: Entry {
    request.admits(entry, :reserved) == (@queues.waiting.has(entry) and not blocked.has(entry.id))
  }

  prove every entry in offered { request.admits(entry, :reserved) }
  prove every id: VideoId {
    @offers(id, turn, blocked) == offered.any(entry => entry.id == id)
  }

  proof selection.one_each_fits(offered, request.limits(:open))
  proof picking.the_start_is_valid(request, @pinned)
  picks = @catalog.fill_around(offered, placed, newcomers, @rules, blocked, @weights)
  prove every pick in picks {
    every entry in offered {
      if entry.id == pick.video.id { pick.video == videos[entry.position] }
    }
  } by {
    duplicates.an_id_names_one_video(videos, pick.video, entry.position)
  }

  picks
}

// Any run of consecutive turns as long as the cycle has one in which the video is a trial pick,
// unless it's blocked then. It doesn't matter what else is blocked, in that turn or any other.
pub proof fn a_cycle_tries_every_waiting_video(
  rotation: Rotation,
  position: Size,
  start: u64,
  blocked: Set<VideoId>,
) {
  spec videos = rotation.catalog.videos

  require rotation.cycle > 0, start + rotation.cycle - 1 <= u64.max_value()
  require position < videos.size,
    is_waiting(videos[position], videos, rotation.rules, rotation.weights)

  // The turn doesn't depend on what's blocked.
  spec video = videos[position]
  spec score = i32(score_of(video, videos, rotation.weights))
  spec entry = Entry { score, id: video.id, creator: video.creator, position }
  spec turn = rotation.queues.next_turn(entry, start, rotation.offers_per_turn)

  claim start <= turn < start + rotation.cycle
  claim if rotation.fill(u64(turn), blocked) returns picks {
    blocked.has(video.id) or any pick in picks { pick.is_trial and pick.video == video }
  }

  prove blocked.has(video.id) or rotation.offers(video.id, u64(turn), blocked)
  prove every other in videos {
    if other.id == video.id { other == video }
  } by {
    duplicates.an_id_names_one_video(videos, other, position)
  }
}

// The videos that wait for a trial slot are those that may have a reserved one.
fn find_waiting(catalog: Catalog, rules: Rules, weights: Weights) -> List<Entry> {
  spec videos = catalog.videos

  claim are_the_waiting(result, videos, rules, weights) and result.all_distinct(entry => entry.id)
  claim result.size == videos.count(video => is_waiting(video, videos, rules, weights))

  var waiting = List<Entry>()
  for position, video in catalog.videos {
    invariant waiting.size
      == videos[..position].count(each => is_waiting(each, videos, rules, weights))
    invariant every entry: Entry {
      waiting.has(entry)
        == (entry.position < position
          and is_entry(entry, videos, weights)
          and is_waiting(videos[entry.position], videos, rules, weights))
    }

    prove every entry in waiting { entry.id != video.id } by {
      prove waiting.has(entry)
      duplicates.ids_differ(videos, entry.position, position)
    }

    // Without this, the count takes a long search, which an importer would have to repeat.
    prove videos[..position + 1].count(each => is_waiting(each, videos, rules, weights))
      == waiting.size + Int(is_waiting(video, videos, rules, weights))

    if not is_newcomer(video, rules) { continue }
    score = i32(catalog.explain(position, weights).total())
    prove Round.reserved.accepts(video, score, rules) == is_waiting(video, videos, rules, weights)
    if Round.reserved.accepts(video, score, rules) {
      waiting.push(Entry { score, id: video.id, creator: video.creator, position })
    }
  }

  waiting
}
