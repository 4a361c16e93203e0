// Shelves with trial slots, which go to each waiting newcomer in turn.

import ./catalog { Catalog }
import ./picking { Pick, Round, Rules }
import ./queues { Queues }
import ./score { Weights }
import ./selection { Entry }
import ./video { VideoId }

// What all the turns have in common. It shares its catalog, so that it can be stored, and can't be
// used with the wrong one.
pub type Rotation {
  pub readonly catalog: Frozen<Catalog>,
  pub readonly rules: Rules,
  pub readonly weights: Weights,
  // The newcomers that reach the minimum score, blocked or not, and the creators that have one.
  pub readonly waiting_videos: Size,
  pub readonly waiting_creators: Size,
  // Any run of this many consecutive turns offers every waiting video. It's 0 if none is offered.
  pub readonly cycle: Int,
  offers_per_turn: Size,
  queues: Queues,
}

pub fn Rotation.new(
  take catalog: Frozen<Catalog>,
  rules: Rules,
  trial_slots: Size,
  weights: Weights = Weights {},
) -> Rotation {
  waiting = find_waiting(catalog.value, rules, weights)
  waiting_videos = waiting.size
  queues = Queues.new(waiting)
  waiting_creators = queues.by_id.size
  offers_per_turn = if rules.per_creator == 0 {
    0
  } else {
    min(min(trial_slots, rules.size), waiting_creators)
  }

  cycle = queues.cycle(offers_per_turn)
  Rotation {
    catalog,
    rules,
    weights,
    waiting_videos,
    waiting_creators,
    cycle,
    offers_per_turn,
    queues,
  }
}

// Fills the shelf for one turn, and returns it with the highest score first.
pub fn Rotation.fill(self, turn: u64, blocked: Set<VideoId>) -> List<Pick> {
  offered = @queues.offers(turn, @offers_per_turn, blocked)
  limits = Round.reserved.limits(@rules, offered.size)
  newcomers = if offered.size < limits.size { @queues.best(limits, blocked) } else { [] }
  @catalog.fill_around(offered, newcomers, @rules, blocked, @weights)
}

// The videos that wait for a trial slot are those that may have a reserved one.
fn find_waiting(catalog: Catalog, rules: Rules, weights: Weights) -> List<Entry> {
  var waiting = List<Entry>()
  for position, video in catalog.videos {
    if not picking.is_newcomer(video, rules) { continue }
    score = i32(catalog.explain(position, weights).total())
    if Round.reserved.accepts(video, score, rules) {
      waiting.push(Entry { score, id: video.id, creator: video.creator, position })
    }
  }

  waiting
}
