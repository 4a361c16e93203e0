// What the proofs know of one call of `fill`, from its inputs to its picks.

part of picking

// All that decides a shelf.
pub spec data Request {
  videos: List<Video>,
  rules: Rules,
  blocked: Set<VideoId>,
  weights: Weights,
  // The trial picks.
  offered: List<Entry>,
  // Those, and the pinned video if it has a slot.
  placed: List<Entry>,
}

pub spec fn Request.limits(self, round: Round) -> Limits {
  round.limits(@rules, min(@placed.size, @rules.size))
}

pub spec fn Request.has_unique_ids(self) -> Bool {
  every id: VideoId { count_with_id(@videos, id) <= 1 }
}

pub spec fn Request.admits(self, entry: Entry, round: Round) -> Bool {
  is_entry(entry, @videos, @weights)
    and not @blocked.has(entry.id)
    and round.accepts(@videos[entry.position], entry.score, @rules)
}

// The trial picks are waiting videos, and the placed videos fit on a shelf together.
pub spec fn Request.has_valid_start(self) -> Bool {
  fit(@placed, @limits(:open))
    and (every entry in @offered { @admits(entry, :reserved) })
    and (every entry in @placed { @admits(entry, :open) })
    and @places_the_pin()
}

// The trial picks are followed by the pinned video alone, if they leave room for it.
pub spec fn Request.places_the_pin(self) -> Bool {
  opaque

  @offered.is_prefix_of(@placed)
    and (every entry in @placed { @offered.has(entry) or @rules.pin == entry.id })
    and every entry: Entry {
      if @admits(entry, :open) and @rules.pin == entry.id {
        @placed.has(entry) or not leave_room(@offered, entry.creator, @limits(:open))
      }
    }
}

// This is the entry of the video that the pin names, or none if there's no such video.
pub spec fn is_the_pin(pinned: Entry?, videos: [Video], rules: Rules, weights: Weights) -> Bool {
  if pinned is some(entry) {
    is_entry(entry, videos, weights) and rules.pin == entry.id
  } else {
    every video in videos { rules.pin != video.id }
  }
}

// What `place` returns.
pub spec fn with_pin(
  offered: [Entry],
  pinned: Entry?,
  rules: Rules,
  blocked: Set<VideoId>,
) -> [Entry] {
  opaque

  pin = pinned else return offered
  has_room = leave_room(offered, pin.creator, Round.open.limits(rules, 0))
  if has_room and not blocked.has(pin.id) and not offered.has(pin) {
    offered + [pin]
  } else {
    offered
  }
}

// Each list is the best few of some of the round's candidates, and between them they cover all,
// unless the placed videos leave the round no room.
pub spec fn Request.is_covered(self, lists: [[Entry]], round: Round) -> Bool {
  limits = @limits(round)
  (every list in lists { fit(list, limits) and are_in_order(list) })
    and (every entry: Entry {
      if merging.have(lists, entry) { @admits(entry, round) }
    })
    and every entry: Entry {
      if @admits(entry, round) and @placed.size < limits.size {
        any list in lists { is_fair_to(entry, list, limits) }
      }
    }
}

// A round that started with `before` on the shelf was right to end with `after`.
pub spec fn Request.is_round(self, round: Round, before: [Entry], after: [Entry]) -> Bool {
  limits = @limits(round)
  fit(after, limits)
    and before.is_prefix_of(after)
    and (every entry in after { before.has(entry) or @admits(entry, round) })
    and every entry: Entry {
      if @admits(entry, round) { is_fair_despite(entry, after, limits, before) }
    }
}

pub spec fn Choice.answers(self, request: Request) -> Bool {
  request.is_round(:reserved, request.placed, @after_reserved)
    and request.is_round(:open, @after_reserved, @after_open)
    and is_permutation(@entries, @after_open)
    and are_in_order(@entries)
}

// The shelf keeps every rule, and its trial picks are the videos that were offered.
pub spec fn Request.is_met_by(self, picks: [Pick]) -> Bool {
  is_allowed(picks, @rules, @blocked)
    and is_ranked(picks)
    and (every pick in picks { is_genuine(pick, @videos, @rules, @weights) })
    and (every pick in picks {
      pick.is_trial == @offered.any(entry => entry.id == pick.video.id)
    })
    and (every entry in @offered {
      any pick in picks { pick.video.id == entry.id }
    })
    and (every video in @videos {
      if @rules.pin == video.id and is_left_off(video, picks, @blocked) {
        crowd_out(picks.filter(pick => pick.is_trial), video, @rules.size, @rules)
      }
    })
    and is_fair(picks, @videos, @rules, @blocked, @weights)
}
