// Why two fair rounds give a shelf that keeps every rule.

part of picking

// Each pick stands for the entry at the same place in the choice.
pub spec fn are_picks_of(picks: [Pick], choice: Choice, request: Request) -> Bool {
  request.has_unique_ids()
    and request.has_valid_start()
    and choice.answers(request)
    and picks.size == choice.entries.size
    and every at, pick in picks { is_pick_of(pick, choice.entries[at], request) }
}

pub spec fn is_pick_of(pick: Pick, entry: Entry, request: Request) -> Bool {
  request.admits(entry, :open)
    and pick.video == request.videos[entry.position]
    and pick.score.total() == entry.score
    and pick.is_newcomer == is_newcomer(pick.video, request.rules)
    and pick.is_trial == request.offered.any(offer => offer.id == entry.id)
    and pick.is_pinned == (request.rules.pin == entry.id)
}

spec fn entry_at(position: Int, request: Request) -> Entry {
  require 0 <= position < request.videos.size, position <= Int.max_value()

  claim is_entry(result, request.videos, request.weights)

  video = request.videos[position]
  score = i32(definition.score_of(video, request.videos, request.weights))
  Entry { score, id: video.id, creator: video.creator, position }
}

proof fn ids_tell_entries_apart(request: Request) {
  require request.has_unique_ids()

  claim every a: Entry {
    every b: Entry {
      if request.admits(a, :open) and request.admits(b, :open) and a.id == b.id { a == b }
    }
  }
}

pub proof fn the_start_is_valid(request: Request, pinned: Entry?) {
  require request.has_unique_ids(),
    is_the_pin(pinned, request.videos, request.rules, request.weights)
  require fit(request.offered, request.limits(:open))
  require every entry in request.offered { request.admits(entry, :reserved) }
  require request.placed == with_pin(request.offered, pinned, request.rules, request.blocked)

  claim request.has_valid_start()

  ids_tell_entries_apart(request)
}

// A pinned video that wasn't placed finds no room in either round, so a pick's marks say whether it
// was placed.
proof fn the_marks_show_what_was_placed(choice: Choice, request: Request) {
  require request.has_unique_ids(), request.has_valid_start(), choice.answers(request)

  claim every entry in request.offered { request.placed.has(entry) }
  claim every entry in choice.after_open {
    request.placed.has(entry)
      == (request.offered.any(offer => offer.id == entry.id) or request.rules.pin == entry.id)
  } by {
    ids_tell_entries_apart(request)
    later = choice.after_open[request.offered.size..]
    prove choice.after_open == request.offered + later
    prove request.offered.has(entry) or selection.count_by(entry.creator, later) > 0
  }

  unfold request.places_the_pin()
}

pub proof fn the_pin_only_gives_way_to_trials(picks: [Pick], choice: Choice, request: Request) {
  require are_picks_of(picks, choice, request), request.videos.size <= max_list_size

  spec trials = picks.filter(pick => pick.is_trial)

  claim every position, video in request.videos {
    if request.rules.pin == video.id and is_left_off(video, picks, request.blocked) {
      crowd_out(trials, video, request.rules.size, request.rules)
    }
  } by {
    entry = entry_at(position, request)
    prove request.admits(entry, :open)
    picks_are_as_many(request.offered, trials, video.creator, request)
  }

  picks_are_distinct(picks, choice, request)
  unfold request.places_the_pin()
}

pub proof fn the_shelf_is_allowed(picks: [Pick], choice: Choice, request: Request) {
  require are_picks_of(picks, choice, request)

  claim is_allowed(picks, request.rules, request.blocked) and is_ranked(picks)
  claim every entry in request.offered {
    any pick in picks { pick.video.id == entry.id }
  }

  picks_are_distinct(picks, choice, request)
  the_marks_show_what_was_placed(choice, request)
  prove every id: VideoId { picks.count(pick => pick.video.id == id) <= 1 } by {
    an_id_counts_once(picks, id)
  }

  prove every creator: CreatorId { count_by(creator, picks) <= request.rules.per_creator } by {
    creators_count_alike(picks, choice.entries, creator)
  }
}

proof fn an_id_counts_once(picks: [Pick], id: VideoId) {
  require picks.all_distinct(pick => pick.video.id)

  claim picks.count(pick => pick.video.id == id) <= 1
}

proof fn creators_count_alike(picks: [Pick], entries: [Entry], creator: CreatorId) {
  require picks.size == entries.size
  require every at, pick in picks { pick.video.creator == entries[at].creator }

  claim count_by(creator, picks) == selection.count_by(creator, entries)

  last = picks.size - 1
  if last >= 0 {
    creators_count_alike(picks[..last], entries[..last], creator)
  }
}

proof fn picks_are_distinct(picks: [Pick], choice: Choice, request: Request) {
  require are_picks_of(picks, choice, request)

  claim picks.all_distinct(pick => pick.video.id)
  claim every entry in choice.after_open {
    any pick in picks { is_pick_of(pick, entry, request) }
  }

  claim every pick in picks {
    any entry in choice.after_open { is_pick_of(pick, entry, request) }
  }

  ids_tell_entries_apart(request)
  prove choice.entries.all_distinct(entry => entry)
}

pub proof fn the_shelf_is_fair(picks: [Pick], choice: Choice, request: Request) {
  require are_picks_of(picks, choice, request), request.videos.size <= max_list_size

  spec rules = request.rules

  claim every pick in picks {
    if pick.is_trial { pick.score.total() >= rules.newcomer_min_score }
  } by {
    ids_tell_entries_apart(request)
  }

  claim every position, video in request.videos {
    if is_left_off(video, picks, request.blocked) {
      score = definition.score_of(video, request.videos, request.weights)
      is_rightly_left_off(video, score, picks, rules)
    }
  } by {
    a_video_is_only_left_off_for_better(picks, choice, request, position)
    a_newcomer_is_only_left_off_for_better(picks, choice, request, position)
    reserved_picks_reach_the_minimum(
      picks,
      video,
      definition.score_of(video, request.videos, request.weights),
      rules,
    )
  }
}

proof fn reserved_picks_reach_the_minimum(picks: [Pick], video: Video, score: Int, rules: Rules) {
  require every pick in picks {
    if pick.is_trial { pick.score.total() >= rules.newcomer_min_score }
  }

  spec fewer = better_placed_or_reserved(picks, video, score, rules)
  spec more = better_pinned_or_at_minimum(picks, video, score, rules)

  claim fewer.size <= more.size and count_by(video.creator, fewer) <= count_by(video.creator, more)

  prove every pick in picks {
    if has_reserved_slot(pick, picks, rules) { pick.score.total() >= rules.newcomer_min_score }
  }
}

proof fn a_video_is_only_left_off_for_better(
  picks: [Pick],
  choice: Choice,
  request: Request,
  position: Size,
) {
  require are_picks_of(picks, choice, request), position < request.videos.size

  spec (video, rules) = (request.videos[position], request.rules)
  spec ahead = better_placed_or_reserved(
    picks,
    video,
    definition.score_of(video, request.videos, request.weights),
    rules,
  )

  claim if is_left_off(video, picks, request.blocked) {
    crowd_out(ahead, video, rules.size, rules) and crowd_out(picks, video, rules.size, rules)
  }

  if not is_left_off(video, picks, request.blocked) { return }
  (entry, limits) = (entry_at(position, request), request.limits(:open))
  ids_tell_entries_apart(request)
  picks_are_distinct(picks, choice, request)
  the_marks_show_what_was_placed(choice, request)
  others = rivals(entry, choice.after_open, choice.after_reserved)
  prove request.admits(entry, :open) and not choice.after_open.has(entry)
  unfold is_fair_despite(entry, choice.after_open, limits, choice.after_reserved)

  prove every rival in others {
    every pick in picks {
      if is_pick_of(pick, rival, request) { ahead.has(pick) }
    }
  } by {
    if choice.after_reserved.has(rival) and not request.placed.has(rival) {
      the_first_round_is_reserved(pick, rival, picks, choice, request)
    }
  }

  picks_are_as_many(others, ahead, video.creator, request)
}

proof fn a_newcomer_is_only_left_off_for_better(
  picks: [Pick],
  choice: Choice,
  request: Request,
  position: Size,
) {
  require are_picks_of(picks, choice, request), position < request.videos.size

  spec (video, rules) = (request.videos[position], request.rules)
  spec score = definition.score_of(video, request.videos, request.weights)
  spec ahead = placed_or_better_newcomers(picks, video, score)
  spec placed_count = picks.count(pick => is_placed(pick))

  claim if is_left_off(video, picks, request.blocked) and is_eligible(video, score, rules) {
    crowd_out(ahead, video, min(placed_count + rules.newcomer_slots, rules.size), rules)
  }

  if not is_left_off(video, picks, request.blocked) or not is_eligible(video, score, rules) {
    return
  }

  (entry, limits) = (entry_at(position, request), request.limits(:reserved))
  ids_tell_entries_apart(request)
  picks_are_distinct(picks, choice, request)
  the_marks_show_what_was_placed(choice, request)
  others = rivals(entry, choice.after_reserved, request.placed)
  prove request.admits(entry, :reserved)
    and request.admits(entry, :open)
    and not choice.after_open.has(entry)
  unfold is_fair_despite(entry, choice.after_reserved, limits, request.placed)

  prove every rival in others {
    choice.after_open.has(rival) and (request.placed.has(rival) or request.admits(rival, :reserved))
  }

  // Whatever kept it out of the reserved round was placed, or is a better newcomer.
  prove every rival in others {
    every pick in picks {
      if is_pick_of(pick, rival, request) { ahead.has(pick) }
    }
  } by {
    // These are the two kinds of pick that `ahead` has.
    prove is_placed(pick) or (pick.is_newcomer and beats(pick, video, entry.score))
  }

  // No rival is counted twice, so there are as many such picks.
  selection.rivals_fit(entry, choice.after_reserved, request.placed, limits)
  marked_picks_were_placed(picks, choice, request)
  picks_are_as_many(others, ahead, video.creator, request)
}

proof fn marked_picks_were_placed(picks: [Pick], choice: Choice, request: Request) {
  require are_picks_of(picks, choice, request)

  claim picks.count(pick => is_placed(pick)) <= request.placed.size

  picks_are_distinct(picks, choice, request)
  the_marks_show_what_was_placed(choice, request)
  pigeonhole(
    picks.filter(pick => is_placed(pick)),
    pick => pick.video.id,
    request.placed.map(entry => entry.id),
  )
}

proof fn the_first_round_is_reserved(
  pick: Pick,
  entry: Entry,
  picks: [Pick],
  choice: Choice,
  request: Request,
) {
  require are_picks_of(picks, choice, request), is_pick_of(pick, entry, request)
  require choice.after_reserved.has(entry), not request.placed.has(entry)

  claim has_reserved_slot(pick, picks, request.rules)

  picks_are_distinct(picks, choice, request)
  the_marks_show_what_was_placed(choice, request)
  better = better_newcomers(picks, pick.video, pick.score.total())
  reserved = choice.after_reserved[request.placed.size..]
  prove choice.after_reserved == request.placed + reserved
  prove not is_placed(pick) and request.admits(entry, :reserved)

  ids = reserved.map(each => each.id)
  prove every other in choice.after_open {
    if request.admits(other, :reserved)
        and outranks(other, entry)
        and not request.placed.has(other) {
      ids.has(other.id)
    }
  } by {
    no_better_newcomer_comes_later(other, entry, choice, request)
  }

  prove every other in better { ids.has(other.video.id) and other.video.id != entry.id }

  pigeonhole(better + [pick], each => each.video.id, ids)
}

proof fn no_better_newcomer_comes_later(
  better: Entry,
  entry: Entry,
  choice: Choice,
  request: Request,
) {
  require choice.answers(request), choice.after_reserved.has(entry), choice.after_open.has(better)
  require request.admits(better, :reserved), outranks(better, entry), not request.placed.has(entry)

  claim choice.after_reserved.has(better)

  (first, later) = (choice.after_reserved[..], choice.after_open[choice.after_reserved.size..])
  if first.has(better) { return }
  prove selection.count_by(better.creator, first)
    < selection.count_by(better.creator, choice.after_open)
  unfold is_fair_despite(better, first, request.limits(:reserved), request.placed)
}

proof fn picks_are_as_many(entries: [Entry], picks: [Pick], creator: CreatorId, request: Request) {
  require request.has_unique_ids(), every entry: Entry { entries.count_of(entry) <= 1 }
  require every entry in entries {
    any pick in picks { is_pick_of(pick, entry, request) }
  }

  claim entries.size <= picks.size
    and selection.count_by(creator, entries) <= count_by(creator, picks)

  ids_tell_entries_apart(request)
  prove entries.all_distinct(entry => entry)
  pigeonhole(entries, entry => entry.id, picks.map(pick => pick.video.id))
  pigeonhole(
    entries.filter(entry => entry.creator == creator),
    entry => entry.id,
    picks.filter(pick => pick.video.creator == creator).map(pick => pick.video.id),
  )
}
