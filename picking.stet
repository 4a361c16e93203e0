// The rules of a shelf, and the choice of its videos.

import ./score { Breakdown }
import ./video { CreatorId, Video, VideoId, exposure }

pub data Rules {
  // The most videos on the shelf.
  size: Size,
  // The most videos by one creator.
  per_creator: Size,
  // How many slots are offered to newcomers first. Those that they can't fill go to other videos.
  newcomer_slots: Size,
  // A newcomer is a video that is within both of these limits.
  newcomer_max_age_hours: u32 = 72,
  newcomer_max_showings: u32 = 1_000,
}

pub data Pick { video: Video, score: Breakdown, is_newcomer: Bool }

pub fn is_newcomer(video: Video, rules: Rules) -> Bool {
  video.age_hours is some(hours)
    and hours <= rules.newcomer_max_age_hours
    and exposure(video) <= rules.newcomer_max_showings
}

pub fn reserved_slots(rules: Rules) -> Size { min(rules.newcomer_slots, rules.size) }

// Gives the reserved slots to the best newcomers, and the rest to the best videos that remain. Each
// function gives its candidates one at a time, best first.
pub fn choose(
  rules: Rules,
  blocked: Set<VideoId>,
  next_newcomer: fn() -> Pick?,
  next_video: fn() -> Pick?,
) -> List<Pick> {
  claim is_allowed(result, rules, blocked)
  claim is_ranked(result)

  var shelf = Shelf {}
  while shelf.picks.size < reserved_slots(rules) {
    invariant is_allowed(shelf.picks, rules, blocked)

    candidate = next_newcomer() else break
    if candidate.is_newcomer { shelf.offer(candidate, rules, blocked) }
  }

  while shelf.picks.size < rules.size {
    invariant is_allowed(shelf.picks, rules, blocked)

    candidate = next_video() else break
    shelf.offer(candidate, rules, blocked)
  }

  var picks = take shelf.picks
  picks.sort_by(rank)
  picks
}

fn rank(pick: Pick) -> (Int, VideoId) { (-pick.score.total(), pick.video.id) }

// A shelf that is being filled.
type Shelf {
  picks: List<Pick> = [],
  ids: Set<VideoId> = Set(),
  counts: Map<CreatorId, Int> = Map(),
}
  claim every pick in @picks { @ids.has(pick.video.id) }
  claim every creator: CreatorId { (@counts.get(creator) else 0) == count_by(creator, @picks) }

// Adds the candidate, if the rules allow it.
fn Shelf.offer(edit self, candidate: Pick, rules: Rules, blocked: Set<VideoId>) {
  claim if is_allowed(old @picks, rules, blocked) { is_allowed(@picks, rules, blocked) }

  video = candidate.video
  if @picks.size >= rules.size or blocked.has(video.id) or @ids.has(video.id) { return }
  if (@counts.get(video.creator) else 0) >= rules.per_creator { return }

  @picks.push(candidate)
  @ids.add(video.id)
  @counts.increment(video.creator)
}

// The shelf isn't too long, has no blocked or repeated video, and has no creator over the limit.
pub spec fn is_allowed(picks: [Pick], rules: Rules, blocked: Set<VideoId>) -> Bool {
  picks.size <= rules.size
    and (every pick in picks { not blocked.has(pick.video.id) })
    and (every id: VideoId { picks.count(pick => pick.video.id == id) <= 1 })
    and every creator: CreatorId { count_by(creator, picks) <= rules.per_creator }
}

// Higher scores come first, and then lower ids.
pub spec fn is_ranked(picks: [Pick]) -> Bool {
  every at in 1..picks.size {
    picks[at - 1].score.total() > picks[at].score.total()
      or (picks[at - 1].score.total() == picks[at].score.total()
        and picks[at - 1].video.id <= picks[at].video.id)
  }
}

spec fn count_by(creator: CreatorId, picks: [Pick]) -> Int {
  picks.count(pick => pick.video.creator == creator)
}
