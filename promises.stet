// What a right shelf is. `Catalog.fill` and `Rotation.fill` both claim that theirs is allowed,
// ranked, genuine and fair. The rest of this file defines the words that those four use.

import ./definition
import ./rules { Pick, Rules, is_newcomer }
import ./score { Weights }
import ./video { CreatorId, Video, VideoId }

// The shelf isn't too long, has no blocked or repeated video, and has no creator over the limit.
pub spec fn is_allowed(picks: [Pick], rules: Rules, blocked: Set<VideoId>) -> Bool {
  picks.size <= rules.size
    and (every pick in picks { not blocked.has(pick.video.id) })
    and (every id: VideoId { picks.count(pick => pick.video.id == id) <= 1 })
    and every creator: CreatorId { count_by(creator, picks) <= rules.per_creator }
}

// Higher scores come first, and then lower ids.
pub spec fn is_ranked(picks: [Pick]) -> Bool {
  every at in 1..picks.size {
    picks[at - 1].score.total() > picks[at].score.total()
      or (picks[at - 1].score.total() == picks[at].score.total()
        and picks[at - 1].video.id <= picks[at].video.id)
  }
}

// The pick is one of the videos, with that video's own breakdown and marks.
pub spec fn is_genuine(pick: Pick, videos: [Video], rules: Rules, weights: Weights) -> Bool {
  videos.has(pick.video)
    and pick.score == definition.breakdown_of(pick.video, videos, weights)
    and pick.is_newcomer == is_newcomer(pick.video, rules)
    and pick.is_pinned == (rules.pin == pick.video.id)
}

// Each video that isn't blocked is on the shelf, or was left off for all of the reasons below.
pub spec fn is_fair(
  picks: [Pick],
  videos: [Video],
  rules: Rules,
  blocked: Set<VideoId>,
  weights: Weights,
) -> Bool {
  every video in videos {
    if is_left_off(video, picks, blocked) {
      is_rightly_left_off(video, definition.score_of(video, videos, weights), picks, rules)
    }
  }
}

pub spec fn is_rightly_left_off(video: Video, score: Int, picks: [Pick], rules: Rules) -> Bool {
  slots = min(picks.count(pick => is_placed(pick)) + rules.newcomer_slots, rules.size)

  // No slot is left empty while the video is allowed to fill it.
  crowd_out(picks, video, rules.size, rules)
    // It only gives way to better videos, to placed ones and to newcomers in reserved slots.
    and crowd_out(better_placed_or_reserved(picks, video, score, rules), video, rules.size, rules)
    // It never gives way to a worse video that's below the minimum, unless that one is pinned.
    and crowd_out(better_pinned_or_at_minimum(picks, video, score, rules), video, rules.size, rules)
    // If it may have a reserved slot, better newcomers have them all, or its creator's share.
    // Placed videos count toward that share, but have slots of their own.
    and if is_eligible(video, score, rules) {
      crowd_out(placed_or_better_newcomers(picks, video, score), video, slots, rules)
    }
}

// The video is neither blocked nor on the shelf.
pub spec fn is_left_off(video: Video, picks: [Pick], blocked: Set<VideoId>) -> Bool {
  not blocked.has(video.id) and every pick in picks { pick.video != video }
}

// These picks take all of the slots, or as many as the video's creator may have.
pub spec fn crowd_out(picks: [Pick], video: Video, slots: Int, rules: Rules) -> Bool {
  picks.size >= slots or count_by(video.creator, picks) >= rules.per_creator
}

pub spec fn count_by(creator: CreatorId, picks: [Pick]) -> Int {
  picks.count(pick => pick.video.creator == creator)
}

// The pick has a higher score than the video, or ties with it and has a lower id.
pub spec fn beats(pick: Pick, video: Video, score: Int) -> Bool {
  pick.score.total() > score or (pick.score.total() == score and pick.video.id < video.id)
}

// The video, with this score, may have a reserved slot.
pub spec fn is_eligible(video: Video, score: Int, rules: Rules) -> Bool {
  is_newcomer(video, rules) and score >= rules.newcomer_min_score
}

// Trial picks and the pinned video are *placed* on the shelf before any others are chosen.
pub spec fn is_placed(pick: Pick) -> Bool { pick.is_trial or pick.is_pinned }

// Placed videos don't compete for the reserved slots, so they aren't counted here.
pub spec fn better_newcomers(picks: [Pick], video: Video, score: Int) -> [Pick] {
  picks.filter(pick => pick.is_newcomer and not is_placed(pick) and beats(pick, video, score))
}

pub spec fn placed_or_better_newcomers(picks: [Pick], video: Video, score: Int) -> [Pick] {
  picks.filter(pick => is_placed(pick) or (pick.is_newcomer and beats(pick, video, score)))
}

// The reserved slots belong to the shelf's best newcomers that weren't placed, if they reach the
// minimum.
pub spec fn has_reserved_slot(pick: Pick, picks: [Pick], rules: Rules) -> Bool {
  opaque

  pick.is_newcomer
    and not is_placed(pick)
    and pick.score.total() >= rules.newcomer_min_score
    and better_newcomers(picks, pick.video, pick.score.total()).size < rules.newcomer_slots
}

pub spec fn better_placed_or_reserved(
  picks: [Pick],
  video: Video,
  score: Int,
  rules: Rules,
) -> [Pick] {
  picks.filter(
    pick => beats(pick, video, score) or is_placed(pick) or has_reserved_slot(pick, picks, rules)
  )
}

// All of the picks but those that are worse than the video, not pinned, and below the newcomers'
// minimum.
pub spec fn better_pinned_or_at_minimum(
  picks: [Pick],
  video: Video,
  score: Int,
  rules: Rules,
) -> [Pick] {
  picks.filter(
    pick => beats(pick, video, score)
      or pick.is_pinned
      or pick.score.total() >= rules.newcomer_min_score
  )
}
