// What a caller asks of a shelf, and the picks that it gets back.

import ./score { Breakdown }
import ./video { Video, VideoId, exposure }

pub data Rules {
  // The most videos on the shelf.
  size: Size,
  // The most videos by one creator.
  per_creator: Size,
  // How many slots are offered to newcomers first. Those that they can't fill go to other videos.
  newcomer_slots: Size,
  // A newcomer is a video that is within both of these limits.
  newcomer_max_age_hours: u32 = 72,
  newcomer_max_showings: u32 = 1_000,
  // A newcomer that scores less than this gets no reserved slot, and competes as any video does.
  newcomer_min_score: Int = 0,
  // The video with this id gets a slot whatever its score or age, unless it's blocked, or the
  // limits and the trial picks leave it no room. An id that isn't in the catalog changes nothing.
  pin: VideoId? = none,
}

// One video on a shelf.
pub data Pick {
  video: Video,
  score: Breakdown,
  is_newcomer: Bool,
  is_trial: Bool = false,
  is_pinned: Bool = false,
}

pub fn is_newcomer(video: Video, rules: Rules) -> Bool {
  video.age_hours is some(hours)
    and hours <= rules.newcomer_max_age_hours
    and exposure(video) <= rules.newcomer_max_showings
}
