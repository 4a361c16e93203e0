// What the caller knows about a video.

pub type VideoId = distinct u64
pub type CreatorId = distinct u64
pub type CategoryId = distinct u32

// A number that is none is unknown, which isn't the same as zero.
pub data Video {
  id: VideoId,
  creator: CreatorId,
  category: CategoryId,
  age_hours: u32? = none,
  showings: u32? = none,
  plays: u32? = none,
  finishes: u32? = none,
  dislikes: u32? = none,
}

// The support for a rate: something happened in `hits` out of `trials`.
pub data Evidence { hits: u32, trials: u32 } where hits <= trials

// A rate has no support unless both of its counts are known. Real counters can have more hits than
// trials, as when a video is played from a direct link, and that counts as a rate of 100%.
pub fn evidence(hits: u32?, trials: u32?) -> Evidence {
  if hits is some(hit_count) and trials is some(trial_count) {
    Evidence { hits: min(hit_count, trial_count), trials: trial_count }
  } else {
    Evidence { hits: 0, trials: 0 }
  }
}

pub fn play_evidence(video: Video) -> Evidence { evidence(video.plays, video.showings) }
pub fn completion_evidence(video: Video) -> Evidence { evidence(video.finishes, video.plays) }
pub fn dislike_evidence(video: Video) -> Evidence { evidence(video.dislikes, video.plays) }

// Stands in for `dislike_evidence` when the plays are missing or 0. It's left out of the averages.
pub fn fallback_dislike_evidence(video: Video) -> Evidence {
  evidence(video.dislikes, exposure(video))
}

// How many times the video is known to have reached a viewer. Every count shows that, so a
// well-known video whose showings are missing doesn't pass for an untried one.
pub fn exposure(video: Video) -> u32 {
  max(
    max(video.showings else 0, video.plays else 0),
    max(video.finishes else 0, video.dislikes else 0),
  )
}
