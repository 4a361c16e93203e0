// Adds a new category of 60 uploads to a million videos, and checks that its first viewer neither
// lifts them onto the shelf nor costs them their trials.

import random
import shelf { Catalog, CreatorId, Rotation, Video, VideoId }
import ../../bench/inputs { rules, video_count, younger_videos }

const unseen = Video {
  id: 0,
  creator: 1_000_000,
  category: 1000,
  age_hours: 1,
  showings: 0,
  plays: 0,
  finishes: 0,
  dislikes: 0,
}

// `score` is that of an upload that was never shown.
data Outcome { score: Int, slots: Int, waiting: Int }

type WrongAnswer = score_jumped | slots_changed | trials_lost

fn main() {
  var rng = random.new(1)
  var videos = younger_videos(edit rng)
  for number in 1..60 {
    videos.push(Video {
      ..unseen,
      id: VideoId(number),
      creator: unseen.creator + CreatorId(number),
    })
  }

  before = outcome("unseen", videos + [unseen])
  played = Video { ..unseen, showings: 1, plays: 1 }
  for after in [
    outcome("one finished play", videos + [Video { ..played, finishes: 1 }]),
    outcome("one disliked play", videos + [Video { ..played, dislikes: 1 }]),
  ] {
    if (after.score - before.score).abs() >= 100 { fail WrongAnswer.score_jumped }
    if after.slots != before.slots { fail WrongAnswer.slots_changed }
    if after.waiting != before.waiting { fail WrongAnswer.trials_lost }
  }
}

fn outcome(name: Str, take videos: List<Video>) -> Outcome {
  catalog = Frozen.of(Catalog.new(videos))
  score = catalog.scores()[video_count]
  slots = catalog.fill(rules, Set()).count(pick => pick.video.category == unseen.category)
  waiting = Rotation.new(catalog, rules, trial_slots: 1).waiting_videos
  Console.print("{name}: score {score}, {slots} slots, {waiting} waiting in all")
  Outcome { score, slots, waiting }
}
