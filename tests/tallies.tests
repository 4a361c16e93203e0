// The plain way to add up videos, one at a time. The catalog's way is in totals.stet.

import ../averages { AgeTally, RateTally, Tally }
import ../video { Evidence, Video, completion_evidence, dislike_evidence, play_evidence }

pub fn tally_of(videos: [Video]) -> Tally {
  ages = videos.filter_map(video => video.age_hours)
  Tally {
    plays: pooled(videos.map(play_evidence)),
    completions: pooled(videos.map(completion_evidence)),
    dislikes: pooled(videos.map(dislike_evidence)),
    ages: AgeTally { hours: ages.sum(hours => Int(hours)), videos: ages.size },
  }
}

fn pooled(evidence: [Evidence]) -> RateTally {
  RateTally {
    hits: evidence.sum(each => Int(each.hits)),
    trials: evidence.sum(each => Int(each.trials)),
  }
}
