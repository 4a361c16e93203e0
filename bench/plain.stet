// The benchmarks' own slow answers for the rules in inputs.stet. They share no code with the
// package, so that one slip can't change both.

import shelf { Video, VideoId }
import ./inputs { rules }

pub fn fill_by_sorting(videos: [Video], scores: [i32], blocked: Set<VideoId>) -> List<Video> {
  order = List
    .filled_by(videos.size, at => (-scores[at], videos[at].id, at))
    .filter(entry => not blocked.has(entry.1))
    .sorted()
  ranked = order.map(entry => videos[entry.2])
  newcomers = order
    .filter(entry => scores[entry.2] >= rules.newcomer_min_score and is_newcomer(videos[entry.2]))
    .map(entry => videos[entry.2])

  var chosen = List<Video>()
  add_up_to(rules.newcomer_slots, newcomers, edit chosen)
  add_up_to(rules.size, ranked, edit chosen)
  ids = Set.of(chosen.map(video => video.id))
  ranked.filter(video => ids.has(video.id))
}

fn add_up_to(size: Size, ranked: [Video], edit chosen: List<Video>) {
  for video in ranked {
    if chosen.size == size { return }
    has_room = chosen.count(other => other.creator == video.creator) < rules.per_creator
    if has_room and not chosen.has(video) { chosen.push(video) }
  }
}

pub fn is_newcomer(video: Video) -> Bool {
  video.age_hours is some(hours)
    and hours <= rules.newcomer_max_age_hours
    and [video.showings, video.plays, video.finishes, video.dislikes].all(
      seen => (seen else 0) <= rules.newcomer_max_showings
    )
}
