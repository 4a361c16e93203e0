// The candidate videos, checked and made ready for scoring.

import sorted/numbers
import ./averages { Averages, Tally }
import ./block { Block, lanes }
import ./picking { Pick, Rules }
import ./score { Breakdown, Weights }
import ./video { CategoryId, Video, VideoId }

// Two videos with one id could both reach the shelf, and a tie between them couldn't be settled.
pub data DuplicateId { id: VideoId }

DuplicateId is Shown {
  fn text(self) -> Text { "more than one video has the id {@id}" }
}

// A snapshot of the videos. Build a new one when their numbers change.
pub type Catalog {
  pub readonly videos: List<Video>,
  averages: Map<CategoryId, Averages>,
  blocks: List<Block>,
}

pub fn Catalog.new(take videos: List<Video>) -> Catalog fails DuplicateId {
  if repeated_id(videos) is some(id) { fail DuplicateId { id } }
  averages = category_averages(videos)
  blocks =
    videos.chunks(lanes).map(chunk => Block.of(chunk, video => averages_for(video, averages)))
  Catalog { videos, averages, blocks }
}

// Fills a shelf, and returns it with the highest score first. A tie goes to the lower id.
pub fn Catalog.fill(
  self,
  rules: Rules,
  blocked: Set<VideoId>,
  weights: Weights = Weights {},
) -> List<Pick> {
  claim picking.is_allowed(result, rules, blocked)
  claim picking.is_ranked(result)

  candidates = List.filled_by(@videos.size, position => Pick {
    video: @videos[position],
    score: @explain(position, weights),
    is_newcomer: picking.is_newcomer(@videos[position], rules),
  })

  picking.choose(candidates, rules, blocked)
}

// Returns every video's score, in the order of `videos`.
pub simd fn Catalog.scores(self, weights: Weights = Weights {}) -> List<i32> {
  var scores = List<i32>()
  scores.reserve(@blocks.size * lanes)
  for block in @blocks { scores.extend(block.scores(weights)) }
  scores.truncate(@videos.size)
  scores
}

// Breaks down the score of the video at this position in `videos`.
pub fn Catalog.explain(self, position: Int, weights: Weights = Weights {}) -> Breakdown {
  require 0 <= position < @videos.size

  video = @videos[position]
  Breakdown.of(video, averages_for(video, @averages), weights)
}

fn repeated_id(videos: [Video]) -> VideoId? {
  var ids = videos.map(video => u64(video.id))
  numbers.sort_u64s(edit ids)
  for at in 1..ids.size {
    if ids[at] == ids[at - 1] { return VideoId(ids[at]) }
  }

  none
}

fn category_averages(videos: [Video]) -> Map<CategoryId, Averages> {
  var tallies = Map<CategoryId, Tally>(), overall = Tally.new()
  for video in videos {
    edit tally = tallies.get_or_insert(video.category, Tally.new())
    tally = tally.plus(video)
    overall = overall.plus(video)
  }

  Map.of_pairs(tallies.map((category, tally) => (category, Averages.of(tally, overall))))
}

fn averages_for(video: Video, averages: Map<CategoryId, Averages>) -> Averages {
  averages.get(video.category) else panic("every video's category was tallied")
}
