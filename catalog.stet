// The candidate videos, checked and made ready for scoring.

part search

import parallel
import ./average_table { AverageTable }
import ./ceiling { Ceilings }
import ./definition { breakdown_of, score_of }
import ./duplicates { Fingerprints, count_with_id }
import ./index { Index, max_shard_size }
import ./picking { Pick, Rules }
import ./ranking { Ranking }
import ./score { Breakdown, Weights }
import ./selection { Entry, Limits, are_in_order, fit, is_entry, is_fair_to }
import ./shortlist { Shortlist }
import ./sketch { width }
import ./survey { Survey }
import ./sweep { Sweep, a_video_is_under_its_height, height }
import ./totals { max_videos }
import ./vector_score
import ./video { Video, VideoId }

// A shard is sorted within one core's cache. Larger ones sort more slowly, but search faster.
const videos_per_shard = 1 << 15

// Each search finds a whole shelf of its own, so smaller ones cost more in all.
const shards_per_search = 8

const scores_per_job = 1 << 14

// Two videos with one id could both reach the shelf, and a tie between them couldn't be settled.
pub data DuplicateId { id: VideoId }

DuplicateId is Shown {
  fn text(self) -> Text { "more than one video has the id {@id}" }
}

// A snapshot of the videos. Build a new one when their numbers change.
pub type Catalog { pub readonly videos: List<Video>, averages: AverageTable, shards: List<Index> }
  // No two videos share an id.
  claim every id: VideoId { count_with_id(@videos, id) <= 1 }
  // Each category has the averages of its own videos.
  claim @averages.is_for(@videos)
  // Each video is in one shard, which has a true sketch of it.
  claim index.span(@shards, 0, @videos.size)
  claim every shard in @shards { shard.is_of(@videos, @averages) }

pub fn Catalog.new(take videos: List<Video>) -> Catalog fails DuplicateId {
  require videos.size <= max_videos

  // It keeps the videos as they are, and only refuses an id that really is repeated.
  claim if succeeds { result.videos == videos }
  claim if fails DuplicateId { id } { count_with_id(videos, id) > 1 }

  Catalog.in_shards(videos, videos_per_shard)
}

fn Catalog.in_shards(take videos: List<Video>, shard_size: Size) -> Catalog {
  require 0 < shard_size <= max_shard_size, videos.size <= max_videos

  claim if succeeds { result.videos == videos }
  claim if fails DuplicateId { id } { count_with_id(videos, id) > 1 }

  groups = survey.shards_of(videos, shard_size)
  var prints = Fingerprints.new(groups)
  surveys = survey.of_each(groups, shard_size, edit prints, proof_only(videos))
  if duplicates.repeated_id(groups, prints) is some(id) { fail DuplicateId { id } }

  averages = survey.category_averages(surveys, proof_only(videos))
  shards = survey.into_indexes(surveys, averages, proof_only(videos))
  Catalog { videos, averages, shards }
}

// Fills a shelf, and returns it with the highest score first. A tie goes to the lower id.
pub fn Catalog.fill(
  self,
  rules: Rules,
  blocked: Set<VideoId>,
  weights: Weights = Weights {},
) -> List<Pick> {
  claim picking.is_allowed(result, rules, blocked)
  claim picking.is_ranked(result)

  for_any_slot = Search { count: rules.size, only_newcomers: false, rules, weights }
  for_reserved = Search {
    ..for_any_slot,
    count: picking.reserved_slots(rules),
    only_newcomers: true,
  }

  found = parallel.filled_by(@shards.size.ceil_div(shards_per_search), number => {
    shards = @shards.chunk_up_to(number, shards_per_search)
    (@search(shards, for_reserved, blocked), @search(shards, for_any_slot, blocked))
  })

  var newcomers = found.map(lists => lists.0[..]), best = found.map(lists => lists.1[..])
  picking.choose(
    rules,
    blocked,
    () => @pick(try @take_best(edit newcomers), rules, weights),
    () => @pick(try @take_best(edit best), rules, weights),
  )
}

fn Catalog.pick(self, position: Int, rules: Rules, weights: Weights) -> Pick {
  video = @videos[position]
  Pick { video, score: @explain(position, weights), is_newcomer: picking.is_newcomer(video, rules) }
}

// Returns every video's score, in the order of `videos`.
pub fn Catalog.scores(self, weights: Weights = Weights {}) -> List<i32> {
  // The vector code gives every video exactly the score of the definition.
  claim result.size == @videos.size
  claim every at, video in @videos { result[at] == score_of(video, @videos, weights) }

  var scores = List.filled(@videos.size, i32(0))
  scores.parallel_chunks(scores_per_job, (start, edit part) => {
    invariant every at in 0..min(start, @videos.size) {
      scores[at] == score_of(@videos[at], @videos, weights)
    }

    vector_score.write_scores(edit part, @videos[start..start + part.size], @averages, weights)
  })

  scores
}

// Breaks down the score of the video at this position in `videos`.
pub fn Catalog.explain(self, position: Int, weights: Weights = Weights {}) -> Breakdown {
  require 0 <= position < @videos.size

  // The breakdown is the definition's, and adds up to the score.
  claim result == breakdown_of(@videos[position], @videos, weights)
  claim result.total() == score_of(@videos[position], @videos, weights)

  video = @videos[position]
  Breakdown.of(video, @averages.get(video.category), weights)
}
