// The candidate videos, checked and made ready for scoring.

import masks
import parallel
import ./average_table { AverageTable }
import ./block { Block, lanes }
import ./duplicates
import ./picking { Pick, Rules }
import ./score { Breakdown, Weights }
import ./shortlist { Entry, Shortlist }
import ./survey { Survey }
import ./vector_score
import ./video { Video, VideoId }

// A core scans this many blocks at a time. Each part's shortlists start empty, so small parts cost
// more in all.
const blocks_per_part = 8192

const scores_per_job = 1 << 14

// How far ahead of the scan its blocks are fetched from memory.
const blocks_ahead = 4

// Two videos with one id could both reach the shelf, and a tie between them couldn't be settled.
pub data DuplicateId { id: VideoId }

DuplicateId is Shown {
  fn text(self) -> Text { "more than one video has the id {@id}" }
}

// A snapshot of the videos. Build a new one when their numbers change.
pub type Catalog { pub readonly videos: List<Video>, averages: AverageTable, blocks: List<Block> }

pub fn Catalog.new(take videos: List<Video>) -> Catalog fails DuplicateId {
  Catalog.in_shards(videos, 1 << 16)
}

fn Catalog.in_shards(take videos: List<Video>, shard_size: Size) -> Catalog {
  groups = videos.chunks(shard_size).list()
  surveys = parallel.map(groups, group => Survey.of(group))
  if duplicates.repeated_id(groups, surveys.map(shard => shard.prints.buckets[..])) is some(id) {
    fail DuplicateId { id }
  }

  averages = survey.category_averages(surveys)
  blocks = parallel.map(videos.chunks(lanes).list(), chunk => {
    Block.of(chunk, video => averages.get(video.category))
  })

  Catalog { videos, averages, blocks }
}

// Fills a shelf, and returns it with the highest score first. A tie goes to the lower id.
pub fn Catalog.fill(
  self,
  rules: Rules,
  blocked: Set<VideoId>,
  weights: Weights = Weights {},
) -> List<Pick> {
  claim picking.is_allowed(result, rules, blocked)
  claim picking.is_ranked(result)

  picking.choose(@candidates(rules, blocked, weights, blocks_per_part), rules, blocked)
}

// Returns every video's score, in the order of `videos`.
pub fn Catalog.scores(self, weights: Weights = Weights {}) -> List<i32> {
  var scores = List.filled(@videos.size, i32(0))
  scores.parallel_chunks(scores_per_job, (start, edit part) => {
    vector_score.write_scores(edit part, @videos[start..start + part.size], @averages, weights)
  })

  scores
}

// Breaks down the score of the video at this position in `videos`.
pub fn Catalog.explain(self, position: Int, weights: Weights = Weights {}) -> Breakdown {
  require 0 <= position < @videos.size

  video = @videos[position]
  Breakdown.of(video, @averages.get(video.category), weights)
}

// Narrows the catalog to a few videos, which include all that belong on the shelf.
fn Catalog.candidates(
  self,
  rules: Rules,
  blocked: Set<VideoId>,
  weights: Weights,
  part_size: Size,
) -> List<Pick> {
  positions = parallel.filled_by(@blocks.size.ceil_div(part_size), part => {
    start = part * part_size
    @scan(start, min(start + part_size, @blocks.size), rules, blocked, weights)
  })

  positions.flatten().map(position => Pick {
    video: @videos[position],
    score: @explain(position, weights),
    is_newcomer: picking.is_newcomer(@videos[position], rules),
  })
}

// Scores a range of blocks, and returns the positions of its best videos and its best newcomers.
// Most blocks have no score that's high enough for either list, so their videos are never read.
simd fn Catalog.scan(
  self,
  start: Int,
  end: Int,
  rules: Rules,
  blocked: Set<VideoId>,
  weights: Weights,
) -> List<Int> {
  var best = Shortlist.new(rules.size, rules.per_creator)
  var newcomers = Shortlist.new(picking.reserved_slots(rules), rules.per_creator)
  for at, block in @blocks[start..end] {
    @blocks.prefetch(start + at + blocks_ahead)
    scores = block.scores(weights)
    first = (start + at) * lanes

    best_lanes = lanes_at_least(scores, best.min_score())
    if best_lanes != 0 {
      offer_lanes(edit best, best_lanes, scores, @videos, first, blocked)
    }

    new_lanes = lanes_at_least(scores, newcomers.min_score()) & block.newcomer_lanes(rules)
    if new_lanes != 0 {
      offer_lanes(edit newcomers, new_lanes, scores, @videos, first, blocked)
    }
  }

  best.finish() + newcomers.finish()
}

inline fn lanes_at_least(scores: [i32; lanes], min_score: i32) -> u16 {
  masks.bitmask_x16(lane => scores[lane] >= min_score)
}

// Offers the video of each lane in `mask`, where lane 0 is `videos[first]`. A blocked video has to
// be left out here, or it would crowd a good one off the shortlist.
fn offer_lanes(
  edit shortlist: Shortlist,
  mask: u16,
  scores: [i32; lanes],
  videos: [Video],
  first: Int,
  blocked: Set<VideoId>,
) {
  var rest = u64(mask)
  while rest != 0 {
    lane = masks.first_set_bit(rest)
    rest = masks.clear_first_set_bit(rest)
    position = first + lane
    if position >= videos.size { return }  // The last block can have spare lanes.

    video = videos[position]
    entry = Entry { score: scores[lane], id: video.id, creator: video.creator, position }
    if shortlist.wants(entry) and not blocked.has(video.id) { shortlist.add(entry) }
  }
}
