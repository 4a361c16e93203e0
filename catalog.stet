// The candidate videos, checked and made ready for scoring.

part search, proofs/parts

import parallel
import ./average_table { AverageTable }
import ./ceiling { Ceilings }
import ./definition { breakdown_of, score_of }
import ./duplicates { Fingerprints, count_with_id }
import ./picking { Request }
import ./promises { is_allowed, is_fair, is_genuine, is_left_off, is_ranked }
import ./ranking { Ranking }
import ./round { Round }
import ./rules { Pick, Rules, is_newcomer }
import ./score { Breakdown, Weights }
import ./selection { Entry, Limits, are_in_order, fit, is_entry, is_fair_to }
import ./shard {
  Shard, are_consecutive, consecutive_shards_leave_no_gap, has_position, max_shard_size, span,
}
import ./shortlist { Shortlist }
import ./sketch { width }
import ./survey { Survey }
import ./sweep { Sweep, a_video_is_under_its_height, height }
import ./totals { max_videos }
import ./vector_score
import ./video { Video, VideoId }

// A shard is sorted within one core's cache. Larger ones sort more slowly, but search faster.
const videos_per_shard = 1 << 15

// Each search finds a whole shelf of its own, so smaller ones cost more in all.
const shards_per_search = 8

const scores_per_job = 1 << 14

// Two videos with one id could both reach the shelf, and a tie between them couldn't be settled.
pub data DuplicateId { id: VideoId }

DuplicateId is Shown {
  fn text(self) -> Text { "more than one video has the id {@id}" }
}

// A snapshot of the videos. Build a new one when their numbers change.
pub type Catalog { pub readonly videos: List<Video>, averages: AverageTable, shards: List<Shard> }
  claim @videos.size <= max_videos
  // No two videos share an id.
  claim every id: VideoId { count_with_id(@videos, id) <= 1 }
  // Each category has the averages of its own videos.
  claim @averages.is_for(@videos)
  // Each video is in one shard, which has a true sketch of it.
  claim span(@shards, 0, @videos.size)
  claim every shard in @shards { shard.is_of(@videos, @averages) }

pub fn Catalog.new(take videos: List<Video>) -> Catalog fails DuplicateId {
  require videos.size <= max_videos

  claim terminates

  // It keeps the videos as they are, and only refuses an id that really is repeated.
  claim if succeeds { result.videos == videos }
  claim if fails DuplicateId { id } { count_with_id(videos, id) > 1 }

  Catalog.in_shards(videos, videos_per_shard)
}

fn Catalog.in_shards(take videos: List<Video>, shard_size: Size) -> Catalog {
  require 0 < shard_size <= max_shard_size, videos.size <= max_videos

  claim if succeeds { result.videos == videos }
  claim if fails DuplicateId { id } { count_with_id(videos, id) > 1 }

  shard_videos = survey.split(videos, shard_size)
  var prints = Fingerprints.new(shard_videos)
  surveys = survey.of_each(shard_videos, shard_size, edit prints, proof_only(videos))
  if duplicates.repeated_id(shard_videos, prints) is some(id) { fail DuplicateId { id } }

  averages = survey.category_averages(surveys, proof_only(videos))
  shards = survey.into_shards(surveys, averages, proof_only(videos))
  Catalog { videos, averages, shards }
}

// Fills a shelf, and returns it with the highest score first. A tie goes to the lower id.
pub fn Catalog.fill(
  self,
  rules: Rules,
  blocked: Set<VideoId>,
  weights: Weights = Weights {},
) -> List<Pick> {
  claim terminates

  // It's a right shelf, as promises.stet defines that.
  claim is_allowed(result, rules, blocked)
  claim is_ranked(result)
  claim every pick in result { is_genuine(pick, @videos, rules, weights) }
  claim is_fair(result, @videos, rules, blocked, weights)

  // The pinned video is on, unless it's blocked or the shelf can have no video at all.
  claim every video in @videos {
    if rules.pin == video.id and is_left_off(video, result, blocked) {
      rules.size == 0 or rules.per_creator == 0
    }
  }

  claim every pick in result { not pick.is_trial }

  pinned = @find_pinned(rules, weights)
  placed = picking.place([], pinned, rules, blocked)
  proof picking.the_start_is_valid(
    Request { videos: @videos, rules, blocked, weights, offered: [], placed },
    pinned,
  )
  picks = @fill_around([], placed, none, rules, blocked, weights)

  // Only trial picks can crowd out the pinned video, and there are none.
  prove picks.filter(pick => pick.is_trial).is_empty()
  picks
}

// Returns none if there's no pin, or no video has its id.
internal fn Catalog.find_pinned(self, rules: Rules, weights: Weights) -> Entry? {
  claim picking.is_the_pin(result, @videos, rules, weights)

  id = try rules.pin
  position = try @videos.find_where(video => video.id == id)
  entry_for(@videos[position], position, i32(@explain(position, weights).total()))
}

// Fills a shelf that starts with the placed videos, of which the offered ones are trial picks. A
// rotation passes the best newcomers, since its queues give them faster than a search would.
internal fn Catalog.fill_around(
  self,
  offered: [Entry],
  placed: [Entry],
  best_newcomers: [Entry]?,
  rules: Rules,
  blocked: Set<VideoId>,
  weights: Weights,
) -> List<Pick> {
  spec request = Request { videos: @videos, rules, blocked, weights, offered, placed }

  proved require request.has_valid_start()
  proved require if best_newcomers is some(known) { request.is_covered([known], :reserved) }

  claim request.is_met_by(result)

  // One pass searches for both rounds, so that the other cores are only woken once.
  for_reserved = Search { round: :reserved, rules, weights, placed_count: placed.size }
  for_any_slot = Search { round: :open, rules, weights }
  found = parallel.filled_by(@search_count(), number => {
    (
      if best_newcomers is none { @search_part(number, for_reserved, blocked) } else { [] },
      @search_part(number, for_any_slot, blocked),
    )
  })

  var newcomers: List<[Entry]> = if best_newcomers is some(known) {
    [known]
  } else {
    found.map(lists => lists.0[..])
  }

  var best = found.map(lists => lists.1[..])
  prove if best_newcomers is none { request.is_covered(newcomers, :reserved) } by {
    parts_cover_the_catalog(self, newcomers, for_reserved, request)
  }

  proof parts_cover_the_catalog(self, best, for_any_slot, request)
  @choose(offered, placed, edit newcomers, edit best, rules, weights, proof_only(request))
}

fn Catalog.choose(
  self,
  offered: [Entry],
  placed: [Entry],
  edit newcomers: [[Entry]],
  edit best: [[Entry]],
  rules: Rules,
  weights: Weights,
  request: ProofOnly<Request>,
) -> List<Pick> {
  proved require request.videos == @videos, request.offered == offered, request.placed == placed
  proved require request.rules == rules, request.weights == weights, request.has_valid_start()
  proved require request.is_covered(newcomers, :reserved), request.is_covered(best, :open)

  claim request.is_met_by(result)

  choice = picking.choose(rules, placed, edit newcomers, edit best, request)
  picks = @picks_for(choice.entries, offered, rules, weights)

  // This ties each pick to its entry, which is all that the lemmas need.
  prove picking.are_picks_of(picks, choice, request)
  proof picking.the_shelf_is_allowed(picks, choice, request)
  proof picking.the_shelf_is_fair(picks, choice, request)
  proof picking.the_pin_only_gives_way_to_trials(picks, choice, request)
  picks
}

fn Catalog.picks_for(
  self,
  entries: [Entry],
  offered: [Entry],
  rules: Rules,
  weights: Weights,
) -> List<Pick> {
  proved require every entry in entries { 0 <= entry.position < @videos.size }

  claim result.size == entries.size
  claim every at, pick in result {
    pick.video == @videos[entries[at].position]
      and is_genuine(pick, @videos, rules, weights)
      and pick.is_trial == offered.any(offer => offer.id == entries[at].id)
  }

  // The videos are in other cores' caches.
  for entry in entries { @videos.prefetch(entry.position) }
  trial_ids = ids_of(offered)
  entries.map(entry => @pick(entry.position, trial_ids.has(entry.id), rules, weights))
}

fn ids_of(entries: [Entry]) -> Set<VideoId> {
  claim every id: VideoId { result.has(id) == entries.any(entry => entry.id == id) }

  var ids = Set<VideoId>()
  for entry in entries { ids.add(entry.id) }
  ids
}

fn Catalog.pick(self, position: Int, is_trial: Bool, rules: Rules, weights: Weights) -> Pick {
  require 0 <= position < @videos.size

  claim result.video == @videos[position] and is_genuine(result, @videos, rules, weights)
  claim result.is_trial == is_trial

  video = @videos[position]
  Pick {
    video,
    score: @explain(position, weights),
    is_newcomer: is_newcomer(video, rules),
    is_trial,
    is_pinned: rules.pin == video.id,
  }
}

// Returns every video's score, in the order of `videos`.
pub fn Catalog.scores(self, weights: Weights = Weights {}) -> List<i32> {
  claim terminates

  // The vector code gives every video exactly the score of the definition.
  claim result.size == @videos.size
  claim every at, video in @videos { result[at] == score_of(video, @videos, weights) }

  var scores = List.filled(@videos.size, i32(0))
  scores.parallel_chunks(scores_per_job, (start, edit part) => {
    invariant every at in 0..min(start, @videos.size) {
      scores[at] == score_of(@videos[at], @videos, weights)
    }

    vector_score.write_scores(edit part, @videos[start..start + part.size], @averages, weights)
  })

  scores
}

// Breaks down the score of the video at this position in `videos`.
pub fn Catalog.explain(self, position: Int, weights: Weights = Weights {}) -> Breakdown {
  require 0 <= position < @videos.size

  claim terminates

  // The breakdown is the definition's, and adds up to the score.
  claim result == breakdown_of(@videos[position], @videos, weights)
  claim result.total() == score_of(@videos[position], @videos, weights)

  video = @videos[position]
  Breakdown.of(video, @averages.get(video.category), weights)
}
