// Reads a shard of the videos once, and gathers all that the catalog needs from them.

import parallel
import ./average_table { AverageTable }
import ./categories { Categories }
import ./duplicates {
  BucketSizes, Fingerprints, are_printed, count_in_shards, count_with_id, piece,
}
import ./rows { Row, Rows, lanes }
import ./shard { Block, Shard, bytes_at, max_shard_size, offset_at, span }
import ./sketch { BestAverages, Bytes, Sketch, SortKey, any_category, bytes_of, width }
import ./totals { Totals, max_videos, no_totals, sum_count, total_in }
import ./video { CategoryId, Video, VideoId }

// How far ahead of the work its videos are fetched from memory.
const videos_ahead = 64

pub data Survey {
  // These two go by the shard's own numbers for its categories.
  categories: List<CategoryId> = [],
  totals: List<Totals> = [],
  shard: Shard = Shard.empty(),
}

// The survey has the totals and the sketches of its own part of the videos.
spec fn Survey.is_of(self, videos: [Video]) -> Bool {
  @shard.end() <= videos.size and @describes(videos[@shard.start..@shard.end()])
}

spec fn Survey.describes(self, videos: [Video]) -> Bool {
  totals.add_up(@totals, @categories, videos) and are_sketched(@shard.blocks, videos, @categories)
}

spec fn are_sketched(blocks: [Block], videos: [Video], ids: [CategoryId]) -> Bool {
  opaque

  every place in 0..blocks.size * width {
    offset_at(blocks, place) < videos.size
      and is_sketched(bytes_at(blocks, place), videos[offset_at(blocks, place)], ids)
  }
}

// `ids` has the shard's categories, in the order of their numbers.
spec fn is_sketched(bytes: Bytes, video: Video, ids: [CategoryId]) -> Bool {
  bytes.describe(video)
    and bytes.category <= any_category
    and (bytes.category == any_category or ids.get(bytes.category) == video.category)
}

// The surveys are of consecutive shards, and leave out no video.
pub spec fn cover(surveys: [Survey], videos: [Video]) -> Bool {
  videos_before(surveys, surveys.size) == videos.size and every at, survey in surveys {
    survey.shard.start == videos_before(surveys, at) and survey.is_of(videos)
  }
}

spec fn videos_before(surveys: [Survey], at: Int) -> Int {
  require 0 <= at <= surveys.size

  if at == 0 { 0 } else { surveys[at - 1].shard.end() }
}

// Each shard has `shard_size` of the videos, except that the last may have fewer.
pub spec fn are_shards(shards: [[Video]], videos: [Video], shard_size: Int) -> Bool {
  0 < shard_size <= max_shard_size
    and shards.size == videos.size.ceil_div(shard_size)
    and every at, shard in shards {
      at * shard_size < videos.size
        and shard == videos[at * shard_size..min(at * shard_size + shard_size, videos.size)]
    }
}

pub fn split(videos: [Video], shard_size: Size) -> List<[Video]> {
  require 0 < shard_size <= max_shard_size

  claim are_shards(result, videos, shard_size)
  claim every id: VideoId { count_in_shards(result, id) == count_with_id(videos, id) }

  var shards = List<[Video]>()
  for at in 0..videos.size.ceil_div(shard_size) {
    start = at * shard_size
    shards.push(videos[start..min(start + shard_size, videos.size)])
  }

  shards
}

// Surveys the shards on all cores, and fills in their fingerprints.
pub fn of_each(
  shards: [[Video]],
  shard_size: Size,
  edit prints: Fingerprints,
  videos: ProofOnly<List<Video>>,
) -> List<Survey> {
  proved require are_shards(shards, videos, shard_size), videos.size <= max_videos
  proved require prints.have_room_for(shards.size)

  claim cover(result, videos) and prints.are_of(shards)

  var surveys = List.filled(shards.size, Survey {})
  space_each = prints.space_per_shard
  edit sizes = prints.sizes[..]
  edit space = prints.space[..]
  parallel.each_index(surveys.size, at => {
    surveys[at] =
      Survey.of(shards[at], at * shard_size, edit sizes[at], edit space.chunk(at, space_each))
  })

  surveys
}

fn Survey.of(
  videos: [Video],
  start: Size,
  edit bucket_sizes: BucketSizes,
  edit prints: [u32],
) -> Survey {
  require videos.size <= max_shard_size

  claim result.shard.start == start and result.shard.size == videos.size
  claim result.describes(videos) and are_printed(bucket_sizes, prints, videos)

  bucket_sizes.fill(0)
  var categories = Categories.new()
  var sums: List<Totals> = [no_totals], counts = Rows.new(), numbers: Row = [0; lanes]
  row_count = videos.size.ceil_div(lanes)
  var sketches = List.filled(row_count * lanes, Sketch(0))
  var keys = List<SortKey>.filled(sketches.size, 0)
  for at in 0..row_count {
    spec done = min(at * lanes, videos.size)

    invariant totals.add_up(sums, categories.ids, videos[..done])
    invariant are_printed(bucket_sizes, prints, videos[..done])
    invariant every number in numbers { number < categories.ids.size }
    invariant every offset in 0..done {
      is_sketched(bytes_of(sketches[offset]), videos[offset], categories.ids)
    }

    chunk = videos.chunk_up_to(at, lanes)
    rows.prefetch(videos, at * lanes + videos_ahead, lanes)
    if chunk.size < lanes { counts = Rows.new() }  // Spare lanes must add nothing to the sums.
    counts.load(chunk)
    spec known = categories.ids
    categories.add_each(chunk, edit numbers)
    duplicates.add_ids(edit bucket_sizes, edit prints, chunk, proof_only(videos[..done]))
    start_new_totals(edit sums, categories, proof_only(known), proof_only(videos[..done]))
    totals.add_rows(edit sums, counts, numbers)
    sketch.sketch_rows(edit sketches.chunk(at, lanes), edit keys.chunk(at, lanes), counts, numbers)

    proof totals.lanes_add_their_videos(counts, numbers, chunk, categories.ids, lanes)
    proof totals.totals_join(videos[..done], chunk)
    prove videos[..done] + chunk == videos[..min(at * lanes + lanes, videos.size)]
  }

  Survey {
    categories: categories.ids,
    totals: sums,
    shard: Shard.of(start, sketches[..videos.size], keys[..videos.size]),
  }
}

// Starts a total for each category that has been added since those that are `known`.
inline fn start_new_totals(
  edit sums: List<Totals>,
  categories: Categories,
  known: ProofOnly<List<CategoryId>>,
  videos: ProofOnly<List<Video>>,
) {
  proved require totals.add_up(sums, known, videos), known.is_prefix_of(categories.ids)

  claim totals.add_up(sums, categories.ids, videos)

  if sums.size < categories.ids.size { sums.grow_to(categories.ids.size, no_totals) }

  // None of the videos so far is in a new category.
  proof totals.absent_categories_total_zero(videos, known)
}

// Completes the shards, which need the averages from all of the surveys.
pub fn into_shards(
  take surveys: List<Survey>,
  averages: AverageTable,
  videos: ProofOnly<List<Video>>,
) -> List<Shard> {
  proved require cover(surveys, videos)
  proved require every survey in surveys {
    every id in survey.categories { averages.has(id) }
  }

  claim span(result, 0, videos.size)
  claim every shard in result { shard.is_of(videos, averages) }

  bests = parallel.filled_by(surveys.size, at => best_averages(surveys[at].categories, averages))
  spec all = surveys
  var shards = List<Shard>()
  for at, survey in take surveys {
    invariant span(shards, 0, videos_before(all, at))

    shards.push(survey.into_shard(bests[at], proof_only(averages), videos))
  }

  shards
}

fn Survey.into_shard(
  take self,
  best: BestAverages,
  averages: ProofOnly<AverageTable>,
  videos: ProofOnly<List<Video>>,
) -> Shard {
  proved require @is_of(videos), are_covered(best, @categories, averages)

  claim result.start == @shard.start and result.size == @shard.size
  claim result.is_of(videos, averages)

  var shard = take @shard
  shard.best = best
  shard
}

fn best_averages(ids: [CategoryId], averages: AverageTable) -> BestAverages {
  proved require every id in ids { averages.has(id) }

  claim are_covered(result, ids, averages)

  var best = BestAverages {}
  for number, id in ids { best.include(number, averages.get(id)) }

  best
}

spec fn are_covered(best: BestAverages, ids: [CategoryId], averages: AverageTable) -> Bool {
  every number, id in ids {
    best.cover(min(number, any_category), averages.entry(id))
      and best.cover(any_category, averages.entry(id))
  }
}

pub fn category_averages(surveys: [Survey], videos: ProofOnly<List<Video>>) -> AverageTable {
  proved require cover(surveys, videos), videos.size <= max_videos

  claim result.is_for(videos)
  claim every survey in surveys {
    every id in survey.categories { result.has(id) }
  }

  var categories = Categories.new(), sums: List<Totals> = [no_totals]
  for at, survey in surveys {
    invariant totals.add_up(sums, categories.ids, videos[..videos_before(surveys, at)])
    invariant every done in 0..at {
      every id in surveys[done].categories { categories.ids.has(id) }
    }

    spec earlier = videos[..survey.shard.start]
    spec own = videos[survey.shard.start..survey.shard.end()]
    add_survey(edit sums, edit categories, survey, proof_only(earlier), proof_only(own))
  }

  AverageTable.new(categories, sums, videos)
}

fn add_survey(
  edit sums: List<Totals>,
  edit categories: Categories,
  survey: Survey,
  earlier: ProofOnly<List<Video>>,
  own: ProofOnly<List<Video>>,
) {
  proved require totals.add_up(sums, categories.ids, earlier)
  proved require totals.add_up(survey.totals, survey.categories, own)
  proved require earlier.size + own.size <= max_videos

  claim totals.add_up(sums, categories.ids, earlier + own)
  claim every id in old categories.ids + survey.categories { categories.ids.has(id) }

  proof totals.absent_categories_total_zero(earlier, categories.ids)
  for done, id in survey.categories {
    spec added = survey.categories[..done]

    invariant sums.size == categories.ids.size
    invariant (old categories.ids).is_prefix_of(categories.ids)
    invariant every each in added { categories.ids.has(each) }
    invariant every number, each in categories.ids {
      every at in 0..sum_count {
        sums[number][at]
          == total_in(earlier, each, at) + if added.has(each) { total_in(own, each, at) } else { 0 }
      }
    }

    number = categories.add(id)
    if number == sums.size { sums.push(no_totals) }
    totals.add(edit sums[number], survey.totals[done])
  }

  proof totals.absent_categories_total_zero(own, survey.categories)
  proof totals.totals_join(earlier, own)
}
