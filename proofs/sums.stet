// How totals can be added up a piece at a time, and still give the averages of the definition.

part of totals

pub proof fn totals_join(a: [Video], b: [Video]) {
  claim every id: CategoryId {
    every at in 0..sum_count {
      total_in(a + b, id, at) == total_in(a, id, at) + total_in(b, id, at)
    }
  }
}

pub proof fn absent_categories_total_zero(videos: [Video], ids: [CategoryId]) {
  require every video in videos { ids.has(video.category) }

  claim every id: CategoryId {
    every at in 0..sum_count { ids.has(id) or total_in(videos, id, at) == 0 }
  }
}

// The spare lanes have no numbers, so they add nothing.
pub proof fn lanes_add_their_videos(
  counts: Rows,
  numbers: Row,
  videos: [Video],
  ids: [CategoryId],
  count: Int,
) {
  require 0 <= count <= lanes, ids.all_distinct(id => id)
  require categories.are_numbered(videos, numbers, ids)
  require every lane, video in videos { counts.video(lane) == rows.numbers_of(video) }
  require every lane in videos.size..lanes { counts.video(lane) == rows.no_numbers }

  claim every number, id in ids {
    every at in 0..sum_count {
      amount_in_lanes(counts, numbers, count, number, at)
        == total_in(videos[..min(count, videos.size)], id, at)
    }
  }

  if count == 0 { return }
  lanes_add_their_videos(counts, numbers, videos, ids, count - 1)
  if count <= videos.size {
    prove every at in 0..sum_count {
      amount(counts.video(count - 1), at) == amount(videos[count - 1], at)
    }

    prove videos[..count] == videos[..count - 1] + [videos[count - 1]]
  }
}

pub proof fn categories_add_to_the_whole(sums: [Totals], ids: [CategoryId], videos: [Video]) {
  require add_up(sums, ids, videos)

  claim every at in 0..sum_count { sums.sum(each => Int(each[at])) == total(videos, at) } by {
    first_categories_add_up(sums, ids, videos, at, ids.size)
  }
}

proof fn first_categories_add_up(
  sums: [Totals],
  ids: [CategoryId],
  videos: [Video],
  at: Int,
  count: Int,
) {
  require add_up(sums, ids, videos), 0 <= at < sum_count, 0 <= count <= ids.size

  claim sums[..count].sum(each => Int(each[at])) == total_among(videos, ids[..count], at)

  if count == 0 { return }
  first_categories_add_up(sums, ids, videos, at, count - 1)
}

spec fn total_among(videos: [Video], ids: [CategoryId], at: Int) -> Int {
  videos.sum(video => if ids.has(video.category) { amount(video, at) } else { 0 })
}

pub proof fn totals_are_the_definitions(videos: [Video]) {
  claim total(videos, play_hits) == hits(videos, :play)
  claim total(videos, play_trials) == trials(videos, :play)
  claim total(videos, completion_hits) == hits(videos, :completion)
  claim total(videos, completion_trials) == trials(videos, :completion)
  claim total(videos, dislike_hits) == hits(videos, :dislike)
  claim total(videos, dislike_trials) == trials(videos, :dislike)
  claim total(videos, age_hours) == total_hours(videos)
  claim total(videos, age_count) == known_ages(videos)
}

pub proof fn videos_have_a_tally(sums: Totals, videos: [Video]) {
  require videos.size <= max_videos, every at in 0..sum_count { sums[at] == total(videos, at) }

  claim is_tally(sums)
}

pub proof fn a_category_has_a_tally(sums: Totals, videos: [Video], id: CategoryId) {
  require videos.size <= max_videos,
    every at in 0..sum_count { sums[at] == total_in(videos, id, at) }

  claim is_tally(sums)

  videos_have_a_tally(sums, in_category(videos, id))
}

pub proof fn totals_give_the_averages(
  own: Totals,
  overall: Totals,
  videos: [Video],
  id: CategoryId,
) {
  require videos.size <= max_videos, is_tally(own), is_tally(overall)
  require every at in 0..sum_count { own[at] == total_in(videos, id, at) }
  require every at in 0..sum_count { overall[at] == total(videos, at) }

  claim Averages.of(tally(own), tally(overall)) == definition.averages_for(videos, id)

  prove every at in 0..sum_count { own[at] == total(in_category(videos, id), at) }

  totals_are_the_definitions(videos)
  totals_are_the_definitions(in_category(videos, id))
}
