// A plain shelf: its limits, its ties and its reserved slots.

import random
import shelf { Catalog, CategoryId, CreatorId, Rules, Video, VideoId }
import ./fixtures { three }
import ./plain
import ./samples { any_blocked, any_rules, any_videos }
import ./shelves { fill, listed }

// Outscores any `newcomer`, and scores higher with a higher quality.
fn hit(id: VideoId, creator: CreatorId, quality: u32) -> Video {
  Video {
    id,
    creator,
    category: 1,
    age_hours: 0,
    showings: 10_000,
    plays: 10_000,
    finishes: 1000 * quality,
  }
}

fn newcomer(id: VideoId, creator: CreatorId, quality: u32) -> Video {
  Video { id, creator, category: 2, age_hours: 72, showings: 1000, plays: 10 * quality }
}

const two_each = Rules { ..three, per_creator: 2 }
const hits = [hit(1, 1, 9), hit(2, 1, 8), hit(3, 1, 7), hit(4, 2, 6), hit(5, 3, 5)]

test "a creator's third video gives way to a worse one" {
  expect listed(fill(hits, two_each)) == "1, 2, 4"
}

test "a blocked video doesn't use up its creator's limit" {
  expect listed(fill(hits, two_each, [1])) == "2, 3, 4"
}

test "ties go to the lower id" {
  expect listed(fill([hit(9, 1, 5), hit(4, 2, 5), hit(7, 3, 5), hit(2, 4, 5)], two_each))
    == "2, 4, 7"
}

test "a lower id wins a tie even if it comes long after the shelf could be filled" {
  videos = List.filled_by(200, at => newcomer(VideoId(200 - at), CreatorId(at), 5))
  expect listed(fill(videos, Rules { ..two_each, newcomer_slots: each(0, 3) })) == "1, 2, 3"
}

test "the best newcomer that isn't blocked gets the reserved slot" {
  videos = hits[..] + [newcomer(6, 4, 1), newcomer(7, 5, 2), newcomer(8, 6, 3)]
  expect listed(fill(videos, Rules { ..two_each, newcomer_slots: 1 }, [8])) == "1, 2, 7"
}

test "a newcomer counts toward its creator's limit" {
  expect listed(fill(hits[..] + [newcomer(6, 1, 1)], Rules { ..two_each, newcomer_slots: 1 }))
    == "1, 4, 6"
}

test "with no true newcomer, the reserved slots go to other videos" {
  new = newcomer(6, 4, 1)
  almost = each(
    Video { ..new, age_hours: 73 },
    Video { ..new, age_hours: none },
    Video { ..new, showings: 1001 },
    Video { ..new, plays: 1001, finishes: 0 },
  )

  expect listed(fill(hits[..] + [almost], Rules { ..two_each, newcomer_slots: 9 })) == "1, 2, 4"
}

test "a video with no counts wins by its category's averages, however late that category comes" {
  // One old video sets each category's averages. Those of category 5 are the second best.
  best = each(1, 62, 63, 64, 65, 127, 149)
  var videos = List.filled_by(150, at => Video {
    id: VideoId(at),
    creator: CreatorId(at),
    category: CategoryId(at),
    age_hours: 90_000,
    plays: 1000,
    finishes: if at == best { 900 } else if at == 5 { 700 } else { 100 },
  })

  videos.push(Video { id: 200, creator: 1, category: 5, age_hours: 0 })
  videos.push(Video { id: 201, creator: 2, category: CategoryId(best), age_hours: 0 })
  expect listed(fill(videos, Rules { size: 1, per_creator: 1, newcomer_slots: each(0, 1) }))
    == "201"
}

test "a shelf can be empty" {
  expect listed(fill([], two_each)) == ""
  expect listed(fill(hits, two_each, [1, 2, 3, 4, 5])) == ""
  expect listed(fill(hits, Rules { ..two_each, size: 0 })) == ""
  expect listed(fill(hits, Rules { ..two_each, per_creator: 0 })) == ""
}

test "the largest limits rank the whole catalog" {
  rules = Rules { size: 1 << 56, per_creator: 1 << 56, newcomer_slots: 1 << 56 }
  expect listed(fill(hits[..] + [newcomer(6, 1, 1)], rules)) == "1, 2, 3, 4, 5, 6"
}

test "no video is left off without a reason" (seed: u64) {
  var rng = random.new(seed)
  videos = any_videos(edit rng, rng.below(200))
  (rules, blocked) = (any_rules(edit rng), any_blocked(edit rng, videos))
  catalog = Catalog.new(videos)
  picks = catalog.fill(rules, blocked)
  for position, video in videos {
    if blocked.has(video.id) or picks.any(pick => pick.video == video) { continue }
    if picks.count(pick => pick.video.creator == video.creator) == rules.per_creator { continue }

    worse = picks.filter(pick => pick.score.total() < catalog.explain(position).total())
    expect picks.size == rules.size
    expect worse.size <= rules.newcomer_slots and worse.all(pick => pick.is_newcomer)
    expect worse.all(pick => pick.score.total() >= rules.newcomer_min_score)
    if plain.is_newcomer(video, rules)
        and catalog.explain(position).total() >= rules.newcomer_min_score {
      expect worse.is_empty()
      expect picks.count(pick => pick.is_newcomer) >= min(rules.newcomer_slots, rules.size)
    }
  }
}
