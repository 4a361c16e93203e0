// The million videos that the benchmarks and tests/programs/ draw, and the shelf that they fill.
// The checksum in test/million.sh depends on each draw of `likely_videos`, and on their order.

import random { Rng }
import shelf { CategoryId, CreatorId, Rules, Video, VideoId }

pub const video_count = 1_000_000
pub const rules = Rules { size: 50, per_creator: 2, newcomer_slots: 10 }

const two_years_in_hours = 2 * 365 * 24

// About 2% of these are newcomers, and a few categories and creators have most of the videos.
pub fn likely_videos(edit rng: Rng) -> List<Video> {
  List.filled_by(video_count, _ => likely_video(edit rng))
}

// About four times as many of these are newcomers, and their categories are all alike.
pub fn younger_videos(edit rng: Rng) -> List<Video> {
  List.filled_by(video_count, _ => younger_video(edit rng))
}

fn likely_video(edit rng: Rng) -> Video {
  is_newcomer = rng.chance(0.02)
  category = uneven(40, edit rng)
  age_hours = rng.between(0, if is_newcomer { 72 } else { two_years_in_hours })
  showings = rng.below(if is_newcomer { 1000 } else { 64 << uneven(18, edit rng) })

  // Categories differ in how often their videos are played and finished.
  plays = share(showings, 0.2 + 0.04 * F64(category % 7), edit rng)
  Video {
    id: VideoId(rng.next()),
    creator: CreatorId(uneven(100_000, edit rng)),
    category: CategoryId(category),
    age_hours: sometimes_missing(age_hours, edit rng),
    showings: sometimes_missing(showings, edit rng),
    plays: sometimes_missing(plays, edit rng),
    finishes: sometimes_missing(share(plays, 0.6 + 0.1 * F64(category % 5), edit rng), edit rng),
    dislikes: sometimes_missing(share(plays, 0.05, edit rng), edit rng),
  }
}

fn younger_video(edit rng: Rng) -> Video {
  showings = rng.below(1 << rng.between(1, 24))
  plays = rng.below(showings / 4 + 1)
  Video {
    id: VideoId(rng.next()),
    creator: CreatorId(rng.below(1 << rng.between(4, 17))),
    category: CategoryId(rng.below(40)),
    age_hours: sometimes_missing(rng.below(1 << rng.between(6, 16)), edit rng),
    showings: sometimes_missing(showings, edit rng),
    plays: sometimes_missing(plays, edit rng),
    finishes: sometimes_missing(rng.below(plays + 1), edit rng),
    dislikes: sometimes_missing(rng.below(plays / 30 + 1), edit rng),
  }
}

// A number below `count`, which is usually a small one.
fn uneven(count: Int, edit rng: Rng) -> Int {
  (rng.float().powi(3) * F64(count)).to_int_clamped(0, count - 1)
}

fn share(count: Int, most: F64, edit rng: Rng) -> Int {
  (F64(count) * most * rng.float() + rng.float()).to_int_clamped(0, count)
}

fn sometimes_missing(number: Int, edit rng: Rng) -> u32? {
  if rng.chance(0.05) { none } else { u32(number) }
}
