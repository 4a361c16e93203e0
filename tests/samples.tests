// Random inputs, which lean toward ties, missing numbers and the ends of ranges.

import random { Rng }
import shelf { Catalog, CategoryId, CreatorId, Rotation, Rules, Video, VideoId, Weights }

pub fn any_number(edit rng: Rng, bits: Int) -> Int {
  match rng.below(5) {
    0 => rng.below(3)
    1 => (1 << bits) - 1 - rng.below(3)
    else => rng.below(1 << rng.between(1, bits))
  }
}

fn any_count(edit rng: Rng) -> u32? {
  if rng.chance(0.2) { none } else { u32(any_number(edit rng, 32)) }
}

// The ids are 0 to `count - 1`, in no order.
pub fn any_videos(edit rng: Rng, count: Size) -> List<Video> {
  creators = 1 << rng.below(8)
  categories = 1 << rng.below(5)
  var videos = List<Video>()
  for number in 0..count {
    id = VideoId(number)
    creator = CreatorId(rng.below(creators))
    if rng.chance(0.3) and rng.choice(videos) is some(twin) {
      videos.push(Video { ..twin, id, creator })
      continue
    }

    videos.push(Video {
      id,
      creator,
      category: CategoryId(rng.below(categories)),
      age_hours: any_count(edit rng),
      showings: any_count(edit rng),
      plays: any_count(edit rng),
      finishes: any_count(edit rng),
      dislikes: any_count(edit rng),
    })
  }

  rng.shuffle(edit videos)
  videos
}

// These have the close scores of a real catalog, where `any_videos` has mostly extremes.
pub fn likely_videos(edit rng: Rng, count: Size) -> List<Video> {
  categories = 1 << rng.below(8)
  List.filled_by(count, _ => {
    showings = rng.below(1 << rng.between(1, 20))
    plays = rng.below(showings / 2 + 1)
    Video {
      id: VideoId(rng.next()),
      creator: CreatorId(rng.below(50)),
      category: CategoryId(rng.below(categories)),
      age_hours: usually(rng.below(1 << rng.between(4, 15)), edit rng),
      showings: usually(showings, edit rng),
      plays: usually(plays, edit rng),
      finishes: usually(rng.below(plays + 1), edit rng),
      dislikes: usually(rng.below(plays / 10 + 1), edit rng),
    }
  })
}

// Half of the time these are likely videos, with so few creators that each has several.
pub fn videos_for_turns(edit rng: Rng, count: Size) -> List<Video> {
  creators = u64(1 << rng.below(6))
  if rng.chance(0.5) { return any_videos(edit rng, count) }
  likely_videos(edit rng, count)
    .map(video => Video { ..video, creator: CreatorId(u64(video.id) % creators) })
}

// Most of these categories have few trials, or very nearly 1,000.
pub fn thinly_tried_videos(edit rng: Rng, count: Size) -> List<Video> {
  likely_videos(edit rng, count).map(video => Video {
    ..video,
    showings: usually(few_trials(edit rng), edit rng),
    plays: usually(few_trials(edit rng), edit rng),
    finishes: usually(few_trials(edit rng), edit rng),
    dislikes: usually(few_trials(edit rng) / 4, edit rng),
  })
}

fn few_trials(edit rng: Rng) -> Int {
  if rng.chance(0.2) { rng.between(998, 1002) } else { rng.below(1 << rng.below(10)) }
}

fn usually(number: Int, edit rng: Rng) -> u32? {
  if rng.chance(0.1) { none } else { u32(number) }
}

pub fn any_weights(edit rng: Rng) -> Weights {
  if rng.chance(0.2) { return Weights {} }

  Weights {
    play: u16(any_number(edit rng, 16)),
    completion: u16(any_number(edit rng, 16)),
    dislike: u16(any_number(edit rng, 16)),
    uncertainty: u16(any_number(edit rng, 16)),
    prior_trials: u16(max(1, any_number(edit rng, 16))),
    half_fade_hours: u32(max(1, any_number(edit rng, 32))),
  }
}

pub fn any_rules(edit rng: Rng) -> Rules {
  Rules {
    size: rng.below(13),
    per_creator: rng.below(5),
    newcomer_slots: rng.below(6),
    newcomer_max_age_hours: u32(any_number(edit rng, 32)),
    newcomer_max_showings: u32(any_number(edit rng, 32)),
    newcomer_min_score: any_min_score(edit rng),
  }
}

fn any_min_score(edit rng: Rng) -> Int {
  match rng.below(8) {
    0 | 1 | 2 => Int.min_value()
    3 => Int.max_value()
    4 | 5 => any_number(edit rng, 17)
    else => -any_number(edit rng, 16)
  }
}

// About half of likely videos are newcomers under these.
pub fn lenient_rules(edit rng: Rng) -> Rules {
  Rules { ..any_rules(edit rng), newcomer_max_age_hours: 2000, newcomer_max_showings: 20_000 }
}

// It's usually one of the videos.
pub fn any_pin(edit rng: Rng, videos: [Video]) -> VideoId {
  if rng.chance(0.9) and rng.choice(videos) is some(video) { video.id } else { VideoId(rng.next()) }
}

pub fn any_turn(edit rng: Rng) -> u64 {
  match rng.below(4) {
    0 => u64(rng.below(20))
    1 => u64.max_value() - u64(rng.below(20))
    2 => (u64(1) << 63) - u64(rng.below(20))
    else => rng.next()
  }
}

pub fn any_blocked(edit rng: Rng, videos: [Video]) -> Set<VideoId> {
  share = rng.float() * rng.float()
  Set.of(videos.filter(_ => rng.chance(share)).map(video => video.id))
}

pub fn any_rotation(edit rng: Rng, count: Size) -> Rotation {
  catalog = Frozen.of(Catalog.new(videos_for_turns(edit rng, count)))
  Rotation.new(catalog, lenient_rules(edit rng), rng.below(7), any_weights(edit rng))
}
