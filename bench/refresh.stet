// Times a discovery team's refresh: build a catalog of a million videos, read all of its scores,
// and fill 40 shelves. Any two versions of the package should print the same checksum.

import random { Rng }
import shelf { Catalog, CategoryId, CreatorId, Pick, Rules, Video, VideoId, Weights }

pub const video_count = 1_000_000
const shelf_count = 40

// The shelves add about 4,000 more.
const blocked_at_first = 8_000
const two_years_in_hours = 2 * 365 * 24

data Times { new: Duration, scores: Duration, fills: Duration }

// The first argument is the number of refreshes. With `cold` after it, each shelf gets a new set of
// blocked videos, and making those leaves the caches cold and the other cores asleep.
fn main() {
  refreshes = Env.args().first()?.to_int() else 50
  is_cold = Env.args().any(arg => arg == "cold")
  var rng = random.new(1), checksum: u64 = 0
  times = List.filled_by(refreshes, _ => refresh(is_cold, edit rng, edit checksum))

  Console.print("checksum {checksum.hex(16)}")
  report("new", times.map(time => time.new))
  report("scores", times.map(time => time.scores))
  report("fills", times.map(time => time.fills))
  report("refresh", times.map(time => time.new + time.scores + time.fills))
}

fn refresh(is_cold: Bool, edit rng: Rng, edit checksum: u64) -> Times {
  videos = List.filled_by(video_count, _ => any_video(edit rng))
  start = Clock.monotonic()
  catalog = Catalog.new(videos)
  built = Clock.monotonic()
  scores = catalog.scores()
  scored = Clock.monotonic()
  for score in scores { mix(edit checksum, u64.wrap(score)) }

  var blocked = any_blocked(catalog.videos, edit rng), shelved = List<VideoId>(), fills = 0s
  for number in 0..shelf_count {
    size = if number % 20 == 10 { 1000 } else { rng.between(20, 100) }
    rules = Rules { size, per_creator: rng.between(1, 3), newcomer_slots: size / 5 }
    weights = any_weights(edit rng)
    if is_cold {
      blocked = any_blocked(catalog.videos, edit rng).union(Set.of(shelved))
    }

    before = Clock.monotonic()
    picks = catalog.fill(rules, blocked, weights)
    fills += Clock.monotonic() - before
    for pick in picks {
      blocked.add(pick.video.id)
      shelved.push(pick.video.id)
      mix_pick(edit checksum, pick)
    }
  }

  Times { new: built - start, scores: scored - built, fills }
}

fn any_blocked(videos: [Video], edit rng: Rng) -> Set<VideoId> {
  Set.of(List.filled_by(blocked_at_first, _ => videos[rng.below(videos.size)].id))
}

pub fn any_video(edit rng: Rng) -> Video {
  is_newcomer = rng.chance(0.02)
  category = uneven(40, edit rng)
  age_hours = rng.between(0, if is_newcomer { 72 } else { two_years_in_hours })
  showings = rng.below(if is_newcomer { 1000 } else { 64 << uneven(18, edit rng) })

  // Categories differ in how often their videos are played and finished.
  plays = share(showings, 0.2 + 0.04 * F64(category % 7), edit rng)
  Video {
    id: VideoId(rng.next()),
    creator: CreatorId(uneven(100_000, edit rng)),
    category: CategoryId(category),
    age_hours: sometimes_missing(age_hours, edit rng),
    showings: sometimes_missing(showings, edit rng),
    plays: sometimes_missing(plays, edit rng),
    finishes: sometimes_missing(share(plays, 0.6 + 0.1 * F64(category % 5), edit rng), edit rng),
    dislikes: sometimes_missing(share(plays, 0.05, edit rng), edit rng),
  }
}

// A number below `count`, which is usually a small one.
fn uneven(count: Int, edit rng: Rng) -> Int {
  (rng.float().powi(3) * F64(count)).to_int_clamped(0, count - 1)
}

fn share(count: Int, most: F64, edit rng: Rng) -> Int {
  (F64(count) * most * rng.float() + rng.float()).to_int_clamped(0, count)
}

fn sometimes_missing(number: Int, edit rng: Rng) -> u32? {
  if rng.chance(0.05) { none } else { u32(number) }
}

fn any_weights(edit rng: Rng) -> Weights {
  Weights {
    play: u16(rng.between(2000, 20_000)),
    completion: u16(rng.between(5000, 40_000)),
    dislike: u16(rng.between(20_000, 65_000)),
    uncertainty: u16(rng.between(0, 3000)),
    prior_trials: u16(rng.between(10, 200)),
    half_fade_hours: u32(rng.between(100, 3000)),
  }
}

fn mix_pick(edit checksum: u64, pick: Pick) {
  score = pick.score
  mix(edit checksum, u64(pick.video.id))
  for part in [
    score.play_points,
    score.completion_points,
    score.uncertainty_bonus,
    score.age_penalty,
    score.dislike_penalty,
    Int(pick.is_newcomer),
  ] {
    mix(edit checksum, u64.wrap(part))
  }
}

fn mix(edit checksum: u64, number: u64) { checksum = checksum *% 1_000_003 +% number }

fn report(name: Str, times: [Duration]) {
  sorted = times.sorted()
  Console.print("{name.pad_end(8)} median {in_ms(sorted[times.size / 2])}, best {in_ms(sorted[0])}")
}

fn in_ms(time: Duration) -> Text {
  "{(F64(time.micros()) / 1000.0).to_fixed(2).pad_start(6)} ms"
}
