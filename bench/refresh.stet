// Times a discovery team's refresh: build a catalog of a million videos, read all of its scores,
// and fill 40 shelves. Any two versions of the package should print the same checksum.

import random { Rng }
import shelf { Catalog, Pick, Rules, Video, VideoId, Weights }
import ./inputs { likely_videos }
import ./timing { in_ms, median }

const shelf_count = 40

// The shelves add about 4,000 more.
const blocked_at_first = 8_000

data Times { new: Duration, scores: Duration, fills: Duration }

// The first argument is the number of refreshes. With `cold` after it, each shelf gets a new set of
// blocked videos, and making those leaves the caches cold and the other cores asleep.
fn main() {
  refreshes = Env.args().first()?.to_int() else 50
  is_cold = Env.args().any(arg => arg == "cold")
  var rng = random.new(1), checksum: u64 = 0
  times = List.filled_by(refreshes, _ => refresh(is_cold, edit rng, edit checksum))

  Console.print("checksum {checksum.hex(16)}")
  report("new", times.map(time => time.new))
  report("scores", times.map(time => time.scores))
  report("fills", times.map(time => time.fills))
  report("refresh", times.map(time => time.new + time.scores + time.fills))
}

fn refresh(is_cold: Bool, edit rng: Rng, edit checksum: u64) -> Times {
  videos = likely_videos(edit rng)
  start = Clock.monotonic()
  catalog = Catalog.new(videos)
  built = Clock.monotonic()
  scores = catalog.scores()
  scored = Clock.monotonic()
  for score in scores { mix(edit checksum, u64.wrap(score)) }

  var blocked = any_blocked(catalog.videos, edit rng), shelved = List<VideoId>(), fills = 0s
  for number in 0..shelf_count {
    size = if number % 20 == 10 { 1000 } else { rng.between(20, 100) }
    rules = Rules { size, per_creator: rng.between(1, 3), newcomer_slots: size / 5 }
    weights = any_weights(edit rng)
    if is_cold {
      blocked = any_blocked(catalog.videos, edit rng).union(Set.of(shelved))
    }

    before = Clock.monotonic()
    picks = catalog.fill(rules, blocked, weights)
    fills += Clock.monotonic() - before
    for pick in picks {
      blocked.add(pick.video.id)
      shelved.push(pick.video.id)
      mix_pick(edit checksum, pick)
    }
  }

  Times { new: built - start, scores: scored - built, fills }
}

fn any_blocked(videos: [Video], edit rng: Rng) -> Set<VideoId> {
  Set.of(List.filled_by(blocked_at_first, _ => videos[rng.below(videos.size)].id))
}

fn any_weights(edit rng: Rng) -> Weights {
  Weights {
    play: u16(rng.between(2000, 20_000)),
    completion: u16(rng.between(5000, 40_000)),
    dislike: u16(rng.between(20_000, 65_000)),
    uncertainty: u16(rng.between(0, 3000)),
    prior_trials: u16(rng.between(10, 200)),
    half_fade_hours: u32(rng.between(100, 3000)),
  }
}

fn mix_pick(edit checksum: u64, pick: Pick) {
  score = pick.score
  mix(edit checksum, u64(pick.video.id))
  for part in [
    score.play_points,
    score.completion_points,
    score.uncertainty_bonus,
    score.age_penalty,
    score.dislike_penalty,
    Int(pick.is_newcomer),
  ] {
    mix(edit checksum, u64.wrap(part))
  }
}

fn mix(edit checksum: u64, number: u64) { checksum = checksum *% 1_000_003 +% number }

fn report(name: Str, times: [Duration]) {
  best = times.min() else panic("there's at least one refresh")
  Console.print("{name.pad_end(8)} median {padded(median(times))}, best {padded(best)}")
}

fn padded(time: Duration) -> Text { "{in_ms(time).to_fixed(2).pad_start(6)} ms" }
