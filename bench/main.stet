// Times the package on a million videos, and checks its answers at that size.

import random { Rng }
import shelf { Catalog, CategoryId, CreatorId, Rules, Video, VideoId }

const count = 1_000_000
pub const rules = Rules { size: 50, per_creator: 2, newcomer_slots: 10 }

type WrongAnswer = scores_differ | shelves_differ | duplicate_missed

fn main() {
  var rng = random.new(1)
  videos = List.filled_by(count, _ => typical_video(edit rng))
  few = Set.of(videos[..count / 100].map(video => video.id))
  most = Set.of(videos[100..].map(video => video.id))

  check_duplicate(videos)
  measure("typical", videos, few)
  measure("nearly all blocked", videos, most)
  measure("three creators", videos.map(video => Video { ..video, creator: video.creator % 3 }), few)

  // Every video ties with the ones before it and beats them by its id, so none can be skipped.
  ties = List.filled_by(count, at => Video {
    id: VideoId(count - at),
    creator: CreatorId(at),
    category: CategoryId(at),
  })

  measure("worst order", ties, few)

  Console.print("small catalogs, for a thousand of new, scores and fill")
  for size in [10, 1000] {
    _ = timed(
      "{size} videos",
      () => List.filled_by(1000, at => use_once(videos.chunk(at, size))),
      runs: 3,
    )
  }
}

// Repeats an id far from its first use.
fn check_duplicate(take videos: List<Video>) {
  id = videos[123].id
  videos[count - 1].id = id
  _ = Catalog.new(videos) catch e {
    if e.id == id { return }
  }

  fail WrongAnswer.duplicate_missed
}

fn use_once(videos: [Video]) -> Int {
  catalog = Catalog.new(copy videos) catch e { panic("{e}") }
  catalog.scores()[0] + catalog.fill(rules, Set()).size
}

pub fn typical_video(edit rng: Rng) -> Video {
  showings = rng.below(1 << rng.between(1, 24))
  plays = rng.below(showings / 4 + 1)
  Video {
    id: VideoId(rng.next()),
    creator: CreatorId(rng.below(1 << rng.between(4, 17))),
    category: CategoryId(rng.below(40)),
    age_hours: sometimes_missing(rng.below(1 << rng.between(6, 16)), edit rng),
    showings: sometimes_missing(showings, edit rng),
    plays: sometimes_missing(plays, edit rng),
    finishes: sometimes_missing(rng.below(plays + 1), edit rng),
    dislikes: sometimes_missing(rng.below(plays / 30 + 1), edit rng),
  }
}

fn sometimes_missing(number: Int, edit rng: Rng) -> u32? {
  if rng.chance(0.05) { none } else { u32(number) }
}

fn measure(name: Str, take videos: List<Video>, blocked: Set<VideoId>) {
  Console.print(name)
  start = Clock.monotonic()
  catalog = Catalog.new(videos)
  report("new", Clock.monotonic() - start)

  expected =
    timed("explain, for each", () => List.filled_by(count, at => i32(catalog.explain(at).total())))
  scores = timed("scores", () => catalog.scores())
  picks = timed("fill", () => catalog.fill(rules, blocked))
  _ = timed(
    "fill, of 100,000",
    () => catalog.fill(Rules { ..rules, size: 100_000 }, blocked),
    runs: 1,
  )
  sorted =
    timed("fill, by sorting", () => fill_by_sorting(catalog.videos, expected, blocked), runs: 1)

  if scores != expected { fail WrongAnswer.scores_differ }
  if picks.map(pick => pick.video) != sorted { fail WrongAnswer.shelves_differ }
}

// Reports the median time of several runs.
fn timed<T: Owned>(name: Str, work: fn() -> List<T>, runs: Int = 9) -> List<T> {
  var answer = List<T>(), times = List<Duration>()
  for _ in 0..runs {
    start = Clock.monotonic()
    answer = work()
    times.push(Clock.monotonic() - start)
  }

  report(name, times.sorted()[runs / 2])
  answer
}

fn report(name: Str, time: Duration) {
  Console.print("  {name.pad_end(18)}{(F64(time.micros()) / 1000.0).to_fixed(1).pad_start(7)} ms")
}

fn fill_by_sorting(videos: [Video], scores: [i32], blocked: Set<VideoId>) -> List<Video> {
  order = List
    .filled_by(videos.size, at => (-scores[at], videos[at].id, at))
    .filter(entry => not blocked.has(entry.1))
    .sorted()
  ranked = order.map(entry => videos[entry.2])
  newcomers = order
    .filter(entry => scores[entry.2] >= rules.newcomer_min_score and is_newcomer(videos[entry.2]))
    .map(entry => videos[entry.2])

  var chosen = List<Video>()
  add_up_to(rules.newcomer_slots, newcomers, edit chosen)
  add_up_to(rules.size, ranked, edit chosen)
  ids = Set.of(chosen.map(video => video.id))
  ranked.filter(video => ids.has(video.id))
}

fn add_up_to(size: Size, ranked: [Video], edit chosen: List<Video>) {
  for video in ranked {
    if chosen.size == size { return }
    has_room = chosen.count(other => other.creator == video.creator) < rules.per_creator
    if has_room and not chosen.has(video) { chosen.push(video) }
  }
}

pub fn is_newcomer(video: Video) -> Bool {
  video.age_hours is some(hours)
    and hours <= rules.newcomer_max_age_hours
    and [video.showings, video.plays, video.finishes, video.dislikes].all(
      seen => (seen else 0) <= rules.newcomer_max_showings
    )
}
