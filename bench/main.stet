// Times the package on a million videos, and checks its answers at that size.

import random
import shelf { Catalog, CategoryId, CreatorId, Rules, Video, VideoId }
import ./inputs { rules, video_count, younger_videos }
import ./plain { fill_by_sorting }
import ./timing { in_ms, median }

type WrongAnswer = scores_differ | shelves_differ | duplicate_missed

fn main() {
  var rng = random.new(1)
  videos = younger_videos(edit rng)
  few = Set.of(videos[..video_count / 100].map(video => video.id))
  most = Set.of(videos[100..].map(video => video.id))

  check_duplicate(videos)
  measure("typical", videos, few)
  measure("nearly all blocked", videos, most)
  measure("three creators", videos.map(video => Video { ..video, creator: video.creator % 3 }), few)

  // Every video ties with the ones before it and beats them by its id, so none can be skipped.
  ties = List.filled_by(video_count, at => Video {
    id: VideoId(video_count - at),
    creator: CreatorId(at),
    category: CategoryId(at),
  })

  measure("worst order", ties, few)

  Console.print("small catalogs, for a thousand of new, scores and fill")
  for size in [10, 1000] {
    _ = timed(
      "{size} videos",
      () => List.filled_by(1000, at => use_once(videos.chunk(at, size))),
      runs: 3,
    )
  }
}

// Repeats an id far from its first use.
fn check_duplicate(take videos: List<Video>) {
  id = videos[123].id
  videos[video_count - 1].id = id
  _ = Catalog.new(videos) catch e {
    if e.id == id { return }
  }

  fail WrongAnswer.duplicate_missed
}

fn use_once(videos: [Video]) -> Int {
  catalog = Catalog.new(copy videos) catch e { panic("{e}") }
  catalog.scores()[0] + catalog.fill(rules, Set()).size
}

fn measure(name: Str, take videos: List<Video>, blocked: Set<VideoId>) {
  Console.print(name)
  start = Clock.monotonic()
  catalog = Catalog.new(videos)
  report("new", Clock.monotonic() - start)

  expected = timed(
    "explain, for each",
    () => List.filled_by(video_count, at => i32(catalog.explain(at).total())),
  )
  scores = timed("scores", () => catalog.scores())
  picks = timed("fill", () => catalog.fill(rules, blocked))
  _ = timed(
    "fill, of 100,000",
    () => catalog.fill(Rules { ..rules, size: 100_000 }, blocked),
    runs: 1,
  )
  sorted =
    timed("fill, by sorting", () => fill_by_sorting(catalog.videos, expected, blocked), runs: 1)

  if scores != expected { fail WrongAnswer.scores_differ }
  if picks.map(pick => pick.video) != sorted { fail WrongAnswer.shelves_differ }
}

// Reports the median time of several runs.
fn timed<T: Owned>(name: Str, work: fn() -> List<T>, runs: Int = 9) -> List<T> {
  var answer = List<T>(), times = List<Duration>()
  for _ in 0..runs {
    start = Clock.monotonic()
    answer = work()
    times.push(Clock.monotonic() - start)
  }

  report(name, median(times))
  answer
}

fn report(name: Str, time: Duration) {
  Console.print("  {name.pad_end(18)}{in_ms(time).to_fixed(1).pad_start(7)} ms")
}
