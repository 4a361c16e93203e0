import random { Rng }
import ./averages { Averages, full_rate }
import ./picking
import ./rows { Rows, lanes }
import ./score { Breakdown }
import ./tests/samples { any_number, any_rules, any_videos, any_weights }
import ./video { Video }

fn any_rate(edit rng: Rng) -> u16 { u16(min(any_number(edit rng, 16), full_rate)) }

fn any_averages(edit rng: Rng) -> Averages {
  Averages {
    play_rate: any_rate(edit rng),
    completion_rate: any_rate(edit rng),
    dislike_rate: any_rate(edit rng),
    age_hours: u32(any_number(edit rng, 32)),
  }
}

// Puts all of the videos in one category.
fn sketches_of(videos: [Video], category: u32) -> Sketches {
  var sketches = [u64(0); width], keys = [u16(0); lanes], counts = Rows.new()
  for at, chunk in videos.chunks(lanes) {
    counts.load(chunk)
    sketch.sketch_rows(edit sketches.chunk(at, lanes), edit keys, counts, [category; lanes])
  }

  Sketches.of(sketches)
}

test "no video scores above its ceiling, and no newcomer is left out" (seed: u64) {
  var rng = random.new(seed), best = BestAverages {}
  (videos, averages, category) =
    (any_videos(edit rng, width), any_averages(edit rng), u32(rng.below(70)))
  best.include(category, averages)
  sketches = sketches_of(videos, category)
  for _ in 0..10 {
    (weights, rules) = (any_weights(edit rng), any_rules(edit rng))
    ceilings = Ceilings.new(weights, averages.age_hours)
    row = ceilings.of(sketches, best)
    newcomer_row = ceilings.for_newcomers(rules).of(sketches, best)
    for lane, video in videos {
      expect row[lane] > 0
      expect Breakdown.of(video, averages, weights).total() <= ceilings.to_score(row[lane])
      if picking.is_newcomer(video, rules) { expect newcomer_row[lane] == row[lane] }
    }
  }
}

test "a summary's ceiling is at least as high as any in its block" (seed: u64) {
  var rng = random.new(seed), best = BestAverages {}, summaries = Sketches {}
  averages = any_averages(edit rng)
  best.include(1, averages)
  for _ in 0..10 {
    // A summary of many different videos would be too high to test anything.
    videos = any_videos(edit rng, 2).repeat(width / 2)
    block = sketches_of(videos, 1)
    summaries.summarize(0, block)

    var ceilings = Ceilings.new(any_weights(edit rng), averages.age_hours)
    if rng.chance(0.5) { ceilings = ceilings.for_newcomers(any_rules(edit rng)) }
    summary = ceilings.for_summaries().of(summaries, best)[0]
    expect ceilings.of(block, best).all(ceiling => ceiling <= summary)
  }
}
