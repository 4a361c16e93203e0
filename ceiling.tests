import random { Rng }
import ./averages { Averages, full_rate }
import ./rows { Rows, lanes }
import ./score { Breakdown }
import ./tests/samples { any_number, any_rules, any_videos, any_weights }
import ./video { Video }

fn any_rate(edit rng: Rng) -> u16 { u16(min(any_number(edit rng, 16), full_rate)) }

fn any_averages(edit rng: Rng) -> Averages {
  Averages {
    play_rate: any_rate(edit rng),
    completion_rate: any_rate(edit rng),
    dislike_rate: any_rate(edit rng),
    age_hours: u32(any_number(edit rng, 32)),
  }
}

// A block of videos, each with its category's number in the shard.
data Mixed {
  videos: List<Video>,
  numbers: List<u32>,
  // These go by a category's number.
  averages: List<Averages>,
}

// The categories are on both sides of `any_category`. The block repeats `kinds` different videos,
// since the best of many would be too high to test anything.
fn any_block(edit rng: Rng, kinds: Size) -> Mixed {
  in_use = List.filled_by(rng.between(1, 5), _ => {
    u32(
      if rng.chance(0.7) { sketch.any_category + rng.between(-1, 2) } else { rng.below(3 * width) }
    )
  })

  Mixed {
    videos: any_videos(edit rng, kinds).repeat(width / kinds),
    numbers: List.filled_by(kinds, _ => in_use[rng.below(in_use.size)]).repeat(width / kinds),
    averages: List.filled_by(3 * width, _ => any_averages(edit rng)),
  }
}

fn Mixed.sketches(self) -> Sketches {
  var sketches = [u64(0); width], keys: [sketch.SortKey; lanes] = [0; lanes], counts = Rows.new()
  for at, chunk in @videos.chunks(lanes) {
    counts.load(chunk)
    numbers = rows.row_of(lane => @numbers[at * lanes + lane])
    sketch.sketch_rows(edit sketches.chunk(at, lanes), edit keys, counts, numbers)
  }

  Sketches.of(sketches)
}

fn Mixed.best(self) -> BestAverages {
  var best = BestAverages {}
  for number in @numbers { best.include(number, @averages[number]) }
  best
}

fn Mixed.ceilings(self, weights: Weights) -> Ceilings {
  Ceilings.new(weights, @numbers.map(number => @averages[number].age_hours).min() else 0)
}

fn Mixed.score(self, lane: Int, weights: Weights) -> Int {
  Breakdown.of(@videos[lane], @averages[@numbers[lane]], weights).total()
}

test "no video scores above its ceiling, and no newcomer is left out" (seed: u64) {
  var rng = random.new(seed)
  block = any_block(edit rng, width)
  (sketches, best) = (block.sketches(), block.best())
  for _ in 0..10 {
    (weights, rules) = (any_weights(edit rng), any_rules(edit rng))
    ceilings = block.ceilings(weights)
    row = ceilings.of(sketches, best)
    newcomer_row = ceilings.for_newcomers(rules).of(sketches, best)
    for lane, video in block.videos {
      expect row[lane] > 0
      expect block.score(lane, weights) <= ceilings.to_score(row[lane])
      if is_newcomer(video, rules) { expect newcomer_row[lane] == row[lane] }
    }
  }
}

test "a summary's ceiling is at least as high as any in its block" (seed: u64) {
  var rng = random.new(seed), summaries = Sketches {}
  for _ in 0..10 {
    block = any_block(edit rng, 2)
    (sketches, best) = (block.sketches(), block.best())
    summaries.summarize(0, sketches)

    var ceilings = block.ceilings(any_weights(edit rng))
    if rng.chance(0.5) { ceilings = ceilings.for_newcomers(any_rules(edit rng)) }
    summary = ceilings.for_summaries().of(summaries, best)[0]
    expect ceilings.of(sketches, best).all(ceiling => ceiling <= summary)
  }
}
