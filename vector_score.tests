import random { Rng }
import ./averages { full_rate }

fn any_count(edit rng: Rng) -> Int { rng.between(1, (1 << rng.between(1, 32)) - 1) }

// Random numbers almost never land on the edge between two quotients, so these tests aim for it.
fn row_around(middle: Int, limit: Int) -> Row {
  row_of(lane => u32((middle + lane - lanes / 2).clamp(0, limit)))
}

test "a rate's points are exact where they step up by one" (seed: u64) {
  var rng = random.new(seed)
  for _ in 0..20 {
    (weight, prior) = (u16(rng.between(1, 65_535)), u16(any_count(edit rng) % 65_535 + 1))
    (average, trials) = (u16(rng.between(0, full_rate)), any_count(edit rng))
    prior_points = Int(weight) * average / full_rate * prior
    hits = row_around((rng.below(weight) * (trials + prior) - prior_points) / weight, trials)

    evidence = EvidenceRows { hits, trials: [u32(trials); lanes] }
    for lane, points in rate_points(evidence, _ => average, weight, prior) {
      one = Evidence { hits: hits[lane], trials: u32(trials) }
      expect points == score.rate_points(one, average, weight, prior)
    }
  }
}

test "the age penalty is exact where it steps up by one" (seed: u64) {
  var rng = random.new(seed)
  for _ in 0..20 {
    (points, half_fade) = (rng.between(1, 2 * 65_535), any_count(edit rng))
    step = rng.below(points)
    ages = row_around(step * half_fade / (points - step), u32.max_value())
    for lane, penalty in age_penalty([i32(points); lanes], ages, u32(half_fade)) {
      expect penalty == points * ages[lane] / (half_fade + ages[lane])
    }
  }
}
