import random { Rng }

const dividend_limit = 1 << 49

fn any_divisor(edit rng: Rng) -> Int { rng.between(1, 1 << rng.between(0, 33)) }

// Random scores almost never land on the edge between two quotients, so this aims for it.
test "quotients are exact on both sides of the largest multiples" (seed: u64) {
  var rng = random.new(seed)
  for _ in 0..100 {
    divisors = List.filled_by(4, _ => any_divisor(edit rng))
    (a, b, c, d) =
      reciprocals(F64(divisors[0]), F64(divisors[1]), F64(divisors[2]), F64(divisors[3]))
    for at, reciprocal in [a, b, c, d] {
      times = (dividend_limit - 1) / divisors[at] - rng.below(1000)
      expect quotient(F64(times * divisors[at]), reciprocal) == F64(times)
      expect quotient(F64(times * divisors[at] - 1), reciprocal) == F64(times - 1)
    }
  }
}

test "a whole number converts exactly" (number: i32) { expect whole_to_i32(F64(number)) == number }
