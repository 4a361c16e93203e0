// How the benchmarks time their calls.

pub fn median(times: [Duration]) -> Duration { times.sorted()[times.size / 2] }

pub fn in_ms(time: Duration) -> F64 { F64(time.micros()) / 1000.0 }

// Returns the median times of two calls, which are each given the number of the run. They
// alternate, so the machine's speed and load affect them alike.
pub fn time_both<T: Owned>(
  runs: Size,
  first: fn(Int) -> T,
  second: fn(Int) -> T,
) -> (Duration, Duration) {
  var first_times = List<Duration>(), second_times = List<Duration>()
  for run in 0..runs {
    start = Clock.monotonic()
    _ = first(run)
    middle = Clock.monotonic()
    _ = second(run)
    second_times.push(Clock.monotonic() - middle)
    first_times.push(middle - start)
  }

  (median(first_times), median(second_times))
}
