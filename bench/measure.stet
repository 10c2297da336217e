// What the benchmarks share.

import random { Rng }

// Values with random digits and signs.
pub fn draw_values(edit rng: Rng, digits: Int, size: Size) -> List<i128> {
  List.filled_by(size, _ => {
    var units: i128 = 0
    for _ in 0..digits { units = units * 10 + rng.below(10) }
    if rng.below(2) == 0 { units } else { -units }
  })
}

pub fn nanoseconds_each(time: Duration, count: Int) -> F64 {
  time.float_seconds() * 1e9 / F64(count)
}

// The best round's nanoseconds for each of the `count` things that `work` does. A round calls it
// `calls` times.
pub fn time_each<E>(count: Int, calls: Int, rounds: Int, work: fn() fails E) -> F64 fails E {
  var best = 1h
  for _ in 0..rounds {
    start = Clock.monotonic()
    for _ in 0..calls { work() }
    best = min(best, Clock.monotonic() - start)
  }

  nanoseconds_each(best, count * calls)
}

// A time as one column of a table.
pub fn cell(nanoseconds: F64) -> Text { nanoseconds.to_fixed(2).pad_start(9) }
