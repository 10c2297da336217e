// Times a chain of four plans with no gaps, and then one in which a row in a hundred is a gap.
// It also times small batches of short and long results.

import decimals { Column, DecimalType, Plan, Results }
import random
import ./measure { cell, time_each }

const rounds = 25

const money = DecimalType { precision: 12, scale: 2 }
const rate = DecimalType { precision: 5, scale: 4 }

type Lines { prices: List<i128>, rates: List<i128> }

// Each rate is at least 1.1, so the largest price overflows.
fn draw_lines(size: Size, percent_gaps: Int) -> Lines {
  var rng = random.new(1)
  Lines {
    prices: List.filled_by(size, _ => {
      if rng.below(100) < percent_gaps { money.largest() } else { i128(100 + rng.below(99_900)) }
    }),
    rates: List.filled_by(size, _ => i128(11_000 + rng.below(9000))),
  }
}

fn time_chain(batch_size: Size, percent_gaps: Int) -> F64 {
  lines = draw_lines(1 << 22, percent_gaps)
  (prices, rates) = (Column(money, lines.prices), Column(rate, lines.rates))
  times = Plan(:multiply, money, rate, :half_even, into: money)
  plus = Plan(:add, money, money, :half_even)
  minus = Plan(:subtract, plus.result_type(), money, :half_even, into: money)
  var gross = Results(money), total = Results(money), net = Results(money), taxed = Results(money)
  time_each(lines.prices.size, 1, rounds, () => {
    for start in 0..lines.prices.size by batch_size {
      (price, factor) =
        (prices.rows(start, start + batch_size), rates.rows(start, start + batch_size))
      times.run_into(price, factor, edit gross)
      plus.run_into(gross.column(), price, edit total)
      minus.run_into(total.column(), gross.column(), edit net)
      times.run_into(net.column(), factor, edit taxed)
    }
  })
}

fn time_batches(size: Size) -> F64 {
  lines = draw_lines(size, 1)
  gross = Plan(:multiply, money, rate, :half_even, into: money)
    .run(Column(money, lines.prices), Column(rate, lines.rates))
  plus = Plan(:add, money, money, :half_even)
  var out = Results(money)
  time_each(100_000, 1, rounds, () => {
    for k in 0..100_000 {
      start = size / 2 + k % 64 * 64
      batch = gross.column().rows(start, start + 64)
      plus.run_into(batch, batch, edit out)
    }
  })
}

fn main() {
  Console.print("{"ns for each row, with gaps in".pad_end(36)}     none       1%")
  for size in [1024, 4096, 1 << 22] {
    name = "batches of {size.with_commas()}"
    Console.print("{name.pad_end(36)}{cell(time_chain(size, 0))}{cell(time_chain(size, 1))}")
  }

  for size in [10_000, 10_000_000] {
    name = "ns for 64 rows out of {size.with_commas()}"
    Console.print("{name.pad_end(45)}{cell(time_batches(size))}")
  }
}
