// Times totalling a column beside adding two such columns, and then feeding and reading a tally of
// many groups. Rows have random digits and signs.

import decimals { Aggregation, Column, DecimalType, Plan, Results, Tally }
import random { Rng }
import ./measure { cell, draw_values, time_each }

const rows_per_round = 1 << 22
const limit = 100_000_000

// Repeats a batch of this size until it makes up a round.
fn time_batch<E>(size: Size, work: fn() fails E) -> Text fails E {
  cell(time_each(size, rows_per_round / max(size, 64), 15, work))
}

fn time_one_group(edit rng: Rng, source: DecimalType, size: Size) {
  a = draw_values(edit rng, source.precision, size)
  b = draw_values(edit rng, source.precision, size)
  (left, right, zeros) = (Column(source, a), Column(source, b), List.filled(size, 0))
  plus = Plan(:add, source, source, :half_even)
  var out = Results(source), tally = Tally(Aggregation(:total, source, :half_even, limit), 1)
  added = time_batch(size, () => plus.run_into(left, right, edit out))
  plain = time_batch(size, () => tally.feed(left))
  tally.clear()
  numbered = time_batch(size, () => tally.feed(left, zeros))
  name = "{size.with_commas()} of {source}, {tally.plan.width().words.with_noun("word", "words")}"
  Console.print("{name.pad_end(40)}{added}{plain}{numbered}")
}

fn time_groups(edit rng: Rng, source: DecimalType, groups: Size) {
  values = draw_values(edit rng, source.precision, rows_per_round)
  (column, numbers) = (Column(source, values), List.filled_by(values.size, _ => rng.below(groups)))
  var tally = Tally(Aggregation(:average, source, :half_even, limit), groups)
  var start = 0
  feeding = time_batch(4096, () => {
    tally.feed(column.rows(start, start + 4096), numbers[start..start + 4096])
    start = (start + 4096) % values.size
  })

  reading = time_batch(groups, () => { _ = tally.results() })
  name = "{groups.with_commas()} groups of {source}"
  Console.print("{name.pad_end(40)}{feeding}{reading}")
}

fn main() {
  var rng = random.new(1)
  Console.print("{"ns for each row".pad_end(40)}      add    total numbered")
  for precision in [9, 18, 37, 38] {
    for size in [1, 64, 1024, 4096, 8192, 65_536, rows_per_round] {
      time_one_group(edit rng, DecimalType(precision, 0), size)
    }
  }

  Console.print("{"ns for each row fed, and each group read".pad_end(40)}     feed     read")
  for precision in [4, 18, 38] {
    for groups in [10, 1000, 1_000_000] { time_groups(edit rng, DecimalType(precision, 2), groups) }
  }
}
