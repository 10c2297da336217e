// Draws a chain of plans and conversions, each of which reads batches of any earlier results. The
// model follows each row by itself, so it knows nothing of lists, batches or cores.

import decimals { Column, Conversion, DecimalType, Operation, Plan, Results }
import random { Rng }
import ./compare { answers_of, draw_column, draw_type }
import ./model { Answer }

// Some results, beside what the model says of each row.
pub data Link { name: Text, found: Results, expected: List<Answer> }

pub data Operand { column: Column, expected: List<Answer> }

// Describes the first row that the model disputes, anywhere in the chain.
pub fn chain_disagreement(edit rng: Rng, size: Size) -> Text? {
  var links = List.filled_by(3, _ => draw_start(edit rng, size))
  for _ in 0..6 { links.push(draw_link(edit rng, links)) }
  links.filter_map(link => link.disagreement()).first()
}

pub fn Link.disagreement(self) -> Text? {
  found = answers_of(@found)
  if found.size != @expected.size { return "{@name}: found {found.size} rows" }
  for at, expected in @expected {
    if found[at] != expected {
      return "{@name}, row {at}: found {found[at]}, expected {expected}"
    }
  }

  none
}

// Drawn values divided by 1, apart from some rows that are made to be gaps.
pub fn draw_start(edit rng: Rng, size: Size) -> Link {
  (target, digit) = (draw_type(edit rng), DecimalType(1, 0))
  long = DecimalType(38, target.scale)
  var dividends = draw_column(edit rng, target, size), divisors = List.filled(size, i128(1))
  for _ in 0..size / [1, 4, 50, size + 1][rng.below(4)] {
    at = rng.below(size)
    if rng.below(2) == 0 { dividends[at] = long.largest() } else { divisors[at] = 0 }
  }

  Link {
    name: "a start of {target}",
    found: Plan(:divide, long, digit, :down, into: target)
      .run(Column(long, dividends), Column(digit, divisors)),
    expected: List.filled_by(
      size,
      at => model.answer(:divide, long, dividends[at], digit, divisors[at], target, :down),
    ),
  }
}

fn draw_link(edit rng: Rng, links: [Link]) -> Link {
  (first, second) = (links[rng.below(links.size)], links[rng.below(links.size)])
  most = min(first.expected.size, second.expected.size)
  size = if rng.below(2) == 0 { most } else { most - rng.below(most / 2 + 1) }
  (a, b) = (draw_operand(edit rng, first, size), draw_operand(edit rng, second, size))
  (left, right) = (a.column.declared, b.column.declared)
  (rounding, drawn) = (Round.all[rng.below(Round.all.size)], draw_type(edit rng))

  // Half of the runs are into the memory of other results.
  var found = copy links[rng.below(links.size)].found
  reuses = rng.below(2) == 0
  if rng.below(5) == 0 {
    conversion = Conversion(left, drawn, rounding)
    if reuses {
      conversion.run_into(a.column, edit found)
    } else {
      found = conversion.run(a.column)
    }

    expected = a.expected.map(
      row => model.chained(row, row, (units, _) => model.converted(left, units, drawn, rounding))
    )
    return Link { name: "convert {left} into {drawn} by {rounding}", found, expected }
  }

  operation = Operation.all[rng.below(Operation.all.size)]
  plan = Plan(operation, left, right, rounding, if rng.below(3) == 0 { drawn } else { none })
  target = plan.result_type()
  if reuses {
    plan.run_into(a.column, b.column, edit found)
  } else {
    found = plan.run(a.column, b.column)
  }

  expected = List.filled_by(
    size,
    at => model.chained(
      a.expected[at],
      b.expected[at],
      (x, y) => model.answer(operation, left, x, right, y, target, rounding),
    ),
  )
  Link { name: "{operation} {left} and {right} into {target} by {rounding}", found, expected }
}

// A batch of a batch of the link's column, or now and then of its plain values.
pub fn draw_operand(edit rng: Rng, link: Link, size: Size) -> Operand {
  from link

  is_plain = rng.below(5) == 0
  whole = if is_plain {
    Column(link.found.declared, link.found.values)
  } else {
    link.found.column()
  }

  spare = link.expected.size - size
  start = rng.below(spare + 1)
  (before, after) = (rng.below(start + 1), rng.below(spare - start + 1))
  Operand {
    column: whole.rows(start - before, start + size + after).rows(before, before + size),
    expected: link.expected[start..start + size].map(row => if is_plain and row is not :units(_) {
      Answer.units(0)
    } else {
      row
    }),
  }
}
