// Draws a plan, a batch of earlier results and a single value, which is made or picked. The model
// follows each row by itself, so it knows nothing of copies, stretches or cores.

import decimals { Operation, Plan, Single }
import random { Rng }
import ./compare { draw_type, draw_value }
import ./drawn_chain { Link, draw_operand, draw_start }
import ./model { Answer }

// Describes the first row that the model disputes.
pub fn single_disagreement(edit rng: Rng, size: Size) -> Text? {
  source = draw_start(edit rng, size + rng.below(10))
  batch = draw_operand(edit rng, source, size)

  // Half of the runs are into the memory of the results that the value may have come from.
  earlier = draw_start(edit rng, 1 + rng.below(2 * size + 1))
  (single, value) = draw_single(edit rng, earlier)
  var found = copy earlier.found
  (is_left, reuses) = (rng.below(2) == 0, rng.below(2) == 0)
  (left, right) = if is_left {
    (single.declared, batch.column.declared)
  } else {
    (batch.column.declared, single.declared)
  }

  operation = Operation.all[rng.below(Operation.all.size)]
  rounding = Round.all[rng.below(Round.all.size)]
  into = if rng.below(2) == 0 { some(draw_type(edit rng)) } else { none }
  plan = Plan(operation, left, right, rounding, into)
  match (is_left, reuses) {
    (true, true) => plan.run_single_left_into(single, batch.column, edit found)
    (true, false) => found = plan.run_single_left(single, batch.column)
    (false, true) => plan.run_single_right_into(batch.column, single, edit found)
    (false, false) => found = plan.run_single_right(batch.column, single)
  }

  target = plan.result_type()
  if found.declared != target { return "found a {found.declared}, expected a {target}" }
  expected = batch.expected.map(row => {
    (a, b) = if is_left { (value, row) } else { (row, value) }
    model.chained(a, b, (x, y) => model.answer(operation, left, x, right, y, target, rounding))
  })

  side = if is_left { "left" } else { "right" }
  name = "{operation} {left} and {right} into {target} by {rounding}, with {value} on the {side}"
  Link { name, found, expected }.disagreement()
}

// A single value, and what the model says that it is.
fn draw_single(edit rng: Rng, earlier: Link) -> (Single, Answer) {
  if rng.below(2) == 0 {
    units = draw_value(edit rng, earlier.found.declared)
    return (Single(earlier.found.declared, units), :units(units))
  }

  position = rng.below(earlier.expected.size)
  (earlier.found.pick(position), earlier.expected[position])
}
