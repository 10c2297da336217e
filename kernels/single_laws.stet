// What a run with a single value must never do, in terms of the lists that its user reads. Nothing
// calls these.

import ../arithmetic/ieee { floats_follow_ieee }
import ../planning/outcome { Outcome, calculated }
import ./chain_laws { is_gap }
import ./plan { Plan }
import ./results { Results }

// Whether the row shows the answer for these numbers in this order, and is a gap just if there's
// none.
spec fn shows_answer(found: Results, at: Int, plan: Plan, a: Int, b: Int) -> Bool {
  own = calculated(plan.operation, plan.left, a, plan.right, b, plan.result_type(), plan.rounding())
  found.values.get(at) == own.value() and is_gap(found, at) == (own is not :units(_))
}

pub fn calculate_with_picked_left(
  plan: Plan,
  totals: Results,
  position: Int,
  lines: Results,
) -> Results {
  // No line is dropped, no number rests on a line or a total that was a gap, and the operands
  // never change places.
  claim if succeeds and floats_follow_ieee() {
    result.values.size == lines.values.size and every at in 0..lines.values.size {
      if is_gap(totals, position) or is_gap(lines, at) {
        is_gap(result, at) and result.values[at] == 0
      } else {
        shows_answer(result, at, plan, totals.values[position], lines.values[at])
      }
    }
  }

  plan.run_single_left(totals.pick(position), lines.column())
}

pub fn calculate_with_picked_right(
  plan: Plan,
  lines: Results,
  totals: Results,
  position: Int,
) -> Results {
  claim if succeeds and floats_follow_ieee() {
    result.values.size == lines.values.size and every at in 0..lines.values.size {
      if is_gap(totals, position) or is_gap(lines, at) {
        is_gap(result, at) and result.values[at] == 0
      } else {
        shows_answer(result, at, plan, lines.values[at], totals.values[position])
      }
    }
  }

  plan.run_single_right(lines.column(), totals.pick(position))
}
