// What a chain of plans must never do, in terms of the lists that its user reads. Each function is
// one link, on any results, so its claims hold along a chain of any length. Nothing calls them.
// That no row is listed twice is a claim of `Results` itself.

import ../arithmetic/ieee { floats_follow_ieee }
import ../planning/outcome { calculated, converted }
import ./conversion { Conversion }
import ./plan { Plan }
import ./results { Results }

internal spec fn is_gap(results: Results, at: Int) -> Bool {
  results.overflowed.has(at) or results.divided_by_zero.has(at)
}

pub fn calculate_next(plan: Plan, left: Results, right: Results) -> Results {
  // No number rests on a gap.
  claim if succeeds and floats_follow_ieee() {
    every at in 0..result.values.size {
      if is_gap(left, at) or is_gap(right, at) { is_gap(result, at) and result.values[at] == 0 }
    }
  }

  // No other row is a gap, unless this plan has no answer for it.
  claim if succeeds and floats_follow_ieee() {
    every at in 0..result.values.size {
      if not is_gap(left, at) and not is_gap(right, at) {
        (a, b, target) = (left.values[at], right.values[at], plan.result_type())
        own = calculated(plan.operation, plan.left, a, plan.right, b, target, plan.rounding())
        is_gap(result, at) == (own is not :units(_))
      }
    }
  }

  plan.run(left.column(), right.column())
}

pub fn convert_next(conversion: Conversion, source: Results) -> Results {
  claim if succeeds and floats_follow_ieee() {
    every at in 0..result.values.size {
      if is_gap(source, at) {
        is_gap(result, at) and result.values[at] == 0
      } else {
        (target, rounding) = (conversion.result_type(), conversion.rounding())
        own = converted(conversion.source, source.values[at], target, rounding)
        is_gap(result, at) == (own is not :units(_))
      }
    }
  }

  conversion.run(source.column())
}
