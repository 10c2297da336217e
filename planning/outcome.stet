// What a row should get, in the words of SPEC.md: the exact answer, rounded once to the declared
// scale, unless that doesn't fit. The claims on a run are stated in these terms.

import ../arithmetic/exact { rounded, size_of }
import ../types/decimal_type { DecimalType }
import ./overflow { Ratio, exact_aggregate, exact_answer, has_answer, largest_of }
import ./result_type { Aggregate, Operation }

// The last two are the reasons for a gap, which is a row that has no result.
pub spec type Outcome = units(Int) | overflowed | divided_by_zero

pub spec fn calculated(
  operation: Operation,
  left: DecimalType,
  a: Int,
  right: DecimalType,
  b: Int,
  target: DecimalType,
  rounding: Round,
) -> Outcome {
  if not has_answer(operation, b) { return :divided_by_zero }
  fitted(in_units(exact_answer(operation, left, a, right, b), target, rounding), target)
}

pub spec fn converted(
  source: DecimalType,
  a: Int,
  target: DecimalType,
  rounding: Round,
) -> Outcome {
  answer = Ratio { numerator: a, denominator: pow10(source.scale) }
  fitted(in_units(answer, target, rounding), target)
}

// In a chain of plans, a gap in either operand stays one, for the same reason. The left operand's
// comes first.
pub spec fn chained(left: Outcome, right: Outcome, own: Outcome) -> Outcome {
  if left is not :units(_) { left } else if right is not :units(_) { right } else { own }
}

// A row that a tally has accepted.
pub spec data FedRow { group: Int, outcome: Outcome }

pub spec fn count_in(rows: [FedRow], group: Int) -> Int { rows.count(row => row.group == group) }

pub spec fn sum_in(rows: [FedRow], group: Int) -> Int {
  rows.sum(row => if row.group == group { row.outcome.value() } else { 0 })
}

// What one group of these rows should get. It's a gap if one of its rows was, and an overflow comes
// first.
pub spec fn aggregated(
  aggregate: Aggregate,
  source: DecimalType,
  rows: [FedRow],
  group: Int,
  target: DecimalType,
  rounding: Round,
) -> Outcome {
  if rows.has(FedRow { group, outcome: :overflowed }) { return :overflowed }
  if rows.has(FedRow { group, outcome: :divided_by_zero }) { return :divided_by_zero }
  answer = exact_aggregate(aggregate, source, sum_in(rows, group), count_in(rows, group))
  if answer.denominator == 0 { return :divided_by_zero }
  fitted(in_units(answer, target, rounding), target)
}

pub spec fn in_units(answer: Ratio, target: DecimalType, rounding: Round) -> Int {
  rounded(answer.numerator * pow10(target.scale), answer.denominator, rounding)
}

pub spec fn fitted(units: Int, target: DecimalType) -> Outcome {
  if size_of(units) <= largest_of(target) { :units(units) } else { :overflowed }
}

// A gap holds 0.
pub spec fn Outcome.value(self) -> Int {
  if self is :units(units) { units } else { 0 }
}
