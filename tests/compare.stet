// Draws awkward types and values, and compares a plan's results with the model's.

import decimals { Column, Conversion, DecimalType, Plan, Results }
import random { Rng }
import ./model { Answer }

// Half of the types are short, so that one and two words get their share of the plans.
pub fn draw_type(edit rng: Rng) -> DecimalType {
  precision = 1 + rng.below([10, 20, 38, 38][rng.below(4)])
  scale = [0, precision, rng.below(precision + 1), rng.below(precision + 1)][rng.below(4)]
  DecimalType { precision, scale }
}

// Most limits are at a power of ten, or next to one.
pub fn draw_limit(edit rng: Rng) -> Int {
  power = Int(ten_to(rng.below(19)))
  [power, power + 1, max(power - 1, 1), 1 + rng.below(power), Int.max_value()][rng.below(5)]
}

// Most values are where something changes: at a type's limit, a word's limit, a carry or a tie.
pub fn draw_value(edit rng: Rng, declared: DecimalType) -> i128 {
  limit = ten_to(declared.precision)
  power = ten_to(rng.below(declared.precision))
  var digits: i128 = 0
  for _ in 0..declared.precision { digits = digits * 10 + rng.below(10) }
  nudge = [0, 0, 1, -1][rng.below(4)]
  magnitude = match rng.below(8) {
    0 => limit - 1 - rng.below(2)
    1 => i128(rng.below(4))
    2 => power * [1, 2, 5][rng.below(3)] + nudge
    3 => (i128(1) << rng.below(127)) % limit + nudge
    4 => digits - digits % power + power / 2 + nudge
    5 => digits / power
    else => digits
  }

  magnitude % limit * [1, -1][rng.below(2)]
}

// The type's two limits, and then drawn values.
pub fn draw_values(edit rng: Rng, declared: DecimalType, count: Size) -> List<i128> {
  var values: List<i128> = [ten_to(declared.precision) - 1, 1 - ten_to(declared.precision)]
  for _ in 0..count { values.push(draw_value(edit rng, declared)) }
  values
}

// Runs of values that are shorter than their type allows, each run with its own length and its own
// share of longer ones. So shortcuts miss rows, and give up at any point.
pub fn draw_column(edit rng: Rng, declared: DecimalType, size: Size) -> List<i128> {
  var values = List<i128>()
  while values.size < size {
    usual = DecimalType { precision: 1 + rng.below(1 + rng.below(declared.precision)), scale: 0 }
    rarity = [3, 30, 300][rng.below(3)]
    for _ in 0..min(1 + rng.below(size), size - values.size) {
      values.push(draw_value(edit rng, if rng.below(rarity) == 0 { declared } else { usual }))
    }
  }

  values
}

// Runs a plan on every pair of the values, and describes the first row that the model disputes.
pub fn disagreement(plan: Plan, rounding: Round, lefts: [i128], rights: [i128]) -> Text? {
  a = lefts.flat_map(units => List.filled(rights.size, units))
  b = lefts.flat_map(_ => copy rights)
  row_disagreement(plan, rounding, a, b)
}

// The same, for the values that have the same position.
pub fn row_disagreement(plan: Plan, rounding: Round, a: [i128], b: [i128]) -> Text? {
  found = answers_of(plan.run(Column(plan.left, a), Column(plan.right, b)))
  target = plan.result_type()
  for at in 0..a.size {
    expected = model.answer(plan.operation, plan.left, a[at], plan.right, b[at], target, rounding)
    if found[at] != expected or (expected is :overflowed and not plan.checks_overflow()) {
      return "{plan.operation} {a[at]} of {plan.left} and {b[at]} of {plan.right}, into {target} "
        + "by {rounding} in {plan.width()}: found {found[at]}, expected {expected}"
    }
  }

  none
}

pub fn conversion_disagreement(conversion: Conversion, rounding: Round, values: [i128]) -> Text? {
  found = answers_of(conversion.run(Column(conversion.source, values)))
  target = conversion.result_type()
  for at, units in values {
    expected = model.converted(conversion.source, units, target, rounding)
    if found[at] != expected or (expected is :overflowed and not conversion.checks_overflow()) {
      return "convert {units} of {conversion.source} into {target} by {rounding} in "
        + "{conversion.width()}: found {found[at]}, expected {expected}"
    }
  }

  none
}

pub fn answers_of(found: Results) -> List<Answer> {
  var answers = found.values.map(units => Answer.units(units))
  for (positions, answer) in [
    (found.overflowed, Answer.overflowed),
    (found.divided_by_zero, Answer.divided_by_zero),
  ] {
    if not positions.is_sorted() { panic("the positions are out of order") }
    for at in positions {
      if answers[at] != :units(0) { panic("row {at} is listed twice, or doesn't hold 0") }
      answers[at] = answer
    }
  }

  answers
}

fn ten_to(exponent: Int) -> i128 {
  var power: i128 = 1
  for _ in 0..exponent { power *= 10 }
  power
}
