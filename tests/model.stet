// The plain version, written from SPEC.md: take the exact answer as a fraction of big integers,
// round it once, and count its digits. It uses none of the package's arithmetic.

import big { Integer }
import decimals { Aggregate, DecimalType, Operation }

pub type Answer = units(i128) | overflowed | divided_by_zero

data Fraction { top: Integer, bottom: Integer }

pub fn answer(
  operation: Operation,
  left: DecimalType,
  a: i128,
  right: DecimalType,
  b: i128,
  target: DecimalType,
  rounding: Round,
) -> Answer {
  (x, y) = (fraction(left, a), fraction(right, b))
  (x_top, y_top, bottom) = (x.top.mul(y.bottom), y.top.mul(x.bottom), x.bottom.mul(y.bottom))
  exact = match operation {
    :add => Fraction { top: x_top.add(y_top), bottom }
    :subtract => Fraction { top: x_top.sub(y_top), bottom }
    :multiply => Fraction { top: x.top.mul(y.top), bottom }
    :divide => Fraction { top: x_top, bottom: y_top }
    :remainder => {
      division = x_top.div_rem_truncated(y_top) else return :divided_by_zero
      Fraction { top: division.remainder, bottom }
    }
  }

  rounded(exact, target, rounding)
}

pub fn converted(source: DecimalType, a: i128, target: DecimalType, rounding: Round) -> Answer {
  rounded(fraction(source, a), target, rounding)
}

// A row of a chain. If an operand has no result then nor has the row, and the left one says why.
pub fn chained(left: Answer, right: Answer, work_out: fn(i128, i128) -> Answer) -> Answer {
  :units(a) = left else return left
  :units(b) = right else return right
  work_out(a, b)
}

// One group's total or average, from all of its rows.
pub fn aggregated(
  aggregate: Aggregate,
  source: DecimalType,
  rows: [Answer],
  target: DecimalType,
  rounding: Round,
) -> Answer {
  if rows.has(:overflowed) { return :overflowed }
  var sum = Integer.from_int(0)
  for row in rows {
    :units(units) = row else return :divided_by_zero
    sum = sum.add(Integer.from_i128(units))
  }

  count = if aggregate == :average { rows.size } else { 1 }
  rounded(Fraction { top: sum, bottom: ten_to(source.scale).mul_int(count) }, target, rounding)
}

// Starts from the table in README.md, and gives up one digit at a time until 38 are left.
pub fn derived(operation: Operation, left: DecimalType, right: DecimalType) -> DecimalType {
  (s1, s2) = (left.scale, right.scale)
  (w1, w2) = (left.precision - s1, right.precision - s2)
  asked: (Int, Int) = match operation {
    :add | :subtract => (max(w1, w2) + 1, max(s1, s2))
    :multiply => (w1 + w2, s1 + s2)
    :divide => (w1 + s2, max(6, s1 + right.precision + 1))
    :remainder => (min(w1, w2), max(s1, s2))
  }

  shortened(asked)
}

// A total asks for as many more whole digits as it takes to count up to the limit from 0.
pub fn derived_for(aggregate: Aggregate, source: DecimalType, limit: Int) -> DecimalType {
  (w, s) = (source.precision - source.scale, source.scale)
  d = if limit == 1 { 0 } else { "{limit - 1}".size }
  shortened(if aggregate == :total { (w + d, s) } else { (w, s + 6) })
}

fn shortened(asked: (Int, Int)) -> DecimalType {
  var whole = asked.0, fractional = asked.1
  while whole + fractional > 38 {
    if fractional > 0 { fractional -= 1 } else { whole -= 1 }
  }

  DecimalType { precision: whole + fractional, scale: fractional }
}

fn rounded(exact: Fraction, target: DecimalType, rounding: Round) -> Answer {
  units = exact.top.mul(ten_to(target.scale)).div_rounded(exact.bottom, rounding)
    else return :divided_by_zero
  if units.abs().compare(ten_to(target.precision)) >= 0 { return :overflowed }
  :units(units.to_i128() else panic("38 digits fit in an i128"))
}

fn fraction(declared: DecimalType, units: i128) -> Fraction {
  Fraction { top: Integer.from_i128(units), bottom: ten_to(declared.scale) }
}

fn ten_to(exponent: Size) -> Integer { Integer.from_int(10).pow(exponent) }
