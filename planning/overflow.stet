// Decides from the declared types alone whether a result could overflow. This runs once for each
// plan, so it uses big integers and asks the question exactly.

part overflow_proofs

import big { Integer }
import ../arithmetic/exact { product_is_bounded, size_of }
import ../types/decimal_type { DecimalType, Digits, power_of_ten }
import ./result_type { Aggregate, Operation, RowLimit }

pub inline spec fn beyond_38_digits() -> Int {
  10_000_000_000_000_000 * 10_000_000_000_000_000 * 1_000_000
}

// An exact answer, as a claim sees it.
pub spec data Ratio { numerator: Int, denominator: Int }

// The answer of school arithmetic, for `a` units of the left type and `b` of the right.
pub spec fn exact_answer(
  operation: Operation,
  left: DecimalType,
  a: Int,
  right: DecimalType,
  b: Int,
) -> Ratio {
  common = pow10(left.scale) * pow10(right.scale)
  x = a * pow10(right.scale)
  y = b * pow10(left.scale)
  match operation {
    :add => Ratio { numerator: x + y, denominator: common }
    :subtract => Ratio { numerator: x - y, denominator: common }
    :multiply => Ratio { numerator: a * b, denominator: common }
    :divide => Ratio { numerator: x, denominator: y }
    :remainder => Ratio { numerator: if y == 0 { 0 } else { x % y }, denominator: common }
  }
}

pub spec fn has_answer(operation: Operation, b: Int) -> Bool {
  b != 0 or operation is :add | :subtract | :multiply
}

// Whether an exact answer lies between a type's smallest and largest values. Rounding moves it no
// further than the nearest value on either side, so it then fits however it's rounded.
pub spec fn is_within(answer: Ratio, declared: DecimalType) -> Bool {
  is_at_most(size_of(answer.numerator), size_of(answer.denominator), declared)
}

spec fn is_at_most(numerator: Int, denominator: Int, declared: DecimalType) -> Bool {
  numerator * pow10(declared.scale) <= largest_of(declared) * denominator
}

pub spec fn largest_of(declared: DecimalType) -> Int { pow10(declared.precision) - 1 }

pub proof fn has_38_digits_at_most(declared: DecimalType) {
  claim largest_of(declared) < beyond_38_digits()
}

// Whether every answer fits the target, for all the values that the operands' types allow.
pub spec fn always_fits(
  operation: Operation,
  left: DecimalType,
  right: DecimalType,
  target: DecimalType,
) -> Bool {
  every a in -largest_of(left)..=largest_of(left) {
    every b in -largest_of(right)..=largest_of(right) {
      if has_answer(operation, b) {
        is_within(exact_answer(operation, left, a, right, b), target)
      }
    }
  }
}

// Returns false only if no answer can be beyond the target's range.
pub fn can_overflow(
  operation: Operation,
  left: DecimalType,
  right: DecimalType,
  target: DecimalType,
) -> Bool {
  claim if not result { always_fits(operation, left, right, target) }

  common = big_power(left.scale).mul(big_power(right.scale))
  x = big_largest(left).mul(big_power(right.scale))
  y = big_largest(right).mul(big_power(left.scale))

  // The largest answer comes from the largest operands, or from the smallest divisor. A remainder
  // is no larger than either operand.
  is_too_large = match operation {
    :add | :subtract => exceeds(x.add(y), common, target)
    :multiply => exceeds(big_largest(left).mul(big_largest(right)), common, target)
    :divide => exceeds(x, big_power(left.scale), target)
    :remainder => exceeds(x, common, target) and exceeds(y, common, target)
  }

  proof if not is_too_large { all_fit_if_the_largest_does(operation, left, right, target) }
  is_too_large
}

pub spec fn always_converts(source: DecimalType, target: DecimalType) -> Bool {
  every a in -largest_of(source)..=largest_of(source) {
    is_within(Ratio { numerator: a, denominator: pow10(source.scale) }, target)
  }
}

// Returns false only if no value of the source is beyond the target's range.
pub fn conversion_can_overflow(source: DecimalType, target: DecimalType) -> Bool {
  claim if not result { always_converts(source, target) }

  exceeds(big_largest(source), big_power(source.scale), target)
}

// The answer of school arithmetic, for `count` values that add up to `sum` units. An average of
// none has a denominator of 0.
pub spec fn exact_aggregate(
  aggregate: Aggregate,
  source: DecimalType,
  sum: Int,
  count: Int,
) -> Ratio {
  match aggregate {
    :total => Ratio { numerator: sum, denominator: pow10(source.scale) }
    :average => Ratio { numerator: sum, denominator: count * pow10(source.scale) }
  }
}

// Whether every answer fits the target, for up to `limit` values of the source's type.
pub spec fn always_aggregates(
  aggregate: Aggregate,
  source: DecimalType,
  limit: Int,
  target: DecimalType,
) -> Bool {
  every count in 0..=limit {
    every sum in -count * largest_of(source)..=count * largest_of(source) {
      is_within(exact_aggregate(aggregate, source, sum, count), target)
    }
  }
}

// Returns false only if no group's answer can be beyond the target's range.
pub fn aggregate_can_overflow(
  aggregate: Aggregate,
  source: DecimalType,
  limit: RowLimit,
  target: DecimalType,
) -> Bool {
  claim if not result { always_aggregates(aggregate, source, limit, target) }

  // The largest average is the largest value.
  rows = if aggregate == :total { limit } else { 1 }
  is_too_large =
    exceeds(big_largest(source).mul(Integer.from_i128(rows)), big_power(source.scale), target)
  proof if not is_too_large {
    all_groups_fit_if_the_largest_does(aggregate, source, limit, target)
  }

  is_too_large
}

// Whether a fraction is larger than the largest value of a type.
fn exceeds(numerator: Integer, denominator: Integer, target: DecimalType) -> Bool {
  claim result == not is_at_most(numerator.value(), denominator.value(), target)

  numerator.mul(big_power(target.scale)).compare(big_largest(target).mul(denominator)) > 0
}

internal fn big_largest(declared: DecimalType) -> Integer {
  claim result.value() == largest_of(declared)

  Integer.from_i128(declared.largest())
}

internal fn big_power(exponent: Digits) -> Integer {
  claim result.value() == pow10(exponent)

  Integer.from_i128(power_of_ten(exponent))
}
