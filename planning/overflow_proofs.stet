// Why it's enough for `can_overflow` to look at the largest answer.

part of overflow

internal spec fn largest_fits(
  operation: Operation,
  left: DecimalType,
  right: DecimalType,
  target: DecimalType,
) -> Bool {
  common = pow10(left.scale) * pow10(right.scale)
  x = largest_of(left) * pow10(right.scale)
  y = largest_of(right) * pow10(left.scale)
  match operation {
    :add | :subtract => is_at_most(x + y, common, target)
    :multiply => is_at_most(largest_of(left) * largest_of(right), common, target)
    :divide => is_at_most(x, pow10(left.scale), target)
    :remainder => is_at_most(x, common, target) or is_at_most(y, common, target)
  }
}

internal proof fn all_fit_if_the_largest_does(
  operation: Operation,
  left: DecimalType,
  right: DecimalType,
  target: DecimalType,
) {
  require largest_fits(operation, left, right, target)
  claim always_fits(operation, left, right, target)

  prove every a in -largest_of(left)..=largest_of(left) {
    every b in -largest_of(right)..=largest_of(right) {
      if has_answer(operation, b) {
        is_within(exact_answer(operation, left, a, right, b), target)
      }
    }
  } by {
    one_fits(operation, left, a, right, b, target)
  }
}

proof fn one_fits(
  operation: Operation,
  left: DecimalType,
  a: Int,
  right: DecimalType,
  b: Int,
  target: DecimalType,
) {
  require largest_fits(operation, left, right, target)
  require size_of(a) <= largest_of(left), size_of(b) <= largest_of(right)
  claim if has_answer(operation, b) {
    is_within(exact_answer(operation, left, a, right, b), target)
  }

  answer = exact_answer(operation, left, a, right, b)
  common = pow10(left.scale) * pow10(right.scale)
  x = largest_of(left) * pow10(right.scale)
  y = largest_of(right) * pow10(left.scale)

  // Bringing the operands to a common scale keeps each within its largest value.
  product_is_bounded(a, largest_of(left), pow10(right.scale), pow10(right.scale))
  product_is_bounded(b, largest_of(right), pow10(left.scale), pow10(left.scale))
  match operation {
    :add | :subtract => smaller_fits(answer, x + y, common, target)
    :multiply => {
      // No product is larger than that of the largest operands.
      product_is_bounded(a, largest_of(left), b, largest_of(right))

      // As in the other cases, an answer fits because a larger one does.
      smaller_fits(answer, largest_of(left) * largest_of(right), common, target)
    }
    :divide => if b != 0 {
      multiple_is_no_smaller(b, pow10(left.scale))
      smaller_fits(answer, x, pow10(left.scale), target)
    }
    :remainder => if b != 0 {
      multiple_is_no_smaller(b, pow10(left.scale))
      remainder_is_bounded(a * pow10(right.scale), b * pow10(left.scale))
      smaller_fits(answer, if is_at_most(x, common, target) { x } else { y }, common, target)
    }
  }
}

internal spec fn largest_group_fits(
  aggregate: Aggregate,
  source: DecimalType,
  limit: Int,
  target: DecimalType,
) -> Bool {
  rows = if aggregate is :total { limit } else { 1 }
  is_at_most(largest_of(source) * rows, pow10(source.scale), target)
}

internal proof fn all_groups_fit_if_the_largest_does(
  aggregate: Aggregate,
  source: DecimalType,
  limit: Int,
  target: DecimalType,
) {
  require largest_group_fits(aggregate, source, limit, target)
  claim always_aggregates(aggregate, source, limit, target)

  prove every count in 0..=limit {
    every sum in -count * largest_of(source)..=count * largest_of(source) {
      is_within(exact_aggregate(aggregate, source, sum, count), target)
    }
  } by {
    one_group_fits(aggregate, source, limit, sum, count, target)
  }
}

proof fn one_group_fits(
  aggregate: Aggregate,
  source: DecimalType,
  limit: Int,
  sum: Int,
  count: Int,
  target: DecimalType,
) {
  require largest_group_fits(aggregate, source, limit, target), 0 <= count <= limit

  spec answer = exact_aggregate(aggregate, source, sum, count)
  claim if size_of(sum) <= count * largest_of(source) { is_within(answer, target) }

  (most, unit) = (largest_of(source), pow10(source.scale))
  if size_of(sum) <= count * most {
    // An answer fits because it's no larger than that of the largest values.
    match aggregate {
      :total => smaller_fits(answer, most * limit, unit, target)
      :average => {
        product_is_bounded(count, count, most * pow10(target.scale), largest_of(target) * unit)
        smaller_fits(answer, count * most, count * unit, target)
      }
    }
  }
}

proof fn smaller_fits(answer: Ratio, numerator: Int, denominator: Int, target: DecimalType) {
  require is_at_most(numerator, denominator, target)
  require size_of(answer.numerator) <= numerator, denominator <= size_of(answer.denominator)
  claim is_within(answer, target)
}

proof fn multiple_is_no_smaller(times: Int, n: Int) {
  require times != 0, n >= 0
  claim size_of(times * n) >= n
}

internal proof fn remainder_is_bounded(x: Int, y: Int) {
  require y != 0
  claim size_of(x % y) <= size_of(x) and size_of(x % y) <= size_of(y)
}
