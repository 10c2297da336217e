// What a derived type and a width of four words mean for their user. This file only holds proofs.

import ../arithmetic/exact { product_is_bounded, rounding_keeps_bounds, size_of }
import ../types/decimal_type { DecimalType }
import ./overflow {
  all_groups_fit_if_the_largest_does, always_aggregates, largest_group_fits, always_fits,
  all_fit_if_the_largest_does, beyond_38_digits, has_38_digits_at_most, largest_fits, largest_of,
}
import ./recipe { Recipe }
import ./result_type { Aggregate, Operation, RowLimit, aggregate_type, digits_for, result_type }

// Nobody loses a row to overflow while the result has a fractional digit, or an unused one, that
// could have made room for it.
pub proof fn fraction_never_costs_an_overflow(
  operation: Operation,
  left: DecimalType,
  right: DecimalType,
) {
  spec target = result_type(operation, left, right)
  claim if target.scale > 0 or target.precision < 38 { always_fits(operation, left, right, target) }

  if target.scale > 0 or target.precision < 38 {
    match operation {
      :add | :subtract => sum_has_room(left, right, target)
      :multiply => product_has_room(left, right, target)
      :divide => quotient_has_room(left, right, target)
      :remainder => if left.whole_digits() <= right.whole_digits() {
        operand_has_room(left, right, target)
      } else {
        operand_has_room(right, left, target)
      }
    }

    all_fit_if_the_largest_does(operation, left, right, target)
  }
}

proof fn sum_has_room(left: DecimalType, right: DecimalType, target: DecimalType) {
  require target.whole_digits() == max(left.whole_digits(), right.whole_digits()) + 1
  claim largest_fits(:add, left, right, target)

  whole = target.whole_digits() - 1
  scaled_below(left, right.scale, target.scale, whole)
  scaled_below(right, left.scale, target.scale, whole)
  prove pow10(target.precision) == 10 * pow10(whole + target.scale)
}

proof fn scaled_below(operand: DecimalType, other_scale: Int, scale: Int, whole: Int) {
  require other_scale >= 0, scale >= 0, whole >= operand.whole_digits()
  claim largest_of(operand) * pow10(other_scale) * pow10(scale)
    <= pow10(whole + scale) * (pow10(operand.scale) * pow10(other_scale))

  pow10_grows(operand.precision, whole + operand.scale)
  pow10_of_sum(whole, operand.scale)
  pow10_of_sum(whole, scale)
}

proof fn product_has_room(left: DecimalType, right: DecimalType, target: DecimalType) {
  require target.whole_digits() == left.whole_digits() + right.whole_digits()
  require left.precision + target.scale >= left.scale + right.scale
  claim largest_fits(:multiply, left, right, target)

  pow10_of_sum(left.scale, right.scale)
  pow10_of_sum(left.precision, target.scale)
  pow10_of_sum(left.precision + target.scale, right.precision)
  pow10_of_sum(target.precision, left.scale + right.scale)
  pow10_grows(left.scale + right.scale, left.precision + target.scale)
}

proof fn quotient_has_room(left: DecimalType, right: DecimalType, target: DecimalType) {
  require target.whole_digits() == left.whole_digits() + right.scale
  require right.scale + target.scale >= left.scale
  claim largest_fits(:divide, left, right, target)

  pow10_of_sum(right.scale, target.scale)
  pow10_of_sum(left.precision, right.scale + target.scale)
  pow10_of_sum(target.precision, left.scale)
  pow10_grows(left.scale, right.scale + target.scale)
}

// A remainder is no larger than the operand that has fewer whole digits.
proof fn operand_has_room(operand: DecimalType, other: DecimalType, target: DecimalType) {
  require target.whole_digits() == operand.whole_digits(), target.scale >= operand.scale
  claim largest_fits(:remainder, operand, other, target)
    and largest_fits(:remainder, other, operand, target)

  pow10_of_sum(operand.precision, target.scale)
  pow10_of_sum(target.precision, operand.scale)
  pow10_grows(operand.scale, target.scale)
}

// The same goes for a total. An average's derived type never overflows.
pub proof fn fraction_never_costs_a_group(
  aggregate: Aggregate,
  source: DecimalType,
  limit: RowLimit,
) {
  spec target = aggregate_type(aggregate, source, limit)
  spec has_room = aggregate is :average or target.scale > 0 or target.precision < 38
  claim if has_room { always_aggregates(aggregate, source, limit, target) }

  if has_room {
    match aggregate {
      :total => total_has_room(source, limit, digits_for(limit), target)
      :average => {
        pow10_of_sum(source.precision, target.scale)
        pow10_of_sum(target.precision, source.scale)
        pow10_grows(source.scale, target.scale)
      }
    }

    all_groups_fit_if_the_largest_does(aggregate, source, limit, target)
  }
}

proof fn total_has_room(source: DecimalType, limit: Int, digits: Int, target: DecimalType) {
  require digits >= 0, 1 <= limit <= pow10(digits)
  require target.whole_digits() == source.whole_digits() + digits,
    digits + target.scale >= source.scale
  claim largest_group_fits(:total, source, limit, target)

  pow10_of_sum(digits, target.scale)
  pow10_of_sum(source.precision, digits + target.scale)
  pow10_of_sum(target.precision, source.scale)
  pow10_grows(source.scale, digits + target.scale)
}

// A padded product or a dividend can have up to 114 digits, which is more than four words hold. No
// result is lost for that, since such a row overflows its type anyway.
pub proof fn four_words_hold_every_result(recipe: Recipe, a: i128, b: i128) {
  require recipe.admits(a, b), recipe.outcome(a, b) is :units(_)
  claim recipe.stays_below(1 << 255, a, b)

  (x, y, steps) = (recipe.left_term(a), recipe.right_term(b), recipe.steps)
  limit = beyond_38_digits()
  pow10_grows(steps.dropped, 76)
  pow10_grows(steps.right_zeros, 38)
  product_is_bounded(b, limit, pow10(steps.right_zeros), limit)
  if steps.left_zeros <= 38 {
    pow10_grows(steps.left_zeros, 38)
    product_is_bounded(a, limit, pow10(steps.left_zeros), limit)
  } else {
    rounding_keeps_bounds(x, y, recipe.rounding, limit)
  }

  if recipe.operation is some(:divide) {
    // A quotient is no larger than its dividend.
    prove size_of(x / y) <= size_of(x)
  } else if steps.dropped == 0 {
    // With no digit to drop, the padded answer is the result, which fits its type.
    rounding_keeps_bounds(recipe.exact(a, b) * pow10(steps.padded), 1, recipe.rounding, limit)
  } else {
    product_is_bounded(a, limit, b, limit)
  }
}
