// What a derived type and a chosen width mean for their user. This file only holds proofs.

import ../types/decimal_type { DecimalType }
import ./overflow {
  always_fits, all_fit_if_the_largest_does, largest_fits, largest_of, product_is_bounded,
  remainder_is_bounded, size_of,
}
import ./recipe { Steps, peak }
import ./result_type { Operation, result_type }

// Nobody loses a row to overflow while the result has a fractional digit, or an unused one, that
// could have made room for it.
pub proof fn fraction_never_costs_an_overflow(
  operation: Operation,
  left: DecimalType,
  right: DecimalType,
) {
  spec target = result_type(operation, left, right)
  claim if target.scale > 0 or target.precision < 38 { always_fits(operation, left, right, target) }

  if target.scale > 0 or target.precision < 38 {
    match operation {
      :add | :subtract => sum_has_room(left, right, target)
      :multiply => product_has_room(left, right, target)
      :divide => quotient_has_room(left, right, target)
      :remainder => if left.whole_digits() <= right.whole_digits() {
        operand_has_room(left, right, target)
      } else {
        operand_has_room(right, left, target)
      }
    }

    all_fit_if_the_largest_does(operation, left, right, target)
  }
}

proof fn sum_has_room(left: DecimalType, right: DecimalType, target: DecimalType) {
  require target.whole_digits() == max(left.whole_digits(), right.whole_digits()) + 1
  claim largest_fits(:add, left, right, target)

  whole = target.whole_digits() - 1
  scaled_below(left, right.scale, target.scale, whole)
  scaled_below(right, left.scale, target.scale, whole)
  prove pow10(target.precision) == 10 * pow10(whole + target.scale)
}

proof fn scaled_below(operand: DecimalType, other_scale: Int, scale: Int, whole: Int) {
  require other_scale >= 0, scale >= 0, whole >= operand.whole_digits()
  claim largest_of(operand) * pow10(other_scale) * pow10(scale)
    <= pow10(whole + scale) * (pow10(operand.scale) * pow10(other_scale))

  pow10_grows(operand.precision, whole + operand.scale)
  pow10_of_sum(whole, operand.scale)
  pow10_of_sum(whole, scale)
}

proof fn product_has_room(left: DecimalType, right: DecimalType, target: DecimalType) {
  require target.whole_digits() == left.whole_digits() + right.whole_digits()
  require left.precision + target.scale >= left.scale + right.scale
  claim largest_fits(:multiply, left, right, target)

  pow10_of_sum(left.scale, right.scale)
  pow10_of_sum(left.precision, target.scale)
  pow10_of_sum(left.precision + target.scale, right.precision)
  pow10_of_sum(target.precision, left.scale + right.scale)
  pow10_grows(left.scale + right.scale, left.precision + target.scale)
}

proof fn quotient_has_room(left: DecimalType, right: DecimalType, target: DecimalType) {
  require target.whole_digits() == left.whole_digits() + right.scale
  require right.scale + target.scale >= left.scale
  claim largest_fits(:divide, left, right, target)

  pow10_of_sum(right.scale, target.scale)
  pow10_of_sum(left.precision, right.scale + target.scale)
  pow10_of_sum(target.precision, left.scale)
  pow10_grows(left.scale, right.scale + target.scale)
}

// A remainder is no larger than the operand that has fewer whole digits.
proof fn operand_has_room(operand: DecimalType, other: DecimalType, target: DecimalType) {
  require target.whole_digits() == operand.whole_digits(), target.scale >= operand.scale
  claim largest_fits(:remainder, operand, other, target)
    and largest_fits(:remainder, other, operand, target)

  pow10_of_sum(operand.precision, target.scale)
  pow10_of_sum(target.precision, operand.scale)
  pow10_grows(operand.scale, target.scale)
}

// No values of the declared types lead to a number that's larger than the one that set the width.
pub proof fn peak_bounds_every_step(
  operation: Operation,
  left: DecimalType,
  a: i128,
  right: DecimalType,
  b: i128,
  steps: Steps,
) {
  require left.holds(a), right.holds(b)

  spec limit = peak(operation, left, right, steps)
  spec x = a * pow10(steps.left_zeros)
  spec y = b * pow10(steps.right_zeros)
  claim size_of(x) <= limit and size_of(y) <= limit and pow10(steps.dropped) <= limit
  claim size_of(combined(operation, x, y) * pow10(steps.padded)) <= limit

  largest_x = largest_of(left) * pow10(steps.left_zeros)
  largest_y = largest_of(right) * pow10(steps.right_zeros)
  factor = pow10(steps.padded)
  product_is_bounded(x, largest_x, y, largest_y)
  if y != 0 { remainder_is_bounded(x, y) }
  bound = match operation {
    :add | :subtract => largest_x + largest_y
    :multiply => largest_x * largest_y
    :divide => largest_x
    :remainder => min(largest_x, largest_y)
  }

  product_is_bounded(combined(operation, x, y), bound, factor, factor)
}

spec fn combined(operation: Operation, x: Int, y: Int) -> Int {
  match operation {
    :add => x + y
    :subtract => x - y
    :multiply => x * y
    :divide => if y == 0 { 0 } else { x / y }
    :remainder => if y == 0 { 0 } else { x % y }
  }
}
