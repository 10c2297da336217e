// Takes a group's sum to the target's scale and divides it by a count, rounding only once. A sum
// can need three words, and so can a count that has zeros added.

import u128 { U128 }
import ../arithmetic/exact {
  keeps_order, rounded, rounded_follows_the_mode, rounding_keeps_bounds, rounds_to, size_of,
}
import ../arithmetic/rounding { rule_for }
import ../arithmetic/wide { U256, is_zero, multiply, signed_by, word }
import ../planning/overflow { beyond_38_digits }
import ../planning/recipe { Steps }
import ../types/decimal_type { max_precision }
import ./magnitudes { factor, is_result, narrowed, rounded_quotient }

// The sum is in two's complement. It's of `count` values, unless the count is 1. This returns none
// only if no type holds the answer.
internal fn long_quotient(sum: U256, count: Int, steps: Steps, rounding: Round) -> i128? {
  require count >= 1
  spec top = sum.signed_value() * pow10(steps.padded)
  spec bottom = count * pow10(steps.dropped)
  spec is_served = (steps.padded == 0 or steps.dropped == 0)
    and steps.dropped <= max_precision
    and (count == 1 or size_of(sum.signed_value()) <= count * beyond_38_digits())
  claim if is_served { is_result(result, rounded(top, bottom, rounding)) }

  (sign, rows, power) = (sum.sign(), word(u64(count)), factor(steps.dropped))
  magnitude = sum.with_sign(sign)
  proof {
    prove magnitude.value() == size_of(sum.signed_value())
    prove top == signed_by(sign, magnitude.value() * pow10(steps.padded))
    rounding_keeps_bounds(top, bottom, rounding, 1 << 127)
  }

  var dividend = try product(magnitude, factor(steps.padded))
  divisor = if narrowed(multiply(rows, power)) is some(whole) {
    whole
  } else {
    // The divisor is too long, so the count goes first. The power of ten is even, so all that
    // matters of that remainder is whether there is one, and half a unit can stand in for it.
    (mean, rest) = dividend.divide(rows)
    proof if is_served {
      prove steps.dropped > 0 and count > 1 and dividend.value() == magnitude.value()
      keeps_order(beyond_38_digits(), mean.value(), count)
      half_stands_in(sign, mean.value(), rest.value(), count, power.value(), rounding)
    }

    dividend = U256 { low: mean.wrapping_add(mean).wrapping_add(word(u64(not is_zero(rest)))) }
    power.wrapping_add(power)
  }

  // This is inlined, and reading a tally is a tenth more work if each case has its own call.
  rounded_quotient(dividend, divisor, sign, rule_for(rounding), proof_only(rounding))
}

// Returns none if the product doesn't fit in four words.
inline fn product(n: U256, by: U128) -> U256? {
  spec exact = n.value() * by.value()
  claim if result is some(found) { found.value() == exact } else { exact >= 1 << 256 }

  lower = multiply(n.low, by)
  upper = try narrowed(multiply(n.high, by))
  U256 { ..lower, high: try lower.high.checked_add(upper) }
}

// Every boundary of a rounding is a whole number, so the half and the rest are on one side of it.
proof fn half_stands_in(sign: Int, mean: Int, rest: Int, count: Int, power: Int, rounding: Round) {
  require mean >= 0, 0 <= rest < count, power > 0, power % 2 == 0

  spec marked = signed_by(sign, 2 * mean + if rest > 0 { 1 } else { 0 })
  spec whole = signed_by(sign, mean * count + rest)
  claim rounded(whole, count * power, rounding) == rounded(marked, 2 * power, rounding)

  quotient = rounded(marked, 2 * power, rounding)
  rounded_follows_the_mode(marked, 2 * power, rounding)
  error = quotient * power - signed_by(sign, mean)
  prove quotient * (count * power) - whole == error * count - signed_by(sign, rest)
  prove (whole < 0) == (marked < 0)

  // These are all of the boundaries that any mode has.
  same_side(error, 0, signed_by(sign, rest), count)
  same_side(error, power, signed_by(sign, rest), count)
  same_side(error, -power, signed_by(sign, rest), count)
  same_side(error, power / 2, signed_by(sign, rest), count)
  same_side(error, -power / 2, signed_by(sign, rest), count)
  rounds_to(quotient, whole, count * power, rounding)
}

proof fn same_side(error: Int, boundary: Int, rest: Int, count: Int) {
  require size_of(rest) < count

  spec half = if rest > 0 { 1 } else if rest < 0 { -1 } else { 0 }
  claim (2 * error - half < 2 * boundary) == (error * count - rest < boundary * count)
  claim (2 * error - half > 2 * boundary) == (error * count - rest > boundary * count)
}
