// The steps that take a magnitude of up to four words, and its sign, to a result. Rows and a
// tally's groups both need them.

import u128 { U128 }
import ../arithmetic/exact { keeps_order, rounded, rounding_keeps_bounds, size_of }
import ../arithmetic/rounding { Rule, rule_for, rule_rounds }
import ../arithmetic/wide { SignMask, U256, is_sign, is_zero, signed_by, with_sign }
import ../planning/overflow { beyond_38_digits }
import ../types/decimal_type { Digits, power_of_ten }

// Whether `found` is this number. It can only be none if no type holds the number.
internal spec fn is_result(found: Int?, n: Int) -> Bool {
  if found is some(units) { units == n } else { size_of(n) >= beyond_38_digits() }
}

// Returns none if the number needs more than two words.
internal inline fn narrowed(n: U256) -> U128? {
  claim if result is some(low) { low.value() == n.value() } else { n.value() >= 1 << 128 }

  if is_zero(n.high) { n.low } else { none }
}

// Returns none if the magnitude is too large for an i128.
internal inline fn signed(magnitude: U128, sign: SignMask) -> i128? {
  claim (result is none) == (magnitude.value() >= 1 << 127)
  claim if is_sign(sign) and result is some(units) { units == signed_by(sign, magnitude.value()) }

  units = magnitude.wrap_to_i128()
  if units >= 0 { with_sign(units, sign) } else { none }
}

internal fn factor(zeros: Digits) -> U128 {
  claim result.value() == pow10(zeros) and result.value() <= beyond_38_digits()

  u128.wrap(power_of_ten(zeros))
}

// `rounding` is the mode that the rule stands for.
internal inline fn rounded_quotient(
  dividend: U256,
  divisor: U128,
  sign: SignMask,
  rule: Rule,
  rounding: ProofOnly<Round>,
) -> i128? {
  spec top = signed_by(sign, dividend.value())
  spec is_served = is_sign(sign) and divisor.value() > 0 and rule == rule_for(rounding)
  claim never panics
  claim terminates
  claim if is_served { is_result(result, rounded(top, divisor.value(), rounding)) }

  proof if is_served {
    rounding_keeps_bounds(top, divisor.value(), rounding, 1 << 127)
  }

  if not dividend.high.less(divisor) { return none }
  (quotient, remainder) = dividend.divide(divisor)

  // Rounding up mustn't wrap a quotient that's already too large.
  proof keeps_order(quotient.value(), 1 << 127, divisor.value())
  if quotient.high >= 1 << 63 { return none }
  proof if is_served {
    rule_rounds(rounding, sign, dividend.value(), divisor, quotient, remainder)
  }

  signed(rule.rounded(quotient, remainder, divisor, sign), sign)
}
