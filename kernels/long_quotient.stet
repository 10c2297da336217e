// Takes a group's sum to the target's scale and divides it by a count, rounding only once. A sum
// can need three words, and so can a count that has zeros added.

import u128 { U128 }
import ../arithmetic/rounding { Rule, rule_for }
import ../arithmetic/wide { SignMask, U256, is_zero, multiply, word }
import ../planning/recipe { Steps }
import ./four_words { factor, narrowed, signed }

// The sum is in two's complement. It's of `count` values, unless the count is 1. This returns none
// only if no type holds the answer.
internal fn long_quotient(sum: U256, count: Int, steps: Steps, rounding: Round) -> i128? {
  require count >= 1

  (sign, rule) = (sum.sign(), rule_for(rounding))
  (rows, power) = (word(u64(count)), factor(steps.dropped))
  dividend = try product(sum.with_sign(sign), factor(steps.padded))
  if narrowed(multiply(rows, power)) is some(divisor) {
    return rounded_quotient(dividend, divisor, sign, rule)
  }

  // The divisor is too long, so the count goes first. The power of ten is even, so all that matters
  // of that remainder is whether there is one, and half a unit can stand in for it.
  (mean, rest) = dividend.divide(rows)
  halves = mean.wrapping_add(mean).wrapping_add(word(u64(not is_zero(rest))))
  rounded_quotient(U256 { low: halves }, power.wrapping_add(power), sign, rule)
}

// Returns none if the product doesn't fit in four words.
inline fn product(n: U256, by: U128) -> U256? {
  lower = multiply(n.low, by)
  upper = try narrowed(multiply(n.high, by))
  U256 { ..lower, high: try lower.high.checked_add(upper) }
}

fn rounded_quotient(dividend: U256, divisor: U128, sign: SignMask, rule: Rule) -> i128? {
  if not dividend.high.less(divisor) { return none }
  (quotient, remainder) = dividend.divide(divisor)

  // Rounding up mustn't wrap a quotient that's already too large.
  if quotient.high >= 1 << 63 { return none }
  signed(rule.rounded(quotient, remainder, divisor, sign), sign)
}
