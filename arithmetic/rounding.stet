// Decides whether a quotient's magnitude is rounded up. Signs and remainders are as good as random,
// so all seven modes are turned into one comparison, which needs no branch.

import u128 { U128 }
import ./exact { is_rounded, rounded, rounds_to }
import ./wide { SignMask, is_division, is_sign, is_zero, signed_by, word }

const all_ones = u64.max_value()

// A rounding mode as masks, which `cutoff` combines with a divisor.
pub type Rule {
  to_nearest: u64 = 0,
  ties_away: u64 = 0,
  ties_to_even: u64 = 0,
  keeps_positive: u64 = 0,
  flips_for_negative: u64 = 0,
}

pub table rule_for(rounding: Round) -> Rule {
  :up        => Rule {}
  :down      => Rule { keeps_positive: all_ones }
  :ceiling   => Rule { flips_for_negative: all_ones }
  :floor     => Rule { keeps_positive: all_ones, flips_for_negative: all_ones }
  :half_up   => Rule { to_nearest: all_ones, ties_away: 1 }
  :half_down => Rule { to_nearest: all_ones }
  :half_even => Rule { to_nearest: all_ones, ties_to_even: 1 }
}

// For one divisor, `limit` is the largest remainder at which a positive quotient stays as it is.
pub type Cutoff { limit: u64, flips_for_negative: u64, ties_to_even: u64 }

pub inline fn Rule.cutoff(self, divisor: u64) -> Cutoff {
  Cutoff {
    limit: (((divisor -% @ties_away) >> 1) & @to_nearest) | @keeps_positive,
    flips_for_negative: @flips_for_negative,
    ties_to_even: @ties_to_even & ~divisor,  // An odd divisor can't leave a tie.
  }
}

// Returns what to add to the quotient's magnitude, which is 0 or 1. It needs only the quotient's
// low word.
pub inline fn Cutoff.carry(self, quotient: u64, remainder: u64, sign: SignMask) -> u64 {
  limit = @limit ^ (@flips_for_negative & u64.wrap(sign))
  u64(remainder +% (quotient & @ties_to_even) > limit)
}

// Stands in for a remainder of two words, as a remainder of division by 4 that rounds the same way.
pub inline fn quarters(remainder: U128, divisor: U128) -> u64 {
  claim if remainder.value() < divisor.value() {
    result == quarters_of(remainder.value(), divisor.value())
  }

  rest = divisor.wrapping_sub(remainder)
  u64(not is_zero(remainder)) + u64(not remainder.less(rest)) + u64(rest.less(remainder))
}

pub spec fn quarters_of(remainder: Int, divisor: Int) -> Int {
  if remainder == 0 { return 0 }
  if 2 * remainder < divisor { 1 } else if 2 * remainder == divisor { 2 } else { 3 }
}

// Rounds the magnitude of a quotient whose divisor changes from row to row.
pub inline fn Rule.rounded(
  self,
  quotient: U128,
  remainder: U128,
  divisor: U128,
  sign: SignMask,
) -> U128 {
  carry = if divisor.high == 0 {
    @cutoff(divisor.low).carry(quotient.low, remainder.low, sign)
  } else {
    @cutoff(4).carry(quotient.low, quarters(remainder, divisor), sign)
  }

  quotient.wrapping_add(word(carry))
}

// When each mode raises a magnitude. `raising_rounds` ties this to what the modes mean.
pub spec fn goes_up(
  rounding: Round,
  is_negative: Bool,
  quotient: Int,
  remainder: Int,
  divisor: Int,
) -> Bool {
  match rounding {
    :up => remainder > 0
    :down => false
    :ceiling => remainder > 0 and not is_negative
    :floor => remainder > 0 and is_negative
    :half_up => 2 * remainder >= divisor
    :half_down => 2 * remainder > divisor
    :half_even => 2 * remainder > divisor or (2 * remainder == divisor and quotient % 2 == 1)
  }
}

pub proof fn masks_follow_the_mode(
  rounding: Round,
  sign: SignMask,
  quotient: u64,
  remainder: u64,
  divisor: u64,
) {
  require remainder < divisor, sign == 0 or sign == -1
  claim rule_for(rounding).cutoff(divisor).carry(quotient, remainder, sign)
    == if goes_up(rounding, sign < 0, quotient, remainder, divisor) { 1 } else { 0 }
}

pub proof fn quarters_round_the_same(
  rounding: Round,
  is_negative: Bool,
  quotient: u64,
  remainder: U128,
  divisor: U128,
) {
  require remainder.value() < divisor.value()
  claim quarters(remainder, divisor) < 4
  claim goes_up(rounding, is_negative, quotient, quarters(remainder, divisor), 4)
    == goes_up(rounding, is_negative, quotient, remainder.value(), divisor.value())
}

// Whether `magnitude` is that of the fraction, once it has been given this sign and rounded.
pub spec fn is_rounded_magnitude(
  magnitude: Int,
  sign: Int,
  dividend: Int,
  divisor: Int,
  rounding: Round,
) -> Bool {
  signed_by(sign, magnitude) == rounded(signed_by(sign, dividend), divisor, rounding)
}

// `last_word` is the part of the quotient that's looked at.
proof fn raising_rounds(
  rounding: Round,
  sign: Int,
  quotient: Int,
  last_word: Int,
  remainder: Int,
  divisor: Int,
) {
  require 0 <= remainder < divisor, quotient >= 0, last_word % 2 == quotient % 2

  spec carry = if goes_up(rounding, sign < 0, last_word, remainder, divisor) { 1 } else { 0 }
  claim is_rounded_magnitude(
    quotient + carry,
    sign,
    quotient * divisor + remainder,
    divisor,
    rounding,
  )
}

pub proof fn carry_rounds(
  rounding: Round,
  sign: SignMask,
  dividend: Int,
  divisor: u64,
  quotient: U128,
  remainder: u64,
) {
  require is_sign(sign), is_division(dividend, divisor, quotient.value(), remainder)

  spec carry = rule_for(rounding).cutoff(divisor).carry(quotient.low, remainder, sign)
  claim carry <= 1 and (remainder > 0 or carry == 0)
  claim is_rounded_magnitude(quotient.value() + carry, sign, dividend, divisor, rounding)

  masks_follow_the_mode(rounding, sign, quotient.low, remainder, divisor)
  raising_rounds(rounding, sign, quotient.value(), quotient.low, remainder, divisor)
}

// `in_quarters` stands in for the remainder.
pub proof fn carry_by_quarters_rounds(
  rounding: Round,
  sign: SignMask,
  dividend: Int,
  divisor: Int,
  quotient: U128,
  remainder: Int,
  in_quarters: u64,
) {
  require is_sign(sign), is_division(dividend, divisor, quotient.value(), remainder)
  require in_quarters == quarters_of(remainder, divisor)

  spec carry = rule_for(rounding).cutoff(4).carry(quotient.low, in_quarters, sign)
  claim carry <= 1 and (remainder > 0 or carry == 0)
  claim is_rounded_magnitude(quotient.value() + carry, sign, dividend, divisor, rounding)

  masks_follow_the_mode(rounding, sign, quotient.low, in_quarters, 4)

  raising_rounds(rounding, sign, quotient.value(), quotient.low, remainder, divisor)
}

// What `Rule.rounded` returns. It wraps if the quotient is the largest that two words hold.
pub proof fn rule_rounds(
  rounding: Round,
  sign: SignMask,
  dividend: Int,
  divisor: U128,
  quotient: U128,
  remainder: U128,
) {
  require is_sign(sign), is_division(dividend, divisor.value(), quotient.value(), remainder.value())
  require quotient.value() < 1 << 127

  spec found = rule_for(rounding).rounded(quotient, remainder, divisor, sign).value()
  claim is_rounded_magnitude(found, sign, dividend, divisor.value(), rounding)

  if divisor.high == 0 {
    carry_rounds(rounding, sign, dividend, divisor.low, quotient, remainder.low)
  } else {
    rest = quarters(remainder, divisor)
    carry_by_quarters_rounds(
      rounding,
      sign,
      dividend,
      divisor.value(),
      quotient,
      remainder.value(),
      rest,
    )
  }
}
