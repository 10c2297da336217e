// Drops the last digits of a number and rounds it. The power of ten is the same for every row, so
// dividing by it is done by multiplying by its reciprocal, which is several times as fast.

import u128 { U128 }
import ../types/decimal_type { Digits, power_of_ten }
import ./rounding { Cutoff, quarters, rule_for }
import ./wide { SignMask, U256, magnitude_of, multiply, sign_of, with_sign, word }

pub type Dropped = Digits where it >= 1

// The divisor lies between 2^shift and 2^(shift + 1). The reciprocal is 2^(128 + shift) / divisor,
// rounded down, so it fills two words.
pub type Shortener { divisor: U128, reciprocal: U128, shift: Shift, cutoff: Cutoff }

type Shift = Int where 1 <= it <= 126

pub fn Shortener.new(digits: Dropped, mode: Round) -> Shortener {
  divisor = u128.wrap(power_of_ten(digits))
  shift = divisor.bit_width() - 1
  Shortener {
    divisor,
    reciprocal: U256 { high: word(1).shl(shift) }.divide(divisor).0,
    shift,
    cutoff: rule_for(mode).cutoff(if divisor.high == 0 { divisor.low } else { 4 }),
  }
}

// For a number and a divisor that each fit in an Int. The magnitude has a bit to spare, so a
// reciprocal that's rounded up gives the exact quotient (Granlund and Montgomery, 1994).
pub inline fn Shortener.one_word(self, n: Int) -> Int {
  sign = n >> 63
  magnitude = u64.wrap((n ^ sign) -% sign)
  quotient = magnitude.mul_high(@reciprocal.high +% 1) >> (@shift & 63)
  carry = @cutoff.carry(quotient, magnitude -% quotient *% @divisor.low, sign)
  (Int.wrap(quotient +% carry) ^ sign) -% sign
}

// The same method, for any number but the smallest i128.
pub inline fn Shortener.two_words(self, n: i128) -> i128 {
  sign = sign_of(n)
  magnitude = magnitude_of(n)
  quotient = multiply(magnitude, @reciprocal.wrapping_add(word(1))).high.shr(@shift)
  remainder = magnitude.wrapping_sub(quotient.wrapping_mul(@divisor))
  with_sign(@rounded(quotient, remainder, sign).wrap_to_i128(), sign)
}

// Returns the rounded magnitude, or none if it's too large for any type.
pub inline fn Shortener.four_words(self, magnitude: U256, sign: SignMask) -> U128? {
  (quotient, remainder) = try @divide(magnitude)
  @rounded(quotient, remainder, sign)
}

// Returns the quotient and the remainder. It returns none only if the quotient is 2^127 or more.
pub inline fn Shortener.divide(self, n: U256) -> (U128, U128)? {
  if not wide.is_zero(n.high.shr(@shift)) { return none }

  // Barrett's method. A guess from the leading two words is at most 2 too small, and three times
  // the divisor fits in two words.
  leading = n.high.shl(128 - @shift).bit_or(n.low.shr(@shift))
  var quotient = multiply(leading, @reciprocal).high
  var remainder = n.low.wrapping_sub(quotient.wrapping_mul(@divisor))
  for _ in 0..2 {
    is_short = u64(not remainder.less(@divisor))
    quotient = quotient.wrapping_add(word(is_short))
    remainder = remainder.wrapping_sub(@divisor.bit_and(u128.wrap(-Int(is_short))))
  }

  (quotient, remainder)
}

inline fn Shortener.rounded(self, quotient: U128, remainder: U128, sign: SignMask) -> U128 {
  short = if @divisor.high == 0 { remainder.low } else { quarters(remainder, @divisor) }
  quotient.wrapping_add(word(@cutoff.carry(quotient.low, short, sign)))
}
