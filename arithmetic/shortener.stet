// Drops the last digits of a number and rounds it. The power of ten is the same for every row, so
// dividing by it is done by multiplying by its reciprocal, which is several times as fast.

import u128 { U128 }
import ../types/decimal_type { Digits, max_precision, power_of_ten }
import ./rounding { Cutoff, quarters, rule_for }
import ./wide { SignMask, U256, is_zero, magnitude_of, multiply, sign_of, with_sign, word }

pub type Dropped = Digits where it >= 1

// The divisor lies between 2^shift and 2^(shift + 1). The reciprocal is 2^(128 + shift) / divisor,
// rounded down, so it fills two words. A short divisor is one that fits in an Int. With any other,
// the cutoff is for a remainder in `quarters`.
pub type Shortener {
  divisor: U128,
  is_short: Bool,
  pub readonly reciprocal: U128,
  pub readonly shift: Shift,
  cutoff: Cutoff,
}

pub type Shift = Int where 1 <= it <= 126

const reciprocals: [U128; max_precision + 1] = list_reciprocals()

fn list_reciprocals() -> [U128; max_precision + 1] {
  var found = [u128.zero; max_precision + 1]
  for digits in 1..=max_precision {
    divisor = u128.wrap(power_of_ten(digits))
    found[digits] = U256 { high: word(1).shl(divisor.bit_width() - 1) }.divide(divisor).0
  }

  found
}

pub inline fn Shortener.new(digits: Dropped, mode: Round) -> Shortener {
  divisor = u128.wrap(power_of_ten(digits))
  shift = divisor.bit_width() - 1
  is_short = shift < 63
  Shortener {
    divisor,
    is_short,
    reciprocal: reciprocals[digits],
    shift,
    cutoff: rule_for(mode).cutoff(if is_short { divisor.low } else { 4 }),
  }
}

// For a number and a divisor that each fit in an Int.
pub inline fn Shortener.one_word(self, n: Int) -> Int {
  sign = n >> 63
  (Int.wrap(@round_63_bits(u64.wrap((n ^ sign) -% sign), sign)) ^ sign) -% sign
}

// For any number but the smallest i128.
pub inline fn Shortener.two_words(self, n: i128) -> i128 {
  with_sign(@round_127_bits(magnitude_of(n), sign_of(n)).wrap_to_i128(), sign_of(n))
}

// Returns the rounded magnitude, or none if it's too large for any type. Most amounts are far
// shorter than their types allow, so this and `round_127_bits` pass them on to a cheaper method.
pub inline fn Shortener.four_words(self, magnitude: U256, sign: SignMask) -> U128? {
  if (magnitude.high.high | magnitude.high.low | (magnitude.low.high >> 63)) == 0 {
    return @round_127_bits(magnitude.low, sign)
  }

  if @is_short { return @round_by_short(magnitude, sign) }
  (quotient, remainder) = try @divide(magnitude)
  @rounded(quotient, quarters(remainder, @divisor), sign)
}

// The magnitude has a bit to spare, so a reciprocal that's rounded up gives the exact quotient
// (Granlund and Montgomery, 1994).
inline fn Shortener.round_63_bits(self, magnitude: u64, sign: SignMask) -> u64 {
  quotient = magnitude.mul_high(@reciprocal.high +% 1) >> @short_shift()
  quotient +% @cutoff.carry(quotient, magnitude -% quotient *% @divisor.low, sign)
}

// The same method, with twice the words.
inline fn Shortener.round_127_bits(self, magnitude: U128, sign: SignMask) -> U128 {
  if @is_short and (magnitude.high | (magnitude.low >> 63)) == 0 {
    return word(@round_63_bits(magnitude.low, sign))
  }

  unshifted = multiply(magnitude, @reciprocal.wrapping_add(word(1))).high
  if @is_short {
    quotient = unshifted.shr(@short_shift())
    @rounded(quotient, magnitude.low -% quotient.low *% @divisor.low, sign)
  } else {
    quotient = unshifted.shr(@shift)
    @rounded(
      quotient,
      quarters(magnitude.wrapping_sub(quotient.wrapping_mul(@divisor)), @divisor),
      sign,
    )
  }
}

// Like `divide`, but three times a short divisor fits in one word, and so the remainder does.
inline fn Shortener.round_by_short(self, n: U256, sign: SignMask) -> U128? {
  shift = @short_shift()
  if (n.high.high | (n.high.low >> shift)) != 0 { return none }
  leading = U128 {
    high: U128 { high: n.high.low, low: n.low.high }.shr(shift).low,
    low: n.low.shr(shift).low,
  }

  guess = multiply(leading, @reciprocal).high
  excess = n.low.low -% guess.low *% @divisor.low
  missed = u64(excess >= @divisor.low) + u64((excess >> 1) >= @divisor.low)
  @rounded(guess.wrapping_add(word(missed)), excess -% missed *% @divisor.low, sign)
}

// Returns the quotient and the remainder. It returns none only if the quotient is 2^127 or more.
pub inline fn Shortener.divide(self, n: U256) -> (U128, U128)? {
  if not is_zero(n.high.shr(@shift)) { return none }

  // Barrett's method. A guess from the leading two words is at most 2 too small, and three times
  // the divisor fits in two words.
  leading = n.high.shl(128 - @shift).bit_or(n.low.shr(@shift))
  var quotient = multiply(leading, @reciprocal).high
  var remainder = n.low.wrapping_sub(quotient.wrapping_mul(@divisor))
  for _ in 0..2 {
    missed = u64(not remainder.less(@divisor))
    quotient = quotient.wrapping_add(word(missed))
    remainder = remainder.wrapping_sub(@divisor.bit_and(u128.wrap(-Int(missed))))
  }

  (quotient, remainder)
}

inline fn Shortener.rounded(self, quotient: U128, remainder: u64, sign: SignMask) -> U128 {
  quotient.wrapping_add(word(@cutoff.carry(quotient.low, remainder, sign)))
}

// A short divisor's shift is less than 64 already. The mask lets the compiler see that.
inline fn Shortener.short_shift(self) -> Int { @shift & 63 }
