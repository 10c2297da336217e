// Drops the last digits of a number and rounds it. The power of ten is the same for every row, so
// dividing by it is done by multiplying by its reciprocal, which is several times as fast.

part shortener_proofs

import u128 { U128 }
import ../types/decimal_type { Digits, max_precision, power_of_ten }
import ./exact { keeps_order, rounded, rounding_keeps_bounds, size_of }
import ./rounding {
  Cutoff, carry_by_quarters_rounds, carry_rounds, is_rounded_magnitude, quarters, rule_for,
}
import ./wide {
  SignMask, U256, is_division, is_sign, is_zero, magnitude_of, multiply, powers_of_two_agree,
  sign_of, signed_by, with_sign, word,
}

pub type Dropped = Digits where it >= 1

// The divisor lies between 2^shift and 2^(shift + 1). The reciprocal is 2^(128 + shift) / divisor,
// rounded down, so it fills two words. A short divisor is one that fits in an Int. With any other,
// the cutoff is for a remainder in `quarters`.
pub type Shortener {
  divisor: U128,
  is_short: Bool,
  pub readonly reciprocal: U128,
  pub readonly shift: Shift,
  cutoff: Cutoff,
  rounding: ProofOnly<Round>,
}
  claim is_reciprocal(@reciprocal, @shift, @divisor.value())
  claim @is_short == (@shift < 63) and @is_short == (@divisor.value() < 1 << 63)
  claim if @is_short { 3 * @divisor.value() < 1 << 64 }
  claim @cutoff == rule_for(@rounding).cutoff(if @is_short { @divisor.low } else { 4 })

pub spec fn Shortener.power(self) -> Int { @divisor.value() }

pub spec fn Shortener.mode(self) -> Round { @rounding }

// Whether `found` is the magnitude that `n` is shortened to, if it has this sign.
pub spec fn Shortener.gives(self, found: Int, n: Int, sign: Int) -> Bool {
  is_rounded_magnitude(found, sign, n, @power(), @mode())
}

pub spec fn is_reciprocal(reciprocal: U128, shift: Int, divisor: Int) -> Bool {
  10 <= divisor
    and 3 * divisor < 1 << 128
    and pow2(shift) < divisor < 2 * pow2(shift)
    and reciprocal.high < u64.max_value()
    and 0 <= pow2(shift) * (1 << 128) - reciprocal.value() * divisor < divisor
}

pub type Shift = Int where 1 <= it <= 126

const reciprocals: [U128; max_precision + 1] = list_reciprocals()

fn list_reciprocals() -> [U128; max_precision + 1] {
  var found = [u128.zero; max_precision + 1]
  for digits in 1..=max_precision {
    divisor = u128.wrap(power_of_ten(digits))
    found[digits] = U256 { high: word(1).shl(shift_for(digits)) }.divide(divisor).0
  }

  found
}

inline fn shift_for(digits: Dropped) -> Int { u128.wrap(power_of_ten(digits)).bit_width() - 1 }

pub inline fn Shortener.new(digits: Dropped, mode: Round) -> Shortener {
  claim result.power() == pow10(digits) and result.mode() == mode
  claim is_reciprocal(result.reciprocal, result.shift, pow10(digits))

  proof shift_suits_its_power(digits)
  proof table_has_the_reciprocal(digits)
  divisor = u128.wrap(power_of_ten(digits))
  shift = shift_for(digits)
  is_short = shift < 63
  Shortener {
    divisor,
    is_short,
    reciprocal: reciprocals[digits],
    shift,
    cutoff: rule_for(mode).cutoff(if is_short { divisor.low } else { 4 }),
    rounding: proof_only(mode),
  }
}

// For a number and a divisor that each fit in an Int.
pub inline fn Shortener.one_word(self, n: Int) -> Int {
  claim if @power() < 1 << 63 and n > Int.min_value() { result == rounded(n, @power(), @mode()) }

  sign = n >> 63
  proof rounding_keeps_bounds(n, @power(), @mode(), size_of(n))
  (Int.wrap(@round_63_bits(u64.wrap((n ^ sign) -% sign), sign)) ^ sign) -% sign
}

// For any number but the smallest i128.
pub inline fn Shortener.two_words(self, n: i128) -> i128 {
  claim if n > i128.min_value() { result == rounded(n, @power(), @mode()) }

  with_sign(@round_127_bits(magnitude_of(n), sign_of(n)).wrap_to_i128(), sign_of(n))
}

// Returns the rounded magnitude, or none if it's too large for any type. Most amounts are far
// shorter than their types allow, so this and `round_127_bits` pass them on to a cheaper method.
pub inline fn Shortener.four_words(self, magnitude: U256, sign: SignMask) -> U128? {
  claim if is_sign(sign) and result is some(found) {
    @gives(found.value(), magnitude.value(), sign)
  }

  claim if result is none { magnitude.value() >= @power() * (1 << 127) }

  if (magnitude.high.high | magnitude.high.low | (magnitude.low.high >> 63)) == 0 {
    return @round_127_bits(magnitude.low, sign)
  }

  if @is_short { return @round_by_short(magnitude, sign) }
  (quotient, remainder) = try @divide(magnitude)
  proof if is_sign(sign) {
    long_carry_rounds(self, sign, magnitude.value(), quotient, remainder)
  }

  @rounded(quotient, quarters(remainder, @divisor), sign)
}

// The magnitude has a bit to spare, so a reciprocal that's rounded up gives the exact quotient
// (Granlund and Montgomery, 1994).
inline fn Shortener.round_63_bits(self, magnitude: u64, sign: SignMask) -> u64 {
  claim if @is_short and magnitude < 1 << 63 and is_sign(sign) { @gives(result, magnitude, sign) }

  quotient = magnitude.mul_high(@reciprocal.high +% 1) >> @short_shift()
  proof if @is_short and magnitude < 1 << 63 and is_sign(sign) {
    one_word_divides(magnitude, @reciprocal, @shift, @power())
    remainder = magnitude -% quotient *% @divisor.low
    carry_rounds(@rounding, sign, magnitude, @divisor.low, word(quotient), remainder)
  }

  quotient +% @cutoff.carry(quotient, magnitude -% quotient *% @divisor.low, sign)
}

// The same method, with twice the words.
inline fn Shortener.round_127_bits(self, magnitude: U128, sign: SignMask) -> U128 {
  spec is_served = magnitude.value() < 1 << 127 and is_sign(sign)
  claim if is_served { @gives(result.value(), magnitude.value(), sign) }

  if @is_short and (magnitude.high | (magnitude.low >> 63)) == 0 {
    return word(@round_63_bits(magnitude.low, sign))
  }

  unshifted = multiply(magnitude, @reciprocal.wrapping_add(word(1))).high
  proof if is_served { two_words_divide(magnitude, @reciprocal, @shift, @power()) }
  if @is_short {
    quotient = unshifted.shr(@short_shift())
    proof if is_served {
      remainder = magnitude.low -% quotient.low *% @divisor.low
      carry_rounds(@rounding, sign, magnitude.value(), @divisor.low, quotient, remainder)
    }

    @rounded(quotient, magnitude.low -% quotient.low *% @divisor.low, sign)
  } else {
    quotient = unshifted.shr(@shift)
    proof if is_served {
      remainder = magnitude.wrapping_sub(quotient.wrapping_mul(@divisor))
      long_carry_rounds(self, sign, magnitude.value(), quotient, remainder)
    }

    @rounded(
      quotient,
      quarters(magnitude.wrapping_sub(quotient.wrapping_mul(@divisor)), @divisor),
      sign,
    )
  }
}

// Like `divide`, but three times a short divisor fits in one word, and so the remainder does.
inline fn Shortener.round_by_short(self, n: U256, sign: SignMask) -> U128? {
  claim if @is_short and is_sign(sign) and result is some(found) {
    @gives(found.value(), n.value(), sign)
  }

  claim if @is_short and result is none { n.value() >= @power() * (1 << 127) }

  shift = @short_shift()
  proof if @is_short { short_shift_leads(n, shift) }
  if (n.high.high | (n.high.low >> shift)) != 0 { return none }
  leading = U128 {
    high: U128 { high: n.high.low, low: n.low.high }.shr(shift).low,
    low: n.low.shr(shift).low,
  }

  guess = multiply(leading, @reciprocal).high
  excess = n.low.low -% guess.low *% @divisor.low
  missed = u64(excess >= @divisor.low) + u64((excess >> 1) >= @divisor.low)
  proof if @is_short and is_sign(sign) {
    guess_is_close(n.value(), leading, @reciprocal, shift, @power())
    last_words_give_the_rest(n.value(), n.low.low, guess, @divisor.low)
    prove excess == n.value() - guess.value() * @power()
    (quotient, remainder) = (guess.wrapping_add(word(missed)), excess -% missed *% @divisor.low)
    prove is_division(n.value(), @power(), quotient.value(), remainder)
    quotient_leaves_room(n.value(), quotient.value(), @reciprocal, shift, @power())
    carry_rounds(@rounding, sign, n.value(), @divisor.low, quotient, remainder)
  }

  @rounded(guess.wrapping_add(word(missed)), excess -% missed *% @divisor.low, sign)
}

// Returns the quotient and the remainder. It returns none only if the quotient is 2^127 or more.
pub inline fn Shortener.divide(self, n: U256) -> (U128, U128)? {
  claim if result is some((quotient, remainder)) {
    is_division(n.value(), @power(), quotient.value(), remainder.value())
      and quotient.high < u64.max_value()
  }

  claim if result is none { n.value() >= @power() * (1 << 127) }

  proof shift_leads(n, @shift)
  if not is_zero(n.high.shr(@shift)) { return none }

  // Barrett's method. A guess from the leading two words is at most 2 too small, and three times
  // the divisor fits in two words.
  leading = n.high.shl(128 - @shift).bit_or(n.low.shr(@shift))
  var quotient = multiply(leading, @reciprocal).high
  var remainder = n.low.wrapping_sub(quotient.wrapping_mul(@divisor))
  proof {
    guess_is_close(n.value(), leading, @reciprocal, @shift, @power())
    low_halves_give_the_rest(n, quotient, @divisor)
  }

  for pass in 0..2 {
    invariant n.value() == quotient.value() * @power() + remainder.value()
    invariant remainder.value() < (3 - pass) * @power()

    proof quotient_leaves_room(n.value(), quotient.value(), @reciprocal, @shift, @power())
    missed = u64(not remainder.less(@divisor))
    prove @divisor.bit_and(u128.wrap(-Int(missed))).value()
      == if missed == 1 { @power() } else { 0 }
    prove quotient.wrapping_add(word(missed)).value() * @power()
      == quotient.value() * @power() + if missed == 1 { @power() } else { 0 }
    quotient = quotient.wrapping_add(word(missed))
    remainder = remainder.wrapping_sub(@divisor.bit_and(u128.wrap(-Int(missed))))
  }

  proof quotient_leaves_room(n.value(), quotient.value(), @reciprocal, @shift, @power())
  (quotient, remainder)
}

inline fn Shortener.rounded(self, quotient: U128, remainder: u64, sign: SignMask) -> U128 {
  quotient.wrapping_add(word(@cutoff.carry(quotient.low, remainder, sign)))
}

// A short divisor's shift is less than 64 already. The mask lets the compiler see that.
inline fn Shortener.short_shift(self) -> Int { @shift & 63 }
