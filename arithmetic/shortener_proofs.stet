// Why multiplying by a reciprocal divides exactly.

part of shortener

proof fn shift_suits_its_power(digits: Dropped) {
  spec (shift, divisor) = (shift_for(digits), pow10(digits))
  claim 1 <= shift <= 126 and 10 <= divisor and 3 * divisor < 1 << 128
  claim 1000 * pow2(shift) < 999 * divisor and divisor < 2 * pow2(shift)
  claim (shift < 63) == (divisor < 1 << 63) and (shift < 63) == (3 * divisor < 1 << 64)

  pow2_is_shift(shift)
  prove 1000 * (1 << shift) < 999 * divisor and divisor < 2 * (1 << shift)
}

proof fn table_has_the_reciprocal(digits: Dropped) {
  claim is_reciprocal(reciprocals[digits], shift_for(digits), pow10(digits))

  (shift, divisor) = (shift_for(digits), power_of_ten(digits))
  shift_suits_its_power(digits)
  pow2_is_shift(shift)
  prove 0 <= (1 << shift) * (1 << 128) - reciprocals[digits].value() * divisor < divisor
}

// Granlund and Montgomery's theorem. `factor / unit` is a little more than one over the divisor.
proof fn reciprocal_divides(n: Int, divisor: Int, factor: Int, unit: Int, quotient: Int) {
  require n >= 0, divisor > 0, unit <= factor * divisor <= unit + divisor, n * divisor < unit
  require quotient * unit <= n * factor < (quotient + 1) * unit
  claim 0 <= n - quotient * divisor < divisor
}

pub proof fn one_word_divides(n: u64, reciprocal: U128, shift: Int, divisor: Int) {
  require n < 1 << 63, 0 <= shift < 63, is_reciprocal(reciprocal, shift, divisor)
  claim 0 <= n - (n.mul_high(reciprocal.high +% 1) >> shift) * divisor < divisor

  (factor, unit) = (reciprocal.high +% 1, pow2(shift) * (1 << 64))
  unshifted = n.mul_high(factor)
  quotient = unshifted >> shift
  word_shifts_down(unshifted, shift)
  mul_monotonic(reciprocal.value() + 1, factor * (1 << 64), divisor)
  reciprocal_divides(n, divisor, factor, unit, quotient)
}

proof fn word_shifts_down(n: u64, shift: Int) {
  require 0 <= shift < 64
  claim (n >> shift) * pow2(shift) <= n < ((n >> shift) + 1) * pow2(shift)

  cases shift
}

proof fn two_words_divide(n: U128, reciprocal: U128, shift: Shift, divisor: Int) {
  require n.value() < 1 << 127, is_reciprocal(reciprocal, shift, divisor)

  spec quotient = multiply(n, reciprocal.wrapping_add(word(1))).high.shr(shift).value()
  claim 0 <= n.value() - quotient * divisor < divisor and quotient <= n.value()

  powers_of_two_agree(shift)
  reciprocal_divides(n.value(), divisor, reciprocal.value() + 1, pow2(shift) * (1 << 128), quotient)
}

// Barrett's bound.
proof fn guess_is_close(n: Int, leading: U128, reciprocal: U128, shift: Int, divisor: Int) {
  require is_reciprocal(reciprocal, shift, divisor), leads(leading.value(), n, shift)

  spec guess = multiply(leading, reciprocal).high.value()
  claim 0 <= n - guess * divisor < 2 * divisor + pow2(shift)
  claim guess <= reciprocal.value()

  (top, factor, unit) = (leading.value(), reciprocal.value(), pow2(shift) * (1 << 128))
  prove guess * (1 << 128) <= top * factor < (guess + 1) * (1 << 128)
  mul_monotonic(guess * (1 << 128), top * factor, divisor)
  mul_monotonic(factor * divisor, unit, top)
  mul_monotonic(top, 1 << 128, divisor)
}

// Whether `leading` is `n` without its last `shift` bits.
spec fn leads(leading: Int, n: Int, shift: Int) -> Bool {
  leading * pow2(shift) <= n < (leading + 1) * pow2(shift)
}

proof fn shift_leads(n: U256, shift: Shift) {
  claim is_zero(n.high.shr(shift)) == (n.value() < pow2(shift) * (1 << 128))
  claim if is_zero(n.high.shr(shift)) {
    leads(n.high.shl(128 - shift).bit_or(n.low.shr(shift)).value(), n.value(), shift)
  }

  powers_of_two_agree(shift)
  dropped = n.high.shr(shift).value()
  if dropped == 0 {
    pow2_of_sum(shift, 128 - shift)
    prove pow2(128) == 1 << 128
    keeps_order(n.high.value(), pow2(shift), pow2(128 - shift))
    halves_do_not_overlap(n.high, n.low, shift)
  }
}

proof fn halves_do_not_overlap(high: U128, low: U128, shift: Shift) {
  spec (upper, lower) = (high.shl(128 - shift), low.shr(shift))
  claim upper.bit_or(lower).value() == upper.value() + lower.value()

  prove upper.low | lower.low == upper.low + lower.low by bits
}

proof fn short_shift_leads(n: U256, shift: Shift) {
  require shift < 63

  spec is_short = (n.high.high | (n.high.low >> shift)) == 0
  spec high = U128 { high: n.high.low, low: n.low.high }.shr(shift).low
  claim is_short == (n.value() < pow2(shift) * (1 << 128))
  claim if is_short {
    leads(U128 { high, low: n.low.shr(shift).low }.value(), n.value(), shift)
  }

  shift_leads(n, shift)
  prove is_short == is_zero(n.high.shr(shift)) by bits
  leading = n.high.shl(128 - shift).bit_or(n.low.shr(shift))
  prove leading.high == high by bits
  prove leading.low == n.low.shr(shift).low by bits
}

// So rounding a quotient up never wraps it.
proof fn quotient_leaves_room(n: Int, quotient: Int, reciprocal: U128, shift: Int, divisor: Int) {
  require is_reciprocal(reciprocal, shift, divisor)
  require quotient * divisor <= n < pow2(shift) * (1 << 128)
  claim quotient <= reciprocal.value()
}

proof fn last_words_give_the_rest(n: Int, last: u64, quotient: U128, divisor: u64) {
  require n % (1 << 64) == last, 0 <= n - quotient.value() * divisor < 1 << 64
  claim last -% quotient.low *% divisor == n - quotient.value() * divisor
}

proof fn low_halves_give_the_rest(n: U256, quotient: U128, divisor: U128) {
  spec rest = n.value() - quotient.value() * divisor.value()

  require 0 <= rest < 1 << 128

  claim n.low.wrapping_sub(quotient.wrapping_mul(divisor)).value() == rest
}

proof fn long_carry_rounds(
  shortener: Shortener,
  sign: SignMask,
  n: Int,
  quotient: U128,
  remainder: U128,
) {
  require not shortener.is_short, is_sign(sign), quotient.high < u64.max_value()
  require is_division(n, shortener.power(), quotient.value(), remainder.value())

  spec rest = quarters(remainder, shortener.divisor)
  claim shortener.gives(shortener.rounded(quotient, rest, sign).value(), n, sign)

  carry_by_quarters_rounds(
    shortener.rounding,
    sign,
    n,
    shortener.power(),
    quotient,
    remainder.value(),
    rest,
  )
}
