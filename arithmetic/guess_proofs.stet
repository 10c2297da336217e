// Why a sure answer of `round_guess` is the exact quotient, rounded once.

part of divider

// The guess is made from the high parts of four exact pairs, with three more roundings.
pub proof fn guessed_quotient_is_right(
  divider: Divider,
  left: Pair,
  a: Int,
  left_factor: Pair,
  x: Int,
  right: Pair,
  b: Int,
  right_factor: Pair,
  y: Int,
  rounding: Round,
  largest: Int,
) {
  require floats_follow_ieee(), divider.is_for(rounding, largest), largest >= 1, x >= 1, y >= 1
  require left.is_exactly(a),
    left_factor.is_exactly(x),
    right.is_exactly(b),
    right_factor.is_exactly(y)

  spec factor = left_factor.high / right_factor.high
  spec guess = left.high * factor / right.high
  claim divider.round_guess(guess).is_right(a * x, b * y, rounding, largest)

  scaled = value_of(left.high * factor)
  dividend_is_scaled(
    left.high,
    in_53_bits(a),
    left_factor.high,
    in_53_bits(x),
    right_factor.high,
    in_53_bits(y),
  )
  if b == 0 {
    zero_divisor_spoils(left.high * factor, right.high, factor, divider.limit)
  } else {
    quotients_round(left.high * factor, right.high, in_53_bits(b))
    guess_errs_by_seven_roundings(value_of(guess), scaled, a, x, b, y)
    guess_rounds(divider, guess, a * x, b * y, rounding, largest)
  }
}

// Whether `found` is within this many hundredths of a rounding of `truth`.
spec fn is_close(found: Int, truth: Int, hundredths: Int) -> Bool {
  opaque

  size_of(found - truth) * (1 << 53) * 100 <= hundredths * size_of(truth)
}

proof fn closeness_scales(found: Int, truth: Int, by: Int) {
  require is_close(found, truth, 100)
  claim is_close(found * by, truth * by, 100)
}

proof fn closeness_turns(found: Int, truth: Int) {
  require is_close(found, truth, 100)
  claim is_close(truth, found, 101)
}

// One more rounding adds its own error, and a little for the error of the error.
proof fn closeness_chains(found: Int, between: Int, truth: Int, hundredths: Int) {
  require is_close(found, between, 100) or is_close(found, between, 101)
  require is_close(between, truth, hundredths), 0 <= hundredths <= 1000
  claim is_close(found, truth, hundredths + 102)
}

proof fn dividend_is_scaled(
  left: F64,
  a: Int,
  left_factor: F64,
  x: Int,
  right_factor: F64,
  y: Int,
) {
  require floats_follow_ieee(),
    is_whole(left, a),
    is_whole(left_factor, x),
    is_whole(right_factor, y)
  require size_of(a) <= 1 << 129, 1 <= x <= 1 << 129, 1 <= y <= 1 << 129

  spec factor = left_factor / right_factor
  spec scaled = value_of(left * factor)
  claim is_number(left * factor) and (scaled == 0 or 1 << 400 <= size_of(scaled) <= 1 << 1400)
  claim is_close(scaled * y, a * x * one(), 202)

  quotients_round(left_factor, right_factor, y)
  ratio = value_of(factor)
  mul_monotonic(y, 1 << 129, ratio)
  product_is_bounded(a, 1 << 129, ratio, 1 << 1204)
  multiples_round(left, a, factor, factor)
  size_of_product(a, ratio)
  if a != 0 { mul_monotonic(1, size_of(a), ratio) }
  closeness_scales(scaled, a * ratio, y)
  closeness_scales(ratio * y, x * one(), a)
  closeness_chains(scaled * y, a * ratio * y, a * x * one(), 100)
}

proof fn guess_errs_by_seven_roundings(guess: Int, scaled: Int, a: Int, x: Int, b: Int, y: Int) {
  spec (near_a, near_x, near_b, near_y) =
    (in_53_bits(a), in_53_bits(x), in_53_bits(b), in_53_bits(y))

  require is_close(guess * near_b, scaled, 100),
    is_close(scaled * near_y, near_a * near_x * one(), 202)

  claim size_of(guess * (b * y) - a * x * one()) * (1 << 50) <= size_of(a * x) * one()

  (truth, rough) = (a * x * one(), near_a * near_x * one())
  closeness_scales(guess * near_b, scaled, near_y)
  closeness_chains(guess * near_b * near_y, scaled * near_y, rough, 202)
  closeness_scales(near_b, b, guess * near_y)
  closeness_turns(guess * near_b * near_y, guess * b * near_y)
  closeness_scales(near_y, y, guess * b)
  closeness_turns(guess * b * near_y, guess * (b * y))
  closeness_scales(near_a, a, x * one())
  closeness_scales(near_x, x, near_a * one())
  both_errors_add_up(guess * (b * y), rough, truth)
}

proof fn both_errors_add_up(found: Int, between: Int, truth: Int) {
  require is_close(found, between, 508), is_close(between, truth, 202)
  claim size_of(found - truth) * (1 << 50) <= size_of(truth)
}

proof fn guess_rounds(
  divider: Divider,
  guess: F64,
  dividend: Int,
  divisor: Int,
  rounding: Round,
  largest: Int,
) {
  require floats_follow_ieee(), divider.is_for(rounding, largest), largest >= 1, divisor != 0
  require is_number(guess), is_guess(value_of(guess), dividend, divisor)
  claim divider.round_guess(guess).is_right(dividend, divisor, rounding, largest)

  signs_are_exact(guess)
  comparisons_are_exact(guess.abs(), divider.limit)
  if guess.abs() <= divider.limit {
    guess_bounds_its_quotient(divider, value_of(guess), dividend, divisor, rounding, largest)
    signed_dividend = if divisor < 0 { -dividend } else { dividend }
    lean = true_push(rounding, signed_dividend < 0, 0)
    pushed = guess + divider.mode.directed(divider.mode.lean, guess)
    guess_is_pushed(rounding, guess)
    doubt = guess.abs().mul_add(0.5 / limb, 0.5 / limb)
    prove has_value(0.5 / limb, one() / (1 << 49))
    products_round(guess.abs(), 0.5 / limb, 0.5 / limb)
    prove is_guess_doubt(value_of(doubt), value_of(guess))
    (above, below) = (pushed + doubt + units, pushed - doubt + units)
    if above == below {
      steps = whole_part(above) - (3 << 51)
      guess_is_near_its_truth(value_of(guess), dividend, divisor)
      agreement_is_clear(pushed, doubt, value_of(guess), lean, true_fraction(0, dividend, divisor))
      signs_cancel(dividend, divisor, rounding)
      true_fraction_ignores_signs(0, dividend, divisor)
      clear_quotient_rounds(steps, 0, signed_dividend, size_of(divisor), rounding)
    }
  }
}

proof fn guess_is_pushed(rounding: Round, guess: F64) {
  require floats_follow_ieee(), is_number(guess), size_of(value_of(guess)) <= (1 << 96) * one()

  spec mode = mode_for(rounding)
  spec lean = true_push(rounding, value_of(guess) < 0, 0)
  claim has_value(guess + mode.directed(mode.lean, guess), in_53_bits(value_of(guess) + lean / 4))
  claim lean == 0 or size_of(lean) == 2 * one()

  mode_is_known(rounding)
  direction_is_applied(rounding, mode.lean, guess)

  sums_round(guess, mode.directed(mode.lean, guess))
}

// Whether it's 2^-49 of the guess plus 2^-49, to a part in a thousand.
spec fn is_guess_doubt(doubt: Int, guess: Int) -> Bool {
  wanted = size_of(guess) + one()
  999 * wanted <= 1000 * doubt * (1 << 49) <= 1001 * wanted
}

proof fn guess_is_near_its_truth(guess: Int, dividend: Int, divisor: Int) {
  require divisor != 0, is_guess(guess, dividend, divisor)
  claim size_of(guess - true_fraction(0, dividend, divisor)) * (1 << 53)
    <= 13 * size_of(guess) + (1 << 53)

  bound_divides(guess - true_fraction(0, dividend, divisor), 1 << 53, guess, 13, 1 << 53, divisor)
}

// If both ends of the doubt round alike, the guess is short, and the truth is well between them.
proof fn agreement_is_clear(pushed: F64, doubt: F64, guess: Int, lean: Int, truth: Int) {
  require floats_follow_ieee(), has_value(pushed, in_53_bits(guess + lean / 4)), is_number(doubt)
  require size_of(guess) <= (1 << 96) * one(), lean == 0 or size_of(lean) == 2 * one()
  require is_guess_doubt(value_of(doubt), guess)
  require size_of(guess - truth) * (1 << 53) <= 13 * size_of(guess) + (1 << 53)

  spec (above, below) = (pushed + doubt + units, pushed - doubt + units)

  require above == below

  spec steps = whole_part(above) - (3 << 51)
  claim above.bits() == units_bits + steps and size_of(steps) < 1 << 51
  claim size_of(4 * (steps * one() - truth) - lean) <= 2 * one() - 5

  (high, low) =
    (in_53_bits(value_of(pushed) + value_of(doubt)), in_53_bits(value_of(pushed) - value_of(doubt)))
  ends_surround_the_truth(guess, lean / 4, value_of(doubt), truth)
  sums_round(pushed, doubt)
  sums_round(pushed + doubt, units)
  sums_round(pushed - doubt, units)
  comparisons_are_exact(above, below)
  long_ends_differ(high, low, size_of(guess))
  sum_counts_steps(pushed + doubt, units, 3 << 51, 1074)
  sum_counts_steps(pushed - doubt, units, 3 << 51, 1074)
  prove 2 * (high - steps * one()) <= one() and 2 * (steps * one() - low) <= one()
  bits_count_steps(above, 1075)
}

proof fn ends_surround_the_truth(guess: Int, lean: Int, doubt: Int, truth: Int) {
  require 2 * size_of(lean) <= one(), is_guess_doubt(doubt, guess)
  require size_of(guess - truth) * (1 << 53) <= 13 * size_of(guess) + (1 << 53)

  spec (size, middle) = (size_of(guess), in_53_bits(guess + lean))
  spec (high, low) = (in_53_bits(middle + doubt), in_53_bits(middle - doubt))
  claim low + 2 <= truth + lean <= high - 2
  claim (high - low) * (1 << 53) >= 29 * size
  claim size_of(high) * 100 <= 101 * size + 100 * one()
    and size_of(low) * 100 <= 101 * size + 100 * one()

  prove size_of(middle - guess - lean) * (1 << 53) <= size + one()
  prove 159 * (size + one()) <= 10 * doubt * (1 << 53) <= 161 * (size + one())
  prove size_of(middle + doubt) * 1000 <= 1001 * size + 600 * one()
  prove size_of(middle - doubt) * 1000 <= 1001 * size + 600 * one()
  prove size_of(high - middle - doubt) * (1 << 53) * 100 <= 101 * size + 100 * one()
  prove size_of(low - middle + doubt) * (1 << 53) * 100 <= 101 * size + 100 * one()
}

proof fn long_ends_differ(high: Int, low: Int, size: Int) {
  spec magic = (3 << 51) * one()

  require in_53_bits(high + magic) == in_53_bits(low + magic), (high - low) * (1 << 53) >= 29 * size
  require size_of(high) * 100 <= 101 * size + 100 * one(),
    size_of(low) * 100 <= 101 * size + 100 * one()

  claim size <= (1 << 49) * one()
}
