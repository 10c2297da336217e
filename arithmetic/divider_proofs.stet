// Why a sure answer is the exact quotient, rounded once. A float's value is counted in the smallest
// float, so `one()` stands for 1.0, and one rounding errs by at most 2^-53 of its answer.

part of divider

proof fn limit_leaves_room(reach: F64, n: Int) {
  require floats_follow_ieee(), is_whole(reach, n), 0 <= n <= 1 << 97
  claim has_value(reach * (1.0 - 1.0 / limb), in_53_bits(n * (one() - one() / (1 << 48))))

  prove has_value(1.0 - 1.0 / limb, one() - one() / (1 << 48))

  multiples_round(reach, n, 1.0 - 1.0 / limb, reach)
}

// Whether a guess is within 12 roundings of the quotient, which is less than 2^-49 of it.
pub spec fn is_guess(guess: Int, dividend: Int, divisor: Int) -> Bool {
  size_of(guess * divisor - dividend * one()) * (1 << 53) <= 12 * size_of(dividend) * one()
}

// Whether it's within 6 roundings of one over the divisor.
spec fn is_inverse(inverse: Int, divisor: Int) -> Bool {
  size_of(inverse * divisor - one()) * (1 << 53) <= 6 * one()
}

proof fn high_part_is_close(high: Int, low: Int, n: Int, by: Int) {
  require are_near(high, low, n)
  claim size_of((n - high) * by) * ((1 << 51) - 4) <= size_of(high * by)
  claim size_of(low * by) * (1 << 51) <= size_of(high * by)
  claim size_of((high + low - n) * by) * (1 << 103) <= size_of(n * by)

  share_is_kept(n - high, high, (1 << 51) - 4, by)
  share_is_kept(high + low - n, n, 1 << 103, by)
}

proof fn inverse_is_close(by: Pair, divisor: Int) {
  require floats_follow_ieee(), by.is_near(divisor), divisor != 0

  spec inverse = 1.0 / by.high
  claim is_number(inverse) and is_inverse(value_of(inverse), divisor)
  claim size_of(value_of(inverse)) <= 2 * one()

  constants_are_known()
  quotients_round(1.0, by.high, by.high_part())
  high_part_is_close(by.high_part(), by.low_part(), divisor, value_of(inverse))
  size_of_product(value_of(inverse), divisor)
  mul_monotonic(1, size_of(divisor), size_of(value_of(inverse)))
}

proof fn guess_is_close(top: Pair, dividend: Int, inverse: F64, divisor: Int) {
  require floats_follow_ieee(), top.is_near(dividend), is_number(inverse)
  require is_inverse(value_of(inverse), divisor), size_of(value_of(inverse)) <= 2 * one()
  claim is_number(top.high * inverse) and is_guess(value_of(top.high * inverse), dividend, divisor)

  (high, product) = (top.high_part(), top.high_part() * value_of(inverse))
  product_is_bounded(high, 1 << 257, value_of(inverse), 2 * one())
  multiples_round(top.high, high, inverse, inverse)
  share_is_kept(in_53_bits(product) - product, product, 1 << 53, divisor)
  share_is_kept(value_of(inverse) * divisor - one(), 6 * one(), 1 << 53, high)
  guess_errors_add_up(
    in_53_bits(product) * divisor,
    product * divisor,
    high,
    top.low_part(),
    dividend,
  )
}

proof fn guess_errors_add_up(guessed: Int, exact: Int, high: Int, low: Int, dividend: Int) {
  require are_near(high, low, dividend), size_of(guessed - exact) * (1 << 53) <= size_of(exact)
  require size_of(exact - high * one()) * (1 << 53) <= 6 * size_of(high) * one()
  claim size_of(guessed - dividend * one()) * (1 << 53) <= 12 * size_of(dividend) * one()
}

// What a guess says about its quotient's size and sign.
proof fn guess_bounds_its_quotient(
  divider: Divider,
  guess: Int,
  dividend: Int,
  divisor: Int,
  rounding: Round,
  largest: Int,
) {
  require divider.is_for(rounding, largest), is_guess(guess, dividend, divisor), divisor != 0
  require size_of(guess) <= value_of(divider.limit), largest >= 1
  claim size_of(rounded(dividend, divisor, rounding)) <= largest
  claim size_of(guess) <= (1 << 96) * one()
  claim (guess < 0) == (if divisor < 0 { dividend > 0 } else { dividend < 0 })

  size_of_product(guess, divisor)
  mul_monotonic(size_of(guess) * (1 << 53), largest * one() * ((1 << 53) - 29), size_of(divisor))
  rounding_keeps_bounds(dividend, divisor, rounding, largest)
}

// Adding a magic number rounds to a count of its steps.
proof fn sum_counts_steps(x: F64, magic: F64, steps: Int, zeros: Int) {
  require floats_follow_ieee(), is_number(x), has_value(magic, steps * (1 << zeros))
  require zeros == 1074 or zeros == 1122
  require size_of(steps - (3 << 51)) <= 1 << 49, size_of(value_of(x)) <= (1 << 50) * (1 << zeros)

  spec count = value_of(x + magic) / (1 << zeros)
  claim has_value(x + magic, count * (1 << zeros))
  claim 2 * size_of((count - steps) * (1 << zeros) - value_of(x)) <= 1 << zeros

  sums_round(x, magic)
  sum_is_in_steps(value_of(x) + value_of(magic), zeros)
}

proof fn sum_is_in_steps(sum: Int, zeros: Int) {
  require zeros == 1074 or zeros == 1122
  require (1 << 52) * (1 << zeros) <= sum < (1 << 53) * (1 << zeros)
  claim in_53_bits(sum) % (1 << zeros) == 0 and 2 * size_of(in_53_bits(sum) - sum) <= 1 << zeros

  step_is_known(sum, zeros)
}

spec fn Split.limbs(self) -> Int { value_of(@upper) / (1 << 1122) - (3 << 51) }

spec fn Split.units(self) -> Int { value_of(@lower) / one() - (3 << 51) }

spec fn Split.holds(self, limb_count: Int, unit_count: Int) -> Bool {
  is_whole(@upper, (3 << 99) + limb_count * (1 << 48))
    and is_whole(@lower, (3 << 51) + unit_count)
    and is_whole(@whole, limb_count * (1 << 48) + unit_count)
    and size_of(limb_count) <= (1 << 48) + 1
    and size_of(unit_count) <= (1 << 47) + 1
}

proof fn split_is_exact(guess: F64) {
  require floats_follow_ieee(), is_number(guess), size_of(value_of(guess)) <= (1 << 96) * one()

  spec split = Split(guess)
  claim split.holds(split.limbs(), split.units())
  claim 2 * size_of((split.limbs() * (1 << 48) + split.units()) * one() - value_of(guess)) <= one()

  sum_counts_steps(guess, limbs, 3 << 51, 1122)
  (taken, shift) = (split.limbs() * (1 << 48), (limbs + units) - split.upper)
  whole_sums_round(limbs + units, (3 << 99) + (3 << 51), split.upper, (3 << 99) + taken)
  rounding_scales(24 - split.limbs(), 48)
  prove is_whole(shift, (3 << 51) - taken)
  sums_round(guess, shift)
  sum_is_in_steps(value_of(guess) + value_of(shift), 1074)
  whole = taken + split.units()
  prove 2 * size_of(whole * one() - value_of(guess)) <= one()
  whole_sums_round(split.lower, (3 << 51) + split.units(), shift, (3 << 51) - taken)
  nearest_whole_is_a_float(guess, whole)
  prove is_whole(split.whole, whole)
}

// A guess that's too long for `whole` to be exact was a whole number already.
proof fn nearest_whole_is_a_float(guess: F64, whole: Int) {
  require 2 * size_of(whole * one() - value_of(guess)) <= one()
  claim in_53_bits(whole) == whole

  if size_of(whole) > 1 << 53 {
    float_needs_no_rounding(guess)
    prove value_of(guess) / one() == whole
    rounding_scales(whole, 1074)
  }
}

// Whether `whole` is as close to the quotient as a guess that's been rounded.
spec fn is_whole_guess(whole: Int, dividend: Int, divisor: Int) -> Bool {
  size_of(dividend - whole * divisor) * (1 << 53)
    <= 12 * size_of(dividend) + (1 << 52) * size_of(divisor)
}

proof fn whole_is_close(whole: Int, guess: Int, dividend: Int, divisor: Int) {
  require is_guess(guess, dividend, divisor), 2 * size_of(whole * one() - guess) <= one()
  claim is_whole_guess(whole, dividend, divisor)

  share_is_kept(whole * one() - guess, one(), 2, divisor)
}

// Whether `rest` is what's left of the dividend, apart from the errors of three roundings.
spec fn is_rest(rest: Int, whole: Int, dividend: Int, divisor: Int) -> Bool {
  size_of(rest - (dividend - whole * divisor)) * (1 << 106)
    <= 80 * size_of(dividend) + (1 << 54) * size_of(divisor)
}

spec fn whole_part(x: F64) -> Int { value_of(x) / one() }

proof fn rest_is_close(top: Pair, dividend: Int, by: Pair, divisor: Int, guess: F64, whole: Int) {
  require floats_follow_ieee(), top.is_near(dividend), by.is_near(divisor), is_whole(guess, whole)
  require is_whole_guess(whole, dividend, divisor), size_of(whole) <= 1 << 97

  spec rest = rest_of(top, by, guess)
  claim is_whole(rest, whole_part(rest)) and is_rest(whole_part(rest), whole, dividend, divisor)

  (high, low) = (by.high_part(), by.low_part())
  product_is_bounded(-whole, 1 << 97, high, 1 << 257)
  product_is_bounded(-whole, 1 << 97, low, 1 << 257)
  first = in_53_bits(-whole * high + top.high_part())
  second = in_53_bits(first + top.low_part())
  third = in_53_bits(-whole * low + second)
  rough = (-guess).mul_add(by.high, top.high)
  whole_products_round(-guess, -whole, by.high, high, top.high, top.high_part())
  whole_sums_round(rough, first, top.low, top.low_part())
  whole_products_round(-guess, -whole, by.low, low, rough + top.low, second)
  prove is_whole(rest, third)
  high_part_is_close(high, low, divisor, whole)
  rest_errors_add_up(
    top.high_part(),
    top.low_part(),
    dividend,
    whole * high,
    whole * low,
    whole * divisor,
    size_of(divisor),
  )
}

// `taken` is the divisor times `whole`, and has the two parts before it.
proof fn rest_errors_add_up(
  high: Int,
  low: Int,
  dividend: Int,
  taken_high: Int,
  taken_low: Int,
  taken: Int,
  divisor: Int,
) {
  require are_near(high, low, dividend), divisor >= 0
  require size_of(taken_low) * (1 << 51) <= size_of(taken_high)
  require size_of(taken_high + taken_low - taken) * (1 << 103) <= size_of(taken)
  require size_of(dividend - taken) * (1 << 53) <= 12 * size_of(dividend) + (1 << 52) * divisor

  spec second = in_53_bits(in_53_bits(high - taken_high) + low)
  claim size_of(in_53_bits(second - taken_low) - (dividend - taken)) * (1 << 106)
    <= 80 * size_of(dividend) + (1 << 54) * divisor

  (size, first) = (size_of(dividend), in_53_bits(high - taken_high))
  prove size_of(taken_low) * (1 << 53) * 10 <= 41 * size + 21 * divisor
  prove size_of(low) * (1 << 53) * 10 <= 41 * size
  prove size_of(high + low - dividend - (taken_high + taken_low - taken)) * (1 << 106)
    <= 17 * size + 5 * divisor
  prove size_of(high - taken_high) * (1 << 53) <= 21 * size + (5 << 50) * divisor
  prove size_of(first - (high - taken_high)) * (1 << 106) <= 21 * size + (5 << 50) * divisor
  prove size_of(first + low) * (1 << 53) <= 17 * size + (5 << 50) * divisor
  prove size_of(second - (first + low)) * (1 << 106) <= 17 * size + (5 << 50) * divisor
  prove size_of(second - taken_low) * (1 << 53) <= 13 * size + (5 << 50) * divisor
}

// The true quotient, less `whole`, as near as a value can say it.
spec fn true_fraction(whole: Int, dividend: Int, divisor: Int) -> Int {
  opaque

  if divisor == 0 { 0 } else { (dividend - whole * divisor) * one() / divisor }
}

proof fn true_fraction_is_close(whole: Int, dividend: Int, divisor: Int) {
  require divisor != 0
  claim size_of(
    true_fraction(whole, dividend, divisor) * divisor - (dividend - whole * divisor) * one()
  ) < size_of(divisor)
}

// A bound that holds once everything is multiplied by the divisor holds without it.
proof fn bound_divides(error: Int, times: Int, guess: Int, share: Int, fixed: Int, divisor: Int) {
  require divisor != 0
  require size_of(error * divisor) * times
    <= share * size_of(guess * divisor) + fixed * size_of(divisor)
  claim size_of(error) * times <= share * size_of(guess) + fixed
}

proof fn rest_divides_closely(
  rest: Int,
  inverse: Int,
  guess: Int,
  whole: Int,
  dividend: Int,
  divisor: Int,
) {
  require divisor != 0, is_rest(rest, whole, dividend, divisor), is_inverse(inverse, divisor)
  require is_guess(guess, dividend, divisor), is_whole_guess(whole, dividend, divisor)

  spec truth = true_fraction(whole, dividend, divisor)
  claim size_of(rest * inverse - truth) * (1 << 106) <= 155 * size_of(guess) + (6 << 53) * one()
  claim size_of(truth) * (1 << 53) <= 13 * size_of(guess) + (5 << 50) * one()

  (size, left) = (size_of(guess * divisor), dividend - whole * divisor)
  true_fraction_is_close(whole, dividend, divisor)
  prove size_of(dividend) * one() * 1000 <= 1001 * size
  share_is_kept(inverse * divisor - one(), 6 * one(), 1 << 53, rest)
  prove size_of(rest) * (1 << 53) * 100 <= 1201 * size_of(dividend) + (51 << 53) * size_of(divisor)
  prove (rest * inverse - truth) * divisor
    == (inverse * divisor - one()) * rest + (rest - left) * one() - (truth * divisor - left * one())
  bound_divides(rest * inverse - truth, 1 << 106, guess, 155, (6 << 53) * one(), divisor)
  bound_divides(truth, 1 << 53, guess, 13, (5 << 50) * one(), divisor)
}

proof fn doubt_is_known(guess: F64) {
  require floats_follow_ieee(), is_number(guess), size_of(value_of(guess)) <= (1 << 96) * one()
  claim is_number(doubt_of(guess)) and is_doubt(value_of(doubt_of(guess)), value_of(guess))

  signs_are_exact(guess)
  products_round(guess.abs(), 1.0 / (limb * limb), 2.0 / limb)
}

// Whether it's 2^-96 of the guess plus 2^-47, to a part in a thousand.
spec fn is_doubt(doubt: Int, guess: Int) -> Bool {
  wanted = size_of(guess) + (1 << 49) * one()
  999 * wanted <= 1000 * doubt * (1 << 96) <= 1001 * wanted
}

// A mode's numbers, as whole ones: its direction, its lean in halves and its nudge in quarters.
spec fn direction_of(rounding: Round, is_negative: Bool) -> Int {
  match rounding {
    :floor => -1
    :ceiling => 1
    :down | :half_down => if is_negative { 1 } else { -1 }
    :up | :half_up => if is_negative { -1 } else { 1 }
    :half_even => 0
  }
}

spec fn leans(rounding: Round) -> Bool { rounding is :floor | :ceiling | :down | :up }

// The push with no rounding, four times over.
spec fn true_push(rounding: Round, is_negative: Bool, grain: Int) -> Int {
  push = if leans(rounding) { 2 * one() - grain } else { grain }
  direction = direction_of(rounding, is_negative)
  if direction == 0 { 0 } else if direction > 0 { push } else { -push }
}

proof fn mode_is_known(rounding: Round) {
  spec mode = mode_for(rounding)
  claim is_whole(mode.if_positive, direction_of(rounding, false))
  claim is_whole(mode.if_negative, direction_of(rounding, true))
  claim has_value(mode.lean, if leans(rounding) { one() / 2 } else { 0 })
  claim has_value(mode.tie, if rounding is :half_even { one() / 4 } else { 0 })
  claim has_value(
    mode.nudge,
    if leans(rounding) { -one() / 4 } else if rounding is :half_even { 0 } else { one() / 4 },
  )

  constants_are_known()
}

proof fn direction_is_applied(rounding: Round, push: F64, guess: F64) {
  require floats_follow_ieee(), is_number(push), size_of(value_of(push)) <= one(), is_number(guess)

  spec direction = direction_of(rounding, value_of(guess) < 0)
  spec directed = mode_for(rounding).directed(push, guess)
  claim is_number(directed)
  claim value_of(directed)
    == if direction == 0 { 0 } else if direction > 0 { value_of(push) } else { -value_of(push) }

  mode = mode_for(rounding)
  mode_is_known(rounding)
  comparisons_are_exact(guess, 0.0)
  sign_is_applied(push, mode.if_positive, direction_of(rounding, false))
  sign_is_applied(push, mode.if_negative, direction_of(rounding, true))
}

proof fn push_is_close(rounding: Round, grain: F64, guess: F64) {
  require floats_follow_ieee(),
    is_number(grain),
    0 <= value_of(grain) <= 2 * one(),
    is_number(guess)

  spec mode = mode_for(rounding)
  spec push = mode.directed(grain.mul_add(mode.nudge, mode.lean), guess)
  spec wanted = true_push(rounding, value_of(guess) < 0, value_of(grain))
  claim is_number(push) and size_of(4 * value_of(push) - wanted) * (1 << 53) <= 3 * one()

  mode_is_known(rounding)
  product = value_of(grain) * value_of(mode.nudge)
  prove 4 * product
    == one()
      * if leans(rounding) {
        -value_of(grain)
      } else if rounding is :half_even {
        0
      } else {
        value_of(grain)
      }

  products_round(grain, mode.nudge, mode.lean)
  direction_is_applied(rounding, grain.mul_add(mode.nudge, mode.lean), guess)
}

proof fn tie_is_close(rounding: Round, grain: F64) {
  require floats_follow_ieee(), is_number(grain), 0 <= value_of(grain) <= 2 * one()

  spec margin = grain * mode_for(rounding).tie
  claim is_number(margin)
  claim if rounding is :half_even {
    size_of(4 * value_of(margin) - value_of(grain)) * (1 << 53) <= 3 * one()
  } else {
    value_of(margin) == 0
  }

  tie = mode_for(rounding).tie
  mode_is_known(rounding)
  prove 4 * value_of(grain) * value_of(tie)
    == if rounding is :half_even { value_of(grain) * one() } else { 0 }

  products_round(grain, tie, tie)
}

// The bound that `divide` rests on: with its push and its margin, the fraction is within a fifth of
// the doubt of where it should be. `push` and `margin` are the true ones, four times over.
spec fn is_within_doubt(found: Int, truth: Int, push: Int, margin: Int, doubt: Int) -> Bool {
  5 * size_of(4 * (found - truth) - push - margin) <= 4 * doubt
}

proof fn fraction_errs_by_a_fifth_of_the_doubt(
  product: Int,
  truth: Int,
  guess: Int,
  doubt: Int,
  push: Int,
  wanted_push: Int,
  margin: Int,
  wanted_margin: Int,
) {
  require size_of(product - truth) * (1 << 106) <= 155 * size_of(guess) + (6 << 53) * one()
  require size_of(truth) * (1 << 53) <= 13 * size_of(guess) + (5 << 50) * one()
  require is_doubt(doubt, guess), size_of(guess) <= (1 << 96) * one()
  require size_of(4 * push - wanted_push) * (1 << 53) <= 3 * one(),
    size_of(wanted_push) <= 2 * one()
  require size_of(4 * margin - wanted_margin) * (1 << 53) <= 3 * one(),
    size_of(wanted_margin) <= 5 * one()

  spec found = in_53_bits(in_53_bits(product + push) + margin)
  claim is_within_doubt(found, truth, wanted_push, wanted_margin, doubt)
  claim size_of(found) <= (1 << 47) * one() and size_of(product) <= (1 << 47) * one()

  (size, fraction) = (size_of(guess), in_53_bits(product + push))
  prove size_of(product + push) * (1 << 53) <= 14 * size + (10 << 50) * one()
  prove size_of(fraction - (product + push)) * (1 << 106) <= 14 * size + (10 << 50) * one()
  prove size_of(fraction + margin) * (1 << 53) <= 15 * size + (21 << 50) * one()
  prove size_of(found - (fraction + margin)) * (1 << 106) <= 15 * size + (21 << 50) * one()
}

// The units that a fraction adds, once it has been rounded by adding `lower`.
spec fn steps_of(fraction: F64, lower: F64) -> Int {
  whole_part(fraction + lower) - whole_part(lower)
}

proof fn joining_is_exact(
  upper: F64,
  limb_count: Int,
  above: F64,
  high: Int,
  below: F64,
  low: Int,
) {
  require floats_follow_ieee(), is_whole(upper, (3 << 99) + limb_count * (1 << 48))
  require is_whole(above, (3 << 51) + high), is_whole(below, (3 << 51) + low)
  require size_of(limb_count) <= 1 << 49, size_of(low) <= 1 << 49, high == low or high == low + 1
  claim joined(upper, above, below).value()
    == limb_count * (1 << 48) + if low % 2 == 0 { low } else { high }

  (sum, mean) = ((3 << 52) + high + low, if low % 2 == 0 { low } else { high })
  whole_sums_round(above, (3 << 51) + high, below, (3 << 51) + low)
  step_is_known(sum, 1)
  rounds_to((3 << 51) + mean, sum, 2, :half_even)
  bits_count_steps(above + below, 1076)
  bits_count_steps(upper, 1123)
  prove (above + below).bits() == twice_units_bits + mean
  prove upper.bits() == limbs_bits + limb_count
}

// Whether `steps` is the nearest whole number to something within a fifth of the doubt of the
// fraction with its push and its margin.
spec fn lands(steps: Int, truth: Int, push: Int, margin: Int, doubt: Int) -> Bool {
  5 * size_of(4 * (steps * one() - truth) - push - margin) <= 4 * doubt + 10 * one()
}

// The same in the divisor's grains, where `error` is a whole number of them.
proof fn landing_in_grains(
  steps: Int,
  whole: Int,
  dividend: Int,
  divisor: Int,
  offset: Int,
  slack: Int,
) {
  require divisor > 0
  require 5 * size_of(4 * (steps * one() - true_fraction(whole, dividend, divisor)) - offset)
    <= slack

  spec error = (whole + steps) * divisor - dividend
  claim 5 * size_of(4 * error * one() - offset * divisor) <= slack * divisor + 20 * divisor

  truth = true_fraction(whole, dividend, divisor)
  share_is_kept(4 * (steps * one() - truth) - offset, slack, 5, divisor)
}

// A fifth of a grain is less than the quarter that a nudge has moved the quotient.
proof fn nudged_landing(
  steps: Int,
  whole: Int,
  dividend: Int,
  divisor: Int,
  grain: Int,
  halves: Int,
  quarters: Int,
) {
  require 0 < divisor <= 1 << 256,
    is_inverse(grain, divisor),
    -1 <= halves <= 1,
    -1 <= quarters <= 1

  spec offset = 2 * one() * halves + grain * quarters

  require lands(steps, true_fraction(whole, dividend, divisor), offset, 0, grain)

  spec off = 4 * ((whole + steps) * divisor - dividend) - 2 * halves * divisor - quarters
  claim size_of(off) <= 2 * divisor

  landing_in_grains(steps, whole, dividend, divisor, offset, 4 * grain + 10 * one())
  drift = quarters * (grain * divisor - one())
  prove size_of(drift) * 1000 <= one()
  prove 100 * size_of(off) * one() <= 200 * divisor * one() + 81 * one()
}

proof fn nudge_decides(
  high: Int,
  low: Int,
  whole: Int,
  dividend: Int,
  divisor: Int,
  grain: Int,
  doubt: Int,
  rounding: Round,
) {
  require 0 < divisor <= 1 << 256, is_inverse(grain, divisor), doubt <= grain

  spec (truth, push) =
    (true_fraction(whole, dividend, divisor), true_push(rounding, dividend < 0, grain))
  spec margin = if rounding is :half_even { grain } else { 0 }

  require lands(high, truth, push, margin, doubt), lands(low, truth, push, -margin, doubt)

  claim high == low or high == low + 1
  claim rounded(dividend, divisor, rounding)
    == whole + if (whole + low) % 2 == 0 { low } else { high }

  direction = direction_of(rounding, dividend < 0)
  halves = if leans(rounding) { direction } else { 0 }
  quarters = if leans(rounding) { -direction } else { direction }
  tie = if rounding is :half_even { 1 } else { 0 }
  prove push == 2 * one() * halves + grain * quarters
  nudged_landing(high, whole, dividend, divisor, grain, halves, quarters + tie)
  nudged_landing(low, whole, dividend, divisor, grain, halves, quarters - tie)
  if rounding is :half_even {
    keeps_order(high, low + 2, divisor)
    if high == low {
      rounds_to(whole + low, dividend, divisor, rounding)
    } else {
      if (whole + low) % 2 == 0 {
        rounds_to(whole + low, dividend, divisor, rounding)
      } else {
        rounds_to(whole + high, dividend, divisor, rounding)
      }
    }
  } else {
    rounds_to(whole + high, dividend, divisor, rounding)
    rounds_to(whole + low, dividend, divisor, rounding)
  }
}

// A quotient that's clear of every boundary needs no nudge. `slack` is how clear it is.
proof fn clear_quotient_rounds(
  steps: Int,
  whole: Int,
  dividend: Int,
  divisor: Int,
  rounding: Round,
) {
  require divisor > 0

  spec (truth, lean) =
    (true_fraction(whole, dividend, divisor), true_push(rounding, dividend < 0, 0))

  require size_of(4 * (steps * one() - truth) - lean) <= 2 * one() - 5

  claim rounded(dividend, divisor, rounding) == whole + steps

  landing_in_grains(steps, whole, dividend, divisor, lean, 10 * one() - 25)
  prove is_rounded(whole + steps, dividend, divisor, rounding) by { cases rounding, dividend < 0 }
  rounds_to(whole + steps, dividend, divisor, rounding)
}

proof fn agreement_decides(
  steps: Int,
  whole: Int,
  dividend: Int,
  divisor: Int,
  grain: Int,
  doubt: Int,
  rounding: Round,
) {
  require divisor > 0, 0 <= grain < doubt, doubt >= 1000

  spec (truth, push) =
    (true_fraction(whole, dividend, divisor), true_push(rounding, dividend < 0, grain))

  require lands(steps, truth, push, 4 * doubt, doubt), lands(steps, truth, push, -4 * doubt, doubt)

  claim rounded(dividend, divisor, rounding) == whole + steps

  clear_quotient_rounds(steps, whole, dividend, divisor, rounding)
}

proof fn true_fraction_ignores_signs(whole: Int, dividend: Int, divisor: Int) {
  claim true_fraction(whole, -dividend, -divisor) == true_fraction(whole, dividend, divisor)

  // Both sides of the division are negated.
  if divisor != 0 {
    quotient_ignores_signs((dividend - whole * divisor) * one(), divisor)
  }
}

proof fn quotient_ignores_signs(dividend: Int, divisor: Int) {
  require divisor != 0
  claim -dividend / -divisor == dividend / divisor
}

// What `divide` has found, just before it rounds the two ends of its margin.
proof fn ends_land(
  fraction: F64,
  product: Int,
  push: Int,
  margin: F64,
  lower: F64,
  unit_count: Int,
  truth: Int,
  guess: Int,
  doubt: Int,
  wanted_push: Int,
  wanted_margin: Int,
) {
  require floats_follow_ieee(), has_value(fraction, in_53_bits(product + push)), is_number(margin)
  require is_whole(lower, (3 << 51) + unit_count), size_of(unit_count) <= 1 << 48
  require size_of(product - truth) * (1 << 106) <= 155 * size_of(guess) + (6 << 53) * one()
  require size_of(truth) * (1 << 53) <= 13 * size_of(guess) + (5 << 50) * one()
  require is_doubt(doubt, guess), size_of(guess) <= (1 << 96) * one()
  require size_of(4 * push - wanted_push) * (1 << 53) <= 3 * one(),
    size_of(wanted_push) <= 2 * one()
  require size_of(4 * value_of(margin) - wanted_margin) * (1 << 53) <= 3 * one(),
    size_of(wanted_margin) <= 5 * one()

  spec (high, low) = (steps_of(fraction + margin, lower), steps_of(fraction - margin, lower))
  claim is_whole(fraction + margin + lower, (3 << 51) + unit_count + high)
  claim is_whole(fraction - margin + lower, (3 << 51) + unit_count + low)
  claim lands(high, truth, wanted_push, wanted_margin, doubt)
  claim lands(low, truth, wanted_push, -wanted_margin, doubt)
  claim size_of(low) <= 1 << 48

  fraction_errs_by_a_fifth_of_the_doubt(
    product,
    truth,
    guess,
    doubt,
    push,
    wanted_push,
    value_of(margin),
    wanted_margin,
  )
  fraction_errs_by_a_fifth_of_the_doubt(
    product,
    truth,
    guess,
    doubt,
    push,
    wanted_push,
    -value_of(margin),
    -wanted_margin,
  )
  sums_round(fraction, margin)
  sum_counts_steps(fraction + margin, lower, (3 << 51) + unit_count, 1074)
  sum_counts_steps(fraction - margin, lower, (3 << 51) + unit_count, 1074)
}

pub proof fn division_is_right(
  divider: Divider,
  top: Pair,
  dividend: Int,
  bottom: Divisor,
  divisor: Int,
  rounding: Round,
  largest: Int,
) {
  require floats_follow_ieee(), divider.is_for(rounding, largest), largest >= 1
  require top.is_near(dividend), bottom.is_near(divisor)
  claim divider.divide(top, bottom).is_right(dividend, divisor, rounding, largest)

  by = bottom.pair
  inverse = 1.0 / by.high
  guess = top.high * inverse
  if divisor == 0 {
    zero_divisor_spoils(1.0, by.high, top.high, divider.limit)
  } else {
    inverse_is_close(by, divisor)
    guess_is_close(top, dividend, inverse, divisor)
    signs_are_exact(guess)
    comparisons_are_exact(guess.abs(), divider.limit)
    if guess.abs() <= divider.limit {
      guess_bounds_its_quotient(divider, value_of(guess), dividend, divisor, rounding, largest)
      guess_is_corrected(divider, top, dividend, by, divisor, rounding)
    }
  }
}

proof fn guess_is_corrected(
  divider: Divider,
  top: Pair,
  dividend: Int,
  by: Pair,
  divisor: Int,
  rounding: Round,
) {
  spec inverse = 1.0 / by.high
  spec guess = top.high * inverse
  spec signed_dividend = if divisor < 0 { -dividend } else { dividend }

  require floats_follow_ieee(), identical(divider.mode, mode_for(rounding))
  require top.is_near(dividend), by.is_near(divisor), divisor != 0
  require is_number(inverse),
    is_inverse(value_of(inverse), divisor),
    size_of(value_of(inverse)) <= 2 * one()
  require is_number(guess), is_guess(value_of(guess), dividend, divisor)
  require size_of(value_of(guess)) <= (1 << 96) * one(),
    (value_of(guess) < 0) == (signed_dividend < 0)

  spec answer = divider.divide(top, Divisor(by))
  claim if answer.is_sure { answer.words.value() == rounded(dividend, divisor, rounding) }

  (split, mode, grain, doubt) = (Split(guess), mode_for(rounding), inverse.abs(), doubt_of(guess))
  (limb_count, unit_count) = (split.limbs(), split.units())
  whole = limb_count * (1 << 48) + unit_count
  split_is_exact(guess)
  whole_is_close(whole, value_of(guess), dividend, divisor)

  rest = rest_of(top, by, split.whole)
  rest_is_close(top, dividend, by, divisor, split.whole, whole)
  rest_divides_closely(
    whole_part(rest),
    value_of(inverse),
    value_of(guess),
    whole,
    dividend,
    divisor,
  )

  push = mode.directed(grain.mul_add(mode.nudge, mode.lean), guess)
  wanted_push = true_push(rounding, signed_dividend < 0, value_of(grain))
  signs_are_exact(inverse)
  push_is_close(rounding, grain, guess)
  prove size_of(wanted_push) <= 2 * one()
  fraction = rest.mul_add(inverse, push)
  multiples_round(rest, whole_part(rest), inverse, push)

  doubt_is_known(guess)
  tie_is_close(rounding, grain)
  comparisons_are_exact(doubt, grain)
  margin = if doubt <= grain { grain * mode.tie } else { doubt }
  wanted_margin = if not (doubt <= grain) {
    4 * value_of(doubt)
  } else if rounding is :half_even {
    value_of(grain)
  } else {
    0
  }

  (product, truth) = (whole_part(rest) * value_of(inverse), true_fraction(whole, dividend, divisor))
  ends_land(
    fraction,
    product,
    value_of(push),
    margin,
    split.lower,
    unit_count,
    truth,
    value_of(guess),
    value_of(doubt),
    wanted_push,
    wanted_margin,
  )

  (above, below) = (fraction + margin + split.lower, fraction - margin + split.lower)
  (high, low) = (steps_of(fraction + margin, split.lower), steps_of(fraction - margin, split.lower))
  prove answer.words == joined(split.upper, above, below)
  comparisons_are_exact(above, below)
  signs_cancel(dividend, divisor, rounding)
  true_fraction_ignores_signs(whole, dividend, divisor)
  size_of_product(value_of(inverse), divisor)
  if doubt <= grain {
    nudge_decides(
      high,
      low,
      whole,
      signed_dividend,
      size_of(divisor),
      value_of(grain),
      value_of(doubt),
      rounding,
    )
    joining_is_exact(split.upper, limb_count, above, unit_count + high, below, unit_count + low)
  } else if above == below {
    agreement_decides(
      low,
      whole,
      signed_dividend,
      size_of(divisor),
      value_of(grain),
      value_of(doubt),
      rounding,
    )
    joining_is_exact(split.upper, limb_count, above, unit_count + high, below, unit_count + low)
  }
}
