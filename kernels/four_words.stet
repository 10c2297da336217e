// Kernels that compute in 256 bits, which is enough for any types. An exact answer is held as a
// magnitude and a sign.

import u128 { U128 }
import ../arithmetic/exact {
  is_rounded, product_is_bounded, rounded, rounded_follows_the_mode, rounding_keeps_bounds,
  rounds_to, size_of, size_of_product,
}
import ../arithmetic/rounding { Rule, carry_by_quarters_rounds, rule_for }
import ../arithmetic/shortener { Shortener }
import ../arithmetic/wide {
  SignMask, U256, is_division, is_sign, is_zero, joint_sign, magnitude_of, multiply, sign_of,
  signed_by, with_sign, word,
}
import ../planning/overflow { beyond_38_digits }
import ../planning/recipe { Recipe, terms_keep_their_signs }
import ../types/decimal_type { max_precision }
import ./gaps { Gaps }
import ./magnitudes { factor, is_result, narrowed, rounded_quotient, signed }
import ./rows { Rows, is_answer, is_exact }

type Exact { magnitude: U256, sign: SignMask }
  claim is_sign(@sign)

spec fn Exact.value(self) -> Int { signed_by(@sign, @magnitude.value()) }

spec fn value_of(exact: Exact?) -> Int? {
  if exact is some(found) { found.value() } else { none }
}

internal fn run(recipe: Recipe, rows: Rows, edit out: [i128], edit gaps: Gaps) {
  claim rows.are_answered(recipe, out, old gaps, gaps)

  match recipe.operation {
    some(:add) => sums(recipe, rows, 0, edit out, edit gaps)
    some(:subtract) => sums(recipe, rows, -1, edit out, edit gaps)
    some(:multiply) => products(recipe, rows, edit out, edit gaps)
    some(:divide) => quotients(recipe, rows, edit out, edit gaps)
    some(:remainder) => remainders(recipe, rows, edit out, edit gaps)
    none => convert(recipe, rows, edit out, edit gaps)
  }
}

fn convert(recipe: Recipe, rows: Rows, edit out: [i128], edit gaps: Gaps) {
  proved require recipe.operation is none
  claim rows.are_answered(recipe, out, old gaps, gaps)

  rescale_each(recipe, rows, edit out, edit gaps, (a, _) => Exact {
    magnitude: U256 { low: magnitude_of(a) },
    sign: sign_of(a),
  })
}

fn sums(recipe: Recipe, rows: Rows, right_sign: SignMask, edit out: [i128], edit gaps: Gaps) {
  proved require recipe.is_sum(right_sign)
  claim rows.are_answered(recipe, out, old gaps, gaps)

  if recipe.steps.left_zeros == 0 and recipe.steps.right_zeros == 0 {
    rescale_each(
      recipe,
      rows,
      edit out,
      edit gaps,
      (a, b) => plain_sum_of(recipe, a, b, right_sign),
    )
    return
  }

  left_factor = factor(recipe.steps.left_zeros)
  right_factor = factor(recipe.steps.right_zeros)
  rescale_each(
    recipe,
    rows,
    edit out,
    edit gaps,
    (a, b) => scaled_sum_of(recipe, a, left_factor, b, right_factor, right_sign),
  )
}

inline fn plain_sum_of(recipe: Recipe, a: i128, b: i128, right_sign: SignMask) -> Exact {
  spec is_served =
    recipe.is_sum(right_sign) and recipe.steps.left_zeros == 0 and recipe.steps.right_zeros == 0
  claim if is_served { is_exact(recipe, a, b, result.value()) }

  plain_sum(a, with_sign(b, right_sign))
}

inline fn scaled_sum_of(
  recipe: Recipe,
  a: i128,
  left_factor: U128,
  b: i128,
  right_factor: U128,
  right_sign: SignMask,
) -> Exact {
  spec is_served = recipe.is_sum(right_sign)
    and recipe.scales_by(left_factor.value(), right_factor.value())
    and max(left_factor.value(), right_factor.value()) <= beyond_38_digits()
  claim if is_served { is_exact(recipe, a, b, result.value()) }

  scaled_sum(a, left_factor, with_sign(b, right_sign), right_factor)
}

inline fn scaled_sum(a: i128, left_factor: U128, b: i128, right_factor: U128) -> Exact {
  spec exact = a * left_factor.value() + b * right_factor.value()
  spec largest = max(max(size_of(a), size_of(b)), max(left_factor.value(), right_factor.value()))
  claim if largest <= beyond_38_digits() { result.value() == exact }

  proof if largest <= beyond_38_digits() {
    product_is_bounded(a, beyond_38_digits(), left_factor.value(), beyond_38_digits())
    product_is_bounded(b, beyond_38_digits(), right_factor.value(), beyond_38_digits())
  }

  sum = scaled(a, left_factor).wrapping_add(scaled(b, right_factor))
  Exact { magnitude: sum.with_sign(sum.sign()), sign: sum.sign() }
}

// The sum can be too large for an i128, but its magnitude fits in two words. Its sign is the
// operands' if they agree, and otherwise it can't have wrapped.
inline fn plain_sum(a: i128, b: i128) -> Exact {
  claim if a > i128.min_value() { result.value() == a + b }

  sum = a +% b
  sign = (sign_of(a) & sign_of(b)) | (joint_sign(a, b) & sign_of(sum))
  Exact { magnitude: U256 { low: u128.wrap(with_sign(sum, sign)) }, sign }
}

fn products(recipe: Recipe, rows: Rows, edit out: [i128], edit gaps: Gaps) {
  proved require recipe.operation is some(:multiply)
  claim rows.are_answered(recipe, out, old gaps, gaps)

  rescale_each(recipe, rows, edit out, edit gaps, (a, b) => product_of(a, b))
}

inline fn product_of(a: i128, b: i128) -> Exact {
  claim result.value() == a * b

  Exact { magnitude: multiply(magnitude_of(a), magnitude_of(b)), sign: joint_sign(a, b) }
}

// A dividend can need up to 76 zeros, which it gets in two goes.
data Division {
  has_early_zeros: Bool,
  early_factor: U128,
  left_factor: U128,
  right_factor: U128,
  rule: Rule,
}

spec fn Division.follows(self, recipe: Recipe) -> Bool {
  recipe.scales_by(@early_factor.value() * @left_factor.value(), @right_factor.value())
    and @rule == rule_for(recipe.rounding)
    and if @has_early_zeros {
      recipe.steps.left_zeros > 0 and @left_factor.value() == beyond_38_digits()
    } else {
      @early_factor.value() == 1
    }
}

fn quotients(recipe: Recipe, rows: Rows, edit out: [i128], edit gaps: Gaps) {
  proved require recipe.operation is some(:divide)
  claim rows.are_answered(recipe, out, old gaps, gaps)

  early_zeros = max(recipe.steps.left_zeros - max_precision, 0)
  division = Division {
    has_early_zeros: early_zeros > 0,
    early_factor: factor(early_zeros),
    left_factor: factor(recipe.steps.left_zeros - early_zeros),
    right_factor: factor(recipe.steps.right_zeros),
    rule: rule_for(recipe.rounding),
  }

  proof pow10_of_sum(early_zeros, recipe.steps.left_zeros - early_zeros)
  prove division.follows(recipe) by { cases early_zeros > 0 }
  rows.fill(recipe, edit out, edit gaps, (a, b) => division.quotient_of(recipe, a, b))
}

inline fn Division.quotient_of(self, recipe: Recipe, a: i128, b: i128) -> i128? {
  spec is_served = recipe.operation is some(:divide) and @follows(recipe)
  claim never panics
  claim terminates
  claim if is_served { is_answer(recipe, a, b, result) }

  if b == 0 { return none }
  sign = joint_sign(a, b)
  var magnitude = magnitude_of(a)
  spec (x, y) = (recipe.left_term(a), recipe.right_term(b))
  proof if is_served {
    terms_keep_their_signs(recipe, a, b)
    rounding_keeps_bounds(x, y, recipe.rounding, 1 << 127)
    prove size_of(x) == size_of(a) * @early_factor.value() * @left_factor.value()
  }

  // If this outgrows two words, 38 more zeros make it too large for any divisor to bring back.
  if @has_early_zeros { magnitude = try narrowed(multiply(magnitude, @early_factor)) }
  dividend = multiply(magnitude, @left_factor)
  prove if is_served { dividend.value() == size_of(x) }
  divisor = narrowed(multiply(magnitude_of(b), @right_factor)) else {
    // Only one side gets zeros, so the dividend is less than half of this divisor.
    proof if is_served and recipe.admits(a, b) {
      prove size_of(x) == size_of(a)
      carry_by_quarters_rounds(
        recipe.rounding,
        sign,
        size_of(x),
        size_of(y),
        u128.zero,
        size_of(x),
        u64(a != 0),
      )
    }

    return with_sign(i128(@rule.cutoff(4).carry(0, u64(a != 0), sign)), sign)
  }

  rounded_quotient(dividend, divisor, sign, @rule, proof_only(recipe.rounding))
}

fn remainders(recipe: Recipe, rows: Rows, edit out: [i128], edit gaps: Gaps) {
  proved require recipe.operation is some(:remainder)
  claim rows.are_answered(recipe, out, old gaps, gaps)

  left_factor = factor(recipe.steps.left_zeros)
  right_factor = factor(recipe.steps.right_zeros)
  rescale_each(
    recipe,
    rows,
    edit out,
    edit gaps,
    (a, b) => scaled_remainder(recipe, a, left_factor, b, right_factor),
  )
}

inline fn scaled_remainder(
  recipe: Recipe,
  a: i128,
  left_factor: U128,
  b: i128,
  right_factor: U128,
) -> Exact? {
  spec is_served = recipe.operation is some(:remainder)
    and recipe.scales_by(left_factor.value(), right_factor.value())
  claim never panics
  claim terminates
  claim if is_served { is_exact(recipe, a, b, value_of(result)) }

  proof terms_keep_their_signs(recipe, a, b)
  magnitude = try remainder_of(
    multiply(magnitude_of(a), left_factor),
    multiply(magnitude_of(b), right_factor),
  )
  Exact { magnitude, sign: sign_of(a) }
}

// Only one side gets zeros, so a divisor of more than two words is larger than the dividend.
fn remainder_of(dividend: U256, long_divisor: U256) -> U256? {
  spec top = dividend.value()
  spec bottom = long_divisor.value()
  claim never panics
  claim terminates
  claim (result is none) == (bottom == 0)
  claim if result is some(found) and min(top, bottom) < 1 << 128 { found.value() == top % bottom }

  divisor = narrowed(long_divisor) else return dividend
  if is_zero(divisor) { return none }
  high = if dividend.high.less(divisor) {
    dividend.high
  } else {
    U256 { low: dividend.high }.divide(divisor).1
  }

  (_quotient, remainder) = U256 { high, low: dividend.low }.divide(divisor)
  proof {
    above = if dividend.high.less(divisor) {
      0
    } else {
      U256 { low: dividend.high }.divide(divisor).0.value()
    }

    division_is_unique(top, bottom, above * (1 << 128) + _quotient.value(), remainder.value())
  }

  U256 { low: remainder }
}

// Brings each row's exact answer to the target's scale, and stores it.
inline fn rescale_each(
  recipe: Recipe,
  rows: Rows,
  edit out: [i128],
  edit gaps: Gaps,
  exact: fn(i128, i128) -> Exact?,
) {
  proved require every a: i128 {
    every b: i128 { is_exact(recipe, a, b, value_of(exact(a, b))) }
  }

  claim rows.are_answered(recipe, out, old gaps, gaps)

  dropped = recipe.steps.dropped
  if dropped > max_precision {
    first = Shortener(max_precision, :down)
    second = Shortener(dropped - max_precision, recipe.rounding)
    proof pow10_of_sum(max_precision, dropped - max_precision)
    prove second.power() == 10 * pow10(dropped - max_precision - 1)
    rows.fill(
      recipe,
      edit out,
      edit gaps,
      (a, b) => shortened_twice(try exact(a, b), first, second),
    )
  } else if dropped > 0 {
    shortener = Shortener(dropped, recipe.rounding)
    rows.fill(recipe, edit out, edit gaps, (a, b) => shortened(try exact(a, b), shortener))
  } else if recipe.steps.padded > 0 {
    padding = factor(recipe.steps.padded)
    rows.fill(recipe, edit out, edit gaps, (a, b) => padded(try exact(a, b), padding))
  } else {
    rows.fill(recipe, edit out, edit gaps, (a, b) => unchanged(try exact(a, b)))
  }
}

inline fn unchanged(answer: Exact) -> i128? {
  claim is_result(result, answer.value())

  signed(try narrowed(answer.magnitude), answer.sign)
}

inline fn padded(answer: Exact, padding: U128) -> i128? {
  claim if padding.value() >= 1 { is_result(result, answer.value() * padding.value()) }

  signed(try narrowed(multiply(try narrowed(answer.magnitude), padding)), answer.sign)
}

inline fn shortened(answer: Exact, shortener: Shortener) -> i128? {
  claim is_result(result, rounded(answer.value(), shortener.power(), shortener.mode()))

  proof rounding_keeps_bounds(answer.value(), shortener.power(), shortener.mode(), 1 << 127)
  signed(try shortener.four_words(answer.magnitude, answer.sign), answer.sign)
}

// Drops more digits than one Shortener can, and still rounds only once. A last digit of 0 or 5 is
// the only kind that can look exact or like a tie, so it's raised by one if anything came after it.
fn shortened_twice(answer: Exact, first: Shortener, second: Shortener) -> i128? {
  spec is_served = first.power() == beyond_38_digits()
    and second.power() % 10 == 0
    and size_of(answer.value()) <= beyond_38_digits() * beyond_38_digits()
  claim if is_served {
    result == some(rounded(answer.value(), first.power() * second.power(), second.mode()))
  }

  (quotient, remainder) = try first.divide(answer.magnitude)
  kept = try signed(quotient, 0)
  proof if is_served {
    last_digit_remembers(answer.sign, quotient, remainder, second.power(), second.mode())
  }

  second.two_words(with_sign(kept + i128(not is_zero(remainder) and kept % 5 == 0), answer.sign))
}

proof fn last_digit_remembers(
  sign: Int,
  first: U128,
  dropped: U128,
  divisor: Int,
  rounding: Round,
) {
  require dropped.value() < beyond_38_digits(), divisor > 0, divisor % 10 == 0

  spec (kept, rest) = (first.value(), dropped.value())
  spec marked = signed_by(sign, if rest > 0 and kept % 5 == 0 { kept + 1 } else { kept })
  spec whole = signed_by(sign, kept * beyond_38_digits() + rest)
  claim rounded(whole, beyond_38_digits() * divisor, rounding) == rounded(marked, divisor, rounding)

  quotient = rounded(marked, divisor, rounding)
  rounded_follows_the_mode(marked, divisor, rounding)
  error = quotient * divisor - signed_by(sign, kept)
  prove quotient * divisor == 10 * (quotient * (divisor / 10))
  prove (error % 5 == 0) == (kept % 5 == 0)
  fifths_keep_their_side(error, signed_by(sign, rest), 0)
  fifths_keep_their_side(error, signed_by(sign, rest), divisor)
  fifths_keep_their_side(error, signed_by(sign, rest), divisor / 2)
  fifths_keep_their_side(error, signed_by(sign, rest), -divisor / 2)
  prove quotient * divisor - marked == marked_error(error, signed_by(sign, rest))
  prove quotient * (beyond_38_digits() * divisor) - whole
    == error * beyond_38_digits() - signed_by(sign, rest)
  prove (whole < 0) == (marked < 0)
  prove is_rounded(quotient, whole, beyond_38_digits() * divisor, rounding)
  rounds_to(quotient, whole, beyond_38_digits() * divisor, rounding)
}

spec fn marked_error(error: Int, rest: Int) -> Int {
  opaque

  if rest == 0 or error % 5 != 0 { error } else if rest > 0 { error - 1 } else { error + 1 }
}

// Every boundary of a rounding is a multiple of 5, so the mark and the rest are on one side of it.
proof fn fifths_keep_their_side(error: Int, rest: Int, boundary: Int) {
  require size_of(rest) < beyond_38_digits(), boundary % 5 == 0

  spec beyond = (error - boundary) * beyond_38_digits() - rest
  claim (marked_error(error, rest) < boundary) == (beyond < 0)
  claim (marked_error(error, rest) > boundary) == (beyond > 0)
}

// Multiplies in two's complement. Read as unsigned, a negative `n` is 2^128 too large.
inline fn scaled(n: i128, by: U128) -> U256 {
  spec exact = n * by.value()
  claim result.value() == if exact < 0 { exact + (1 << 256) } else { exact }

  product = multiply(u128.wrap(n), by)
  prove by.bit_and(u128.wrap(sign_of(n))).value() == if n < 0 { by.value() } else { 0 }
  U256 { ..product, high: product.high.wrapping_sub(by.bit_and(u128.wrap(sign_of(n)))) }
}
