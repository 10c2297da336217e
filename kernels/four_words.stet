// Kernels that compute in 256 bits, which is enough for any types. An exact answer is held as a
// magnitude and a sign.

import u128 { U128 }
import ../arithmetic/rounding { rule_for }
import ../arithmetic/shortener { Shortener }
import ../arithmetic/wide {
  SignMask, U256, is_zero, joint_sign, magnitude_of, multiply, sign_of, with_sign, word,
}
import ../planning/recipe { Recipe }
import ../types/decimal_type { Digits, max_precision, power_of_ten }
import ./rows { Gaps, Rows }

data Exact { magnitude: U256, sign: SignMask }

internal fn run(recipe: Recipe, rows: Rows, edit out: [i128], edit gaps: Gaps) {
  match recipe.operation {
    some(:add) => sums(recipe, rows, 0, edit out, edit gaps)
    some(:subtract) => sums(recipe, rows, -1, edit out, edit gaps)
    some(:multiply) => products(recipe, rows, edit out, edit gaps)
    some(:divide) => quotients(recipe, rows, edit out, edit gaps)
    some(:remainder) => remainders(recipe, rows, edit out, edit gaps)
    none => convert(recipe, rows, edit out, edit gaps)
  }
}

fn convert(recipe: Recipe, rows: Rows, edit out: [i128], edit gaps: Gaps) {
  rescale_each(recipe, rows, edit out, edit gaps, (a, _) => Exact {
    magnitude: U256 { low: magnitude_of(a) },
    sign: sign_of(a),
  })
}

fn sums(recipe: Recipe, rows: Rows, right_sign: SignMask, edit out: [i128], edit gaps: Gaps) {
  if recipe.steps.left_zeros == 0 and recipe.steps.right_zeros == 0 {
    rescale_each(
      recipe,
      rows,
      edit out,
      edit gaps,
      (a, b) => plain_sum(a, with_sign(b, right_sign)),
    )
    return
  }

  left_factor = factor(recipe.steps.left_zeros)
  right_factor = factor(recipe.steps.right_zeros)
  rescale_each(recipe, rows, edit out, edit gaps, (a, b) => {
    sum = scaled(a, left_factor).wrapping_add(scaled(with_sign(b, right_sign), right_factor))
    Exact { magnitude: sum.with_sign(sum.sign()), sign: sum.sign() }
  })
}

// The sum can be too large for an i128, but its magnitude fits in two words. Its sign is the
// operands' if they agree, and otherwise it can't have wrapped.
inline fn plain_sum(a: i128, b: i128) -> Exact {
  sum = a +% b
  sign = (sign_of(a) & sign_of(b)) | (joint_sign(a, b) & sign_of(sum))
  Exact { magnitude: U256 { low: u128.wrap(with_sign(sum, sign)) }, sign }
}

fn products(recipe: Recipe, rows: Rows, edit out: [i128], edit gaps: Gaps) {
  rescale_each(recipe, rows, edit out, edit gaps, (a, b) => Exact {
    magnitude: multiply(magnitude_of(a), magnitude_of(b)),
    sign: joint_sign(a, b),
  })
}

fn quotients(recipe: Recipe, rows: Rows, edit out: [i128], edit gaps: Gaps) {
  // A dividend can need up to 76 zeros, which it gets in two goes.
  early_zeros = max(recipe.steps.left_zeros - max_precision, 0)
  early_factor = factor(early_zeros)
  left_factor = factor(recipe.steps.left_zeros - early_zeros)
  right_factor = factor(recipe.steps.right_zeros)
  rule = rule_for(recipe.rounding)
  rows.fill(recipe, edit out, edit gaps, (a, b) => {
    if b == 0 { return none }
    sign = joint_sign(a, b)
    var magnitude = magnitude_of(a)

    // If this outgrows two words, 38 more zeros make it too large for any divisor to bring back.
    if early_zeros > 0 { magnitude = try narrowed(multiply(magnitude, early_factor)) }
    dividend = multiply(magnitude, left_factor)
    divisor = narrowed(multiply(magnitude_of(b), right_factor)) else {
      // Only one side gets zeros, so the dividend is less than half of this divisor.
      return with_sign(i128(rule.cutoff(4).carry(0, u64(a != 0), sign)), sign)
    }

    if not dividend.high.less(divisor) { return none }
    (quotient, remainder) = dividend.divide(divisor)

    // Rounding up mustn't wrap a quotient that's already too large.
    if quotient.high >= 1 << 63 { return none }
    signed(rule.rounded(quotient, remainder, divisor, sign), sign)
  })
}

fn remainders(recipe: Recipe, rows: Rows, edit out: [i128], edit gaps: Gaps) {
  left_factor = factor(recipe.steps.left_zeros)
  right_factor = factor(recipe.steps.right_zeros)
  rescale_each(recipe, rows, edit out, edit gaps, (a, b) => {
    if b == 0 { return none }
    magnitude =
      remainder_of(multiply(magnitude_of(a), left_factor), multiply(magnitude_of(b), right_factor))
    Exact { magnitude, sign: sign_of(a) }
  })
}

// Only one side gets zeros, so a divisor of more than two words is larger than the dividend.
fn remainder_of(dividend: U256, long_divisor: U256) -> U256 {
  divisor = narrowed(long_divisor) else return dividend
  high = if dividend.high.less(divisor) {
    dividend.high
  } else {
    U256 { low: dividend.high }.divide(divisor).1
  }

  U256 { low: U256 { high, low: dividend.low }.divide(divisor).1 }
}

// Brings each row's exact answer to the target's scale, and stores it.
inline fn rescale_each(
  recipe: Recipe,
  rows: Rows,
  edit out: [i128],
  edit gaps: Gaps,
  exact: fn(i128, i128) -> Exact?,
) {
  dropped = recipe.steps.dropped
  if dropped > max_precision {
    first = Shortener(max_precision, :down)
    second = Shortener(dropped - max_precision, recipe.rounding)
    rows.fill(
      recipe,
      edit out,
      edit gaps,
      (a, b) => shortened_twice(try exact(a, b), first, second),
    )
  } else if dropped > 0 {
    shortener = Shortener(dropped, recipe.rounding)
    rows.fill(recipe, edit out, edit gaps, (a, b) => {
      answer = try exact(a, b)
      signed(try shortener.four_words(answer.magnitude, answer.sign), answer.sign)
    })
  } else if recipe.steps.padded > 0 {
    padding = factor(recipe.steps.padded)
    rows.fill(recipe, edit out, edit gaps, (a, b) => {
      answer = try exact(a, b)
      signed(try narrowed(multiply(try narrowed(answer.magnitude), padding)), answer.sign)
    })
  } else {
    rows.fill(recipe, edit out, edit gaps, (a, b) => {
      answer = try exact(a, b)
      signed(try narrowed(answer.magnitude), answer.sign)
    })
  }
}

// Drops more digits than one Shortener can, and still rounds only once. A last digit of 0 or 5 is
// the only kind that can look exact or like a tie, so it's raised by one if anything came after it.
fn shortened_twice(answer: Exact, first: Shortener, second: Shortener) -> i128? {
  (quotient, remainder) = try first.divide(answer.magnitude)
  kept = try signed(quotient, 0)
  second.two_words(with_sign(kept + i128(not is_zero(remainder) and kept % 5 == 0), answer.sign))
}

// Multiplies in two's complement. Read as unsigned, a negative `n` is 2^128 too large.
inline fn scaled(n: i128, by: U128) -> U256 {
  product = multiply(u128.wrap(n), by)
  U256 { ..product, high: product.high.wrapping_sub(by.bit_and(u128.wrap(sign_of(n)))) }
}

inline fn narrowed(n: U256) -> U128? {
  if is_zero(n.high) { n.low } else { none }
}

inline fn signed(magnitude: U128, sign: SignMask) -> i128? {
  units = magnitude.wrap_to_i128()
  if units >= 0 { with_sign(units, sign) } else { none }
}

fn factor(zeros: Digits) -> U128 { u128.wrap(power_of_ten(zeros)) }
