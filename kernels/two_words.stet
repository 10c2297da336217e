// Kernels that compute in 128 bits. The recipe's width says that every number here fits, so the
// wrapping operators never wrap. They only leave out the checks that the types have made needless.

import ../arithmetic/exact { rounding_keeps_bounds, size_of, size_of_product }
import ../arithmetic/rounding { Rule, rule_for, rule_rounds }
import ../arithmetic/shortener { Shortener }
import ../arithmetic/wide {
  SignMask, U256, is_zero, joint_sign, magnitude_of, sign_of, signed_by, with_sign,
}
import ../planning/recipe { Recipe, terms_keep_their_signs }
import ../types/decimal_type { power_of_ten }
import ./gaps { Gaps }
import ./rows { Rows, is_answer, is_exact }

internal fn run(recipe: Recipe, rows: Rows, edit out: [i128], edit gaps: Gaps) {
  proved require recipe.width == :two_words
  claim rows.are_answered(recipe, out, old gaps, gaps)

  match recipe.operation {
    some(:add) => sums(recipe, rows, 0, edit out, edit gaps)
    some(:subtract) => sums(recipe, rows, -1, edit out, edit gaps)
    some(:multiply) => products(recipe, rows, edit out, edit gaps)
    some(:divide) => quotients(recipe, rows, edit out, edit gaps)
    some(:remainder) => remainders(recipe, rows, edit out, edit gaps)
    none => convert(recipe, rows, edit out, edit gaps)
  }
}

fn convert(recipe: Recipe, rows: Rows, edit out: [i128], edit gaps: Gaps) {
  proved require recipe.width == :two_words, recipe.operation is none
  claim rows.are_answered(recipe, out, old gaps, gaps)

  rescale_each(recipe, rows, edit out, edit gaps, (a, _) => a)
}

// A two-word multiplication takes three of the machine's, so operands that have the same scale get
// loops without any.
fn sums(recipe: Recipe, rows: Rows, right_sign: SignMask, edit out: [i128], edit gaps: Gaps) {
  proved require recipe.width == :two_words, recipe.is_sum(right_sign)
  claim rows.are_answered(recipe, out, old gaps, gaps)

  left_factor = power_of_ten(recipe.steps.left_zeros)
  right_factor = with_sign(power_of_ten(recipe.steps.right_zeros), right_sign)
  prove every a: i128 {
    every b: i128 {
      if recipe.admits(a, b) {
        is_sum_of(recipe, a, left_factor, b, right_factor, right_sign)
      }
    }
  } by {
    terms_add_up(recipe, a, left_factor, b, right_factor, right_sign)
  }

  if left_factor != 1 {
    rescale_each(
      recipe,
      rows,
      edit out,
      edit gaps,
      (a, b) => a *% left_factor +% with_sign(b, right_sign),
    )
  } else if right_factor == 1 {
    rescale_each(recipe, rows, edit out, edit gaps, (a, b) => a +% b)
  } else if right_factor == -1 {
    rescale_each(recipe, rows, edit out, edit gaps, (a, b) => a -% b)
  } else {
    rescale_each(recipe, rows, edit out, edit gaps, (a, b) => a +% b *% right_factor)
  }
}

spec fn is_sum_of(
  recipe: Recipe,
  a: i128,
  left_factor: i128,
  b: i128,
  right_factor: i128,
  right_sign: SignMask,
) -> Bool {
  exact = recipe.exact(a, b)
  if left_factor != 1 {
    a *% left_factor +% with_sign(b, right_sign) == exact
  } else {
    a +% b *% right_factor == exact and a + b * right_factor == exact
  }
}

proof fn terms_add_up(
  recipe: Recipe,
  a: i128,
  left_factor: i128,
  b: i128,
  right_factor: i128,
  right_sign: SignMask,
) {
  require recipe.width == :two_words, recipe.is_sum(right_sign)
  require recipe.scales_by(left_factor, signed_by(right_sign, right_factor))
  claim if recipe.admits(a, b) {
    is_sum_of(recipe, a, left_factor, b, right_factor, right_sign)
  }

  if recipe.admits(a, b) {
    (x, y) = (recipe.left_term(a), signed_by(right_sign, recipe.right_term(b)))
    exact = recipe.exact(a, b)
    prove a *% left_factor == x and b *% right_factor == y and exact == x + y

    size_of_product(exact, pow10(recipe.steps.padded))
    mul_monotonic(1, pow10(recipe.steps.padded), size_of(exact))
    prove size_of(exact) < 1 << 127
    prove left_factor == 1 or recipe.steps.right_zeros == 0
  }
}

fn products(recipe: Recipe, rows: Rows, edit out: [i128], edit gaps: Gaps) {
  proved require recipe.width == :two_words, recipe.operation is some(:multiply)
  claim rows.are_answered(recipe, out, old gaps, gaps)

  rescale_each(recipe, rows, edit out, edit gaps, (a, b) => a *% b)
}

fn quotients(recipe: Recipe, rows: Rows, edit out: [i128], edit gaps: Gaps) {
  proved require recipe.width == :two_words, recipe.operation is some(:divide)
  claim rows.are_answered(recipe, out, old gaps, gaps)

  left_factor = power_of_ten(recipe.steps.left_zeros)
  right_factor = power_of_ten(recipe.steps.right_zeros)
  rule = rule_for(recipe.rounding)
  rows.fill(
    recipe,
    edit out,
    edit gaps,
    (a, b) => quotient_of(recipe, a, left_factor, b, right_factor, rule),
  )
}

inline fn quotient_of(
  recipe: Recipe,
  a: i128,
  left_factor: i128,
  b: i128,
  right_factor: i128,
  rule: Rule,
) -> i128? {
  spec is_served = recipe.width == :two_words
    and recipe.operation is some(:divide)
    and recipe.scales_by(left_factor, right_factor)
    and rule == rule_for(recipe.rounding)
  claim never panics
  claim terminates
  claim if is_served { is_answer(recipe, a, b, result) }

  divisor = magnitude_of(b *% right_factor)
  spec (x, y) = (recipe.left_term(a), recipe.right_term(b))
  proof terms_keep_their_signs(recipe, a, b)
  prove if is_served and recipe.admits(a, b) { a *% left_factor == x and b *% right_factor == y }
  if is_zero(divisor) { return none }
  sign = joint_sign(a, b)
  (quotient, remainder) = U256 { low: magnitude_of(a *% left_factor) }.divide(divisor)
  proof if is_served and recipe.admits(a, b) {
    mul_monotonic(1, size_of(y), quotient.value())
    rule_rounds(recipe.rounding, sign, size_of(x), divisor, quotient, remainder)
    rounding_keeps_bounds(x, y, recipe.rounding, size_of(x))
  }

  with_sign(rule.rounded(quotient, remainder, divisor, sign).wrap_to_i128(), sign)
}

fn remainders(recipe: Recipe, rows: Rows, edit out: [i128], edit gaps: Gaps) {
  proved require recipe.width == :two_words, recipe.operation is some(:remainder)
  claim rows.are_answered(recipe, out, old gaps, gaps)

  left_factor = power_of_ten(recipe.steps.left_zeros)
  right_factor = power_of_ten(recipe.steps.right_zeros)
  rescale_each(
    recipe,
    rows,
    edit out,
    edit gaps,
    (a, b) => remainder_of(recipe, a, left_factor, b, right_factor),
  )
}

inline fn remainder_of(
  recipe: Recipe,
  a: i128,
  left_factor: i128,
  b: i128,
  right_factor: i128,
) -> i128? {
  spec is_served = recipe.width == :two_words
    and recipe.operation is some(:remainder)
    and recipe.scales_by(left_factor, right_factor)
  claim never panics
  claim terminates
  claim if is_served { is_exact(recipe, a, b, result) }

  divisor = magnitude_of(b *% right_factor)
  spec (x, y) = (recipe.left_term(a), recipe.right_term(b))
  proof terms_keep_their_signs(recipe, a, b)
  prove if is_served and recipe.admits(a, b) { a *% left_factor == x and b *% right_factor == y }
  if is_zero(divisor) { return none }
  (_quotient, remainder) = U256 { low: magnitude_of(a *% left_factor) }.divide(divisor)
  proof if is_served and recipe.admits(a, b) {
    division_is_unique(size_of(x), size_of(y), _quotient.value(), remainder.value())
  }

  with_sign(remainder.wrap_to_i128(), sign_of(a))
}

// Brings each row's exact answer to the target's scale, and stores it.
inline fn rescale_each(
  recipe: Recipe,
  rows: Rows,
  edit out: [i128],
  edit gaps: Gaps,
  exact: fn(i128, i128) -> i128?,
) {
  proved require recipe.width == :two_words
  proved require every a: i128 {
    every b: i128 { is_exact(recipe, a, b, exact(a, b)) }
  }

  claim rows.are_answered(recipe, out, old gaps, gaps)

  if recipe.steps.dropped > 0 {
    shortener = Shortener(recipe.steps.dropped, recipe.rounding)
    rows.fill(recipe, edit out, edit gaps, (a, b) => shortener.two_words(try exact(a, b)))
  } else if recipe.steps.padded > 0 {
    padding = power_of_ten(recipe.steps.padded)
    prove every a: i128 {
      every b: i128 { is_answer(recipe, a, b, padded(exact(a, b), padding)) }
    } by {
      padding_answers(recipe, a, b, exact(a, b), padding)
    }

    rows.fill(recipe, edit out, edit gaps, (a, b) => padded(exact(a, b), padding))
  } else {
    rows.fill(recipe, edit out, edit gaps, exact)
  }
}

inline fn padded(exact: i128?, padding: i128) -> i128? { (try exact) *% padding }

proof fn padding_answers(recipe: Recipe, a: i128, b: i128, exact: i128?, padding: i128) {
  require recipe.width == :two_words, recipe.steps.dropped == 0, is_exact(recipe, a, b, exact)
  require padding == pow10(recipe.steps.padded)
  claim is_answer(recipe, a, b, padded(exact, padding))
}
