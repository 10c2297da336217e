// Kernels that compute in 128 bits. The recipe's width says that every number here fits, so the
// wrapping operators never wrap. They only leave out the checks that the types have made needless.

import ../arithmetic/rounding { rule_for }
import ../arithmetic/shortener { Shortener }
import ../arithmetic/wide { U256, joint_sign, magnitude_of, sign_of, with_sign }
import ../planning/recipe { Recipe }
import ../types/decimal_type { power_of_ten }
import ./rows { Gaps, Rows }

internal fn run(recipe: Recipe, rows: Rows, edit out: [i128], edit gaps: Gaps) {
  match recipe.operation {
    some(:add) => sums(recipe, rows, 1, edit out, edit gaps)
    some(:subtract) => sums(recipe, rows, -1, edit out, edit gaps)
    some(:multiply) => products(recipe, rows, edit out, edit gaps)
    some(:divide) => quotients(recipe, rows, edit out, edit gaps)
    some(:remainder) => remainders(recipe, rows, edit out, edit gaps)
    none => convert(recipe, rows, edit out, edit gaps)
  }
}

fn convert(recipe: Recipe, rows: Rows, edit out: [i128], edit gaps: Gaps) {
  rescale_each(recipe, rows, edit out, edit gaps, (a, _) => a)
}

// `direction` is 1 to add and -1 to subtract. A two-word multiplication takes three of the
// machine's, so operands that have the same scale get loops without any.
fn sums(recipe: Recipe, rows: Rows, direction: Int, edit out: [i128], edit gaps: Gaps) {
  left_factor = power_of_ten(recipe.steps.left_zeros)
  right_factor = power_of_ten(recipe.steps.right_zeros) * direction
  if left_factor != 1 {
    rescale_each(
      recipe,
      rows,
      edit out,
      edit gaps,
      (a, b) => a *% left_factor +% with_sign(b, direction >> 1),
    )
  } else if right_factor == 1 {
    rescale_each(recipe, rows, edit out, edit gaps, (a, b) => a +% b)
  } else if right_factor == -1 {
    rescale_each(recipe, rows, edit out, edit gaps, (a, b) => a -% b)
  } else {
    rescale_each(recipe, rows, edit out, edit gaps, (a, b) => a +% b *% right_factor)
  }
}

fn products(recipe: Recipe, rows: Rows, edit out: [i128], edit gaps: Gaps) {
  rescale_each(recipe, rows, edit out, edit gaps, (a, b) => a *% b)
}

fn quotients(recipe: Recipe, rows: Rows, edit out: [i128], edit gaps: Gaps) {
  left_factor = power_of_ten(recipe.steps.left_zeros)
  right_factor = power_of_ten(recipe.steps.right_zeros)
  rule = rule_for(recipe.rounding)
  rows.fill(recipe, edit out, edit gaps, (a, b) => {
    if b == 0 { return none }
    sign = joint_sign(a, b)
    divisor = magnitude_of(b *% right_factor)
    (quotient, remainder) = U256 { low: magnitude_of(a *% left_factor) }.divide(divisor)
    with_sign(rule.rounded(quotient, remainder, divisor, sign).wrap_to_i128(), sign)
  })
}

fn remainders(recipe: Recipe, rows: Rows, edit out: [i128], edit gaps: Gaps) {
  left_factor = power_of_ten(recipe.steps.left_zeros)
  right_factor = power_of_ten(recipe.steps.right_zeros)
  rescale_each(recipe, rows, edit out, edit gaps, (a, b) => {
    if b == 0 { return none }
    (_, remainder) =
      U256 { low: magnitude_of(a *% left_factor) }.divide(magnitude_of(b *% right_factor))
    with_sign(remainder.wrap_to_i128(), sign_of(a))
  })
}

// Brings each row's exact answer to the target's scale, and stores it.
inline fn rescale_each(
  recipe: Recipe,
  rows: Rows,
  edit out: [i128],
  edit gaps: Gaps,
  exact: fn(i128, i128) -> i128?,
) {
  if recipe.steps.dropped > 0 {
    shortener = Shortener(recipe.steps.dropped, recipe.rounding)
    rows.fill(recipe, edit out, edit gaps, (a, b) => shortener.two_words(try exact(a, b)))
  } else if recipe.steps.padded > 0 {
    padding = power_of_ten(recipe.steps.padded)
    rows.fill(recipe, edit out, edit gaps, (a, b) => (try exact(a, b)) *% padding)
  } else {
    rows.fill(recipe, edit out, edit gaps, exact)
  }
}
