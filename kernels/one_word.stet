// Kernels that compute in 64 bits. The recipe's width says that every number here fits, so nothing
// wraps, and only the low word of each operand is read.

import ../arithmetic/rounding { rule_for }
import ../arithmetic/shortener { Shortener }
import ../planning/recipe { Recipe }
import ../types/decimal_type { Digits, power_of_ten }
import ./rows { Gaps, Rows }

internal fn run(recipe: Recipe, rows: Rows, edit out: [i128], edit gaps: Gaps) {
  match recipe.operation {
    some(:add) => sums(recipe, rows, 1, edit out, edit gaps)
    some(:subtract) => sums(recipe, rows, -1, edit out, edit gaps)
    some(:multiply) => products(recipe, rows, edit out, edit gaps)
    some(:divide) => quotients(recipe, rows, edit out, edit gaps)
    some(:remainder) => remainders(recipe, rows, edit out, edit gaps)
    none => convert(recipe, rows, edit out, edit gaps)
  }
}

fn convert(recipe: Recipe, rows: Rows, edit out: [i128], edit gaps: Gaps) {
  rescale_each(recipe, rows, edit out, edit gaps, (a, _) => a)
}

// `direction` is 1 to add and -1 to subtract.
fn sums(recipe: Recipe, rows: Rows, direction: Int, edit out: [i128], edit gaps: Gaps) {
  left_factor = factor(recipe.steps.left_zeros)
  right_factor = factor(recipe.steps.right_zeros) * direction
  rescale_each(recipe, rows, edit out, edit gaps, (a, b) => a *% left_factor +% b *% right_factor)
}

fn products(recipe: Recipe, rows: Rows, edit out: [i128], edit gaps: Gaps) {
  rescale_each(recipe, rows, edit out, edit gaps, (a, b) => a *% b)
}

fn quotients(recipe: Recipe, rows: Rows, edit out: [i128], edit gaps: Gaps) {
  left_factor = factor(recipe.steps.left_zeros)
  right_factor = factor(recipe.steps.right_zeros)
  rule = rule_for(recipe.rounding)
  fill(recipe, rows, edit out, edit gaps, (a, b) => {
    (dividend, divisor) = (magnitude(a *% left_factor), magnitude(b *% right_factor))
    if divisor == 0 { return none }
    sign = (a ^ b) >> 63
    quotient = dividend / divisor
    carry = rule.cutoff(divisor).carry(quotient, dividend -% quotient *% divisor, sign)
    (Int.wrap(quotient +% carry) ^ sign) -% sign
  })
}

fn remainders(recipe: Recipe, rows: Rows, edit out: [i128], edit gaps: Gaps) {
  left_factor = factor(recipe.steps.left_zeros)
  right_factor = factor(recipe.steps.right_zeros)
  rescale_each(recipe, rows, edit out, edit gaps, (a, b) => {
    if b == 0 { return none }
    (a *% left_factor) % (b *% right_factor)
  })
}

// Brings each row's exact answer to the target's scale, and stores it.
inline fn rescale_each(
  recipe: Recipe,
  rows: Rows,
  edit out: [i128],
  edit gaps: Gaps,
  exact: fn(Int, Int) -> Int?,
) {
  if recipe.steps.dropped > 0 {
    shortener = Shortener(recipe.steps.dropped, recipe.rounding)
    fill(recipe, rows, edit out, edit gaps, (a, b) => shortener.one_word(try exact(a, b)))
  } else if recipe.steps.padded > 0 {
    padding = factor(recipe.steps.padded)
    fill(recipe, rows, edit out, edit gaps, (a, b) => (try exact(a, b)) *% padding)
  } else {
    fill(recipe, rows, edit out, edit gaps, exact)
  }
}

inline fn fill(
  recipe: Recipe,
  rows: Rows,
  edit out: [i128],
  edit gaps: Gaps,
  answer: fn(Int, Int) -> Int?,
) {
  rows.fill(recipe, edit out, edit gaps, (a, b) => i128(try answer(Int.wrap(a), Int.wrap(b))))
}

inline fn magnitude(n: Int) -> u64 { u64.wrap((n ^ (n >> 63)) -% (n >> 63)) }

fn factor(zeros: Digits) -> Int { Int(power_of_ten(zeros)) }
