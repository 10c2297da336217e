// Kernels that compute in 64 bits. The recipe's width says that every number here fits, so nothing
// wraps, and only the low word of each operand is read.

import ../arithmetic/exact { rounding_keeps_bounds, size_of }
import ../arithmetic/rounding { Rule, carry_rounds, rule_for }
import ../arithmetic/shortener { Shortener }
import ../arithmetic/wide { SignMask, word }
import ../planning/recipe { Recipe, terms_keep_their_signs }
import ../types/decimal_type { Digits, power_of_ten }
import ./gaps { Gaps }
import ./rows { Rows, is_answer, is_exact }

internal fn run(recipe: Recipe, rows: Rows, edit out: [i128], edit gaps: Gaps) {
  proved require recipe.width == :one_word
  claim rows.are_answered(recipe, out, old gaps, gaps)

  match recipe.operation {
    some(:add) => sums(recipe, rows, 0, edit out, edit gaps)
    some(:subtract) => sums(recipe, rows, -1, edit out, edit gaps)
    some(:multiply) => products(recipe, rows, edit out, edit gaps)
    some(:divide) => quotients(recipe, rows, edit out, edit gaps)
    some(:remainder) => remainders(recipe, rows, edit out, edit gaps)
    none => convert(recipe, rows, edit out, edit gaps)
  }
}

fn convert(recipe: Recipe, rows: Rows, edit out: [i128], edit gaps: Gaps) {
  proved require recipe.width == :one_word, recipe.operation is none
  claim rows.are_answered(recipe, out, old gaps, gaps)

  rescale_each(recipe, rows, edit out, edit gaps, (a, _) => a)
}

fn sums(recipe: Recipe, rows: Rows, right_sign: SignMask, edit out: [i128], edit gaps: Gaps) {
  proved require recipe.width == :one_word, recipe.is_sum(right_sign)
  claim rows.are_answered(recipe, out, old gaps, gaps)

  left_factor = factor(recipe.steps.left_zeros)
  right_factor = factor(recipe.steps.right_zeros) * if right_sign < 0 { -1 } else { 1 }
  rescale_each(recipe, rows, edit out, edit gaps, (a, b) => a *% left_factor +% b *% right_factor)
}

fn products(recipe: Recipe, rows: Rows, edit out: [i128], edit gaps: Gaps) {
  proved require recipe.width == :one_word, recipe.operation is some(:multiply)
  claim rows.are_answered(recipe, out, old gaps, gaps)

  rescale_each(recipe, rows, edit out, edit gaps, (a, b) => a *% b)
}

fn quotients(recipe: Recipe, rows: Rows, edit out: [i128], edit gaps: Gaps) {
  proved require recipe.width == :one_word, recipe.operation is some(:divide)
  claim rows.are_answered(recipe, out, old gaps, gaps)

  left_factor = factor(recipe.steps.left_zeros)
  right_factor = factor(recipe.steps.right_zeros)
  rule = rule_for(recipe.rounding)
  fill(
    recipe,
    rows,
    edit out,
    edit gaps,
    (a, b) => quotient_of(recipe, a, left_factor, b, right_factor, rule),
  )
}

inline fn quotient_of(
  recipe: Recipe,
  a: Int,
  left_factor: Int,
  b: Int,
  right_factor: Int,
  rule: Rule,
) -> Int? {
  spec is_served = recipe.width == :one_word
    and recipe.operation is some(:divide)
    and recipe.scales_by(left_factor, right_factor)
    and rule == rule_for(recipe.rounding)
  claim if is_served { is_answer(recipe, a, b, result) }

  (dividend, divisor) = (magnitude(a *% left_factor), magnitude(b *% right_factor))
  spec (x, y) = (recipe.left_term(a), recipe.right_term(b))
  proof terms_keep_their_signs(recipe, a, b)
  prove if is_served and recipe.admits(a, b) { dividend == size_of(x) and divisor == size_of(y) }
  if divisor == 0 { return none }
  sign = (a ^ b) >> 63
  quotient = dividend / divisor
  carry = rule.cutoff(divisor).carry(quotient, dividend -% quotient *% divisor, sign)
  proof if is_served and recipe.admits(a, b) {
    prove sign == if (a < 0) != (b < 0) { -1 } else { 0 }
    prove dividend -% quotient *% divisor == dividend % divisor
    carry_rounds(recipe.rounding, sign, dividend, divisor, word(quotient), dividend % divisor)
    rounding_keeps_bounds(x, y, recipe.rounding, size_of(x))
  }

  (Int.wrap(quotient +% carry) ^ sign) -% sign
}

fn remainders(recipe: Recipe, rows: Rows, edit out: [i128], edit gaps: Gaps) {
  proved require recipe.width == :one_word, recipe.operation is some(:remainder)
  claim rows.are_answered(recipe, out, old gaps, gaps)

  left_factor = factor(recipe.steps.left_zeros)
  right_factor = factor(recipe.steps.right_zeros)
  rescale_each(recipe, rows, edit out, edit gaps, (a, b) => {
    if b == 0 { return none }
    (a *% left_factor) % (b *% right_factor)
  })
}

// Brings each row's exact answer to the target's scale, and stores it.
inline fn rescale_each(
  recipe: Recipe,
  rows: Rows,
  edit out: [i128],
  edit gaps: Gaps,
  exact: fn(Int, Int) -> Int?,
) {
  proved require recipe.width == :one_word
  proved require every a: Int {
    every b: Int { is_exact(recipe, a, b, exact(a, b)) }
  }

  claim rows.are_answered(recipe, out, old gaps, gaps)

  if recipe.steps.dropped > 0 {
    shortener = Shortener(recipe.steps.dropped, recipe.rounding)
    fill(recipe, rows, edit out, edit gaps, (a, b) => shortener.one_word(try exact(a, b)))
  } else if recipe.steps.padded > 0 {
    padding = factor(recipe.steps.padded)
    fill(recipe, rows, edit out, edit gaps, (a, b) => (try exact(a, b)) *% padding)
  } else {
    fill(recipe, rows, edit out, edit gaps, exact)
  }
}

inline fn fill(
  recipe: Recipe,
  rows: Rows,
  edit out: [i128],
  edit gaps: Gaps,
  answer: fn(Int, Int) -> Int?,
) {
  proved require recipe.width == :one_word
  proved require every a: Int {
    every b: Int { is_answer(recipe, a, b, answer(a, b)) }
  }

  claim rows.are_answered(recipe, out, old gaps, gaps)

  prove every a: i128 {
    every b: i128 { is_answer(recipe, a, b, answer(Int.wrap(a), Int.wrap(b))) }
  } by {
    low_words_are_enough(recipe, a, b, answer(Int.wrap(a), Int.wrap(b)))
  }

  rows.fill(recipe, edit out, edit gaps, (a, b) => i128(try answer(Int.wrap(a), Int.wrap(b))))
}

proof fn low_words_are_enough(recipe: Recipe, a: i128, b: i128, answer: Int?) {
  require recipe.width == :one_word, is_answer(recipe, Int.wrap(a), Int.wrap(b), answer)
  claim is_answer(recipe, a, b, answer)
}

inline fn magnitude(n: Int) -> u64 {
  claim result == size_of(n)

  u64.wrap((n ^ (n >> 63)) -% (n >> 63))
}

fn factor(zeros: Digits) -> Int {
  claim result == pow10(zeros)

  Int(power_of_ten(zeros))
}
