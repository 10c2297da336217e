// Kernels that compute in 64 bits. The recipe's width says that every number here fits, so nothing
// wraps, and only the low word of each operand is read.

import ../arithmetic/rounding { rule_for }
import ../arithmetic/shortener { Shortener }
import ../planning/recipe { Recipe }
import ../planning/result_type { Operation }
import ../types/decimal_type { Digits, power_of_ten }
import ./results { Results }

internal fn run(
  operation: Operation,
  recipe: Recipe,
  left: [i128],
  right: [i128],
  edit out: Results,
) {
  match operation {
    :add => sums(recipe, left, right, 1, edit out)
    :subtract => sums(recipe, left, right, -1, edit out)
    :multiply => products(recipe, left, right, edit out)
    :divide => quotients(recipe, left, right, edit out)
    :remainder => remainders(recipe, left, right, edit out)
  }
}

internal fn convert(recipe: Recipe, values: [i128], edit out: Results) {
  rescale_each(recipe, values, values, edit out, (a, _) => a)
}

// `direction` is 1 to add and -1 to subtract.
fn sums(recipe: Recipe, left: [i128], right: [i128], direction: Int, edit out: Results) {
  left_factor = factor(recipe.steps.left_zeros)
  right_factor = factor(recipe.steps.right_zeros) * direction
  rescale_each(recipe, left, right, edit out, (a, b) => a *% left_factor +% b *% right_factor)
}

fn products(recipe: Recipe, left: [i128], right: [i128], edit out: Results) {
  rescale_each(recipe, left, right, edit out, (a, b) => a *% b)
}

fn quotients(recipe: Recipe, left: [i128], right: [i128], edit out: Results) {
  left_factor = factor(recipe.steps.left_zeros)
  right_factor = factor(recipe.steps.right_zeros)
  rule = rule_for(recipe.rounding)
  fill(recipe, left, right, edit out, (a, b) => {
    (dividend, divisor) = (magnitude(a *% left_factor), magnitude(b *% right_factor))
    if divisor == 0 { return none }
    sign = (a ^ b) >> 63
    quotient = dividend / divisor
    carry = rule.cutoff(divisor).carry(quotient, dividend -% quotient *% divisor, sign)
    (Int.wrap(quotient +% carry) ^ sign) -% sign
  })
}

fn remainders(recipe: Recipe, left: [i128], right: [i128], edit out: Results) {
  left_factor = factor(recipe.steps.left_zeros)
  right_factor = factor(recipe.steps.right_zeros)
  rescale_each(recipe, left, right, edit out, (a, b) => {
    if b == 0 { return none }
    (a *% left_factor) % (b *% right_factor)
  })
}

// Brings each row's exact answer to the target's scale, and stores it.
inline fn rescale_each(
  recipe: Recipe,
  left: [i128],
  right: [i128],
  edit out: Results,
  exact: fn(Int, Int) -> Int?,
) {
  if recipe.steps.dropped > 0 {
    shortener = Shortener(recipe.steps.dropped, recipe.rounding)
    fill(recipe, left, right, edit out, (a, b) => shortener.one_word(try exact(a, b)))
  } else if recipe.steps.padded > 0 {
    padding = factor(recipe.steps.padded)
    fill(recipe, left, right, edit out, (a, b) => (try exact(a, b)) *% padding)
  } else {
    fill(recipe, left, right, edit out, exact)
  }
}

inline fn fill(
  recipe: Recipe,
  left: [i128],
  right: [i128],
  edit out: Results,
  answer: fn(Int, Int) -> Int?,
) {
  out.fill(recipe, left, right, (a, b) => i128(try answer(Int.wrap(a), Int.wrap(b))))
}

inline fn magnitude(n: Int) -> u64 { u64.wrap((n ^ (n >> 63)) -% (n >> 63)) }

fn factor(zeros: Digits) -> Int { Int(power_of_ten(zeros)) }
