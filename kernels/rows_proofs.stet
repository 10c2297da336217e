// How the lists of gaps grow as rows are answered, one at a time or a stretch at a time.

part of rows

proof fn answer_decides(recipe: Recipe, a: Int, b: Int, answer: i128?) {
  require recipe.admits(a, b), is_answer(recipe, a, b, answer)
  claim recipe.outcome(a, b) == match answer {
    some(units) if passes(recipe, units) => Outcome.units(units)
    else => if recipe.divides() and b == 0 { :divided_by_zero } else { :overflowed }
  }

  unfold is_answer(recipe, a, b, answer)
  unfold recipe.admits(a, b)
  unfold recipe.outcome(a, b)
}

// What's left to do once a row's exact answer is known. The prover uses this wherever it meets one.
internal proof fn exact_row(recipe: Recipe, a: Int, b: Int, exact: Int?) {
  about is_exact(recipe, a, b, exact)

  require is_exact(recipe, a, b, exact), recipe.admits(a, b)

  spec (padding, divisor) = (pow10(recipe.steps.padded), pow10(recipe.steps.dropped))
  claim (exact is none) == (recipe.outcome(a, b) is :divided_by_zero)
  claim if exact is some(n) {
    recipe.has_room_to_rescale(n)
      and recipe.units(a, b)
        == if recipe.steps.dropped > 0 {
          rounded(n, divisor, recipe.rounding)
        } else if recipe.steps.padded > 0 {
          n * padding
        } else {
          n
        }
  }

  claim if exact is some(n) and recipe.steps.dropped > 38 {
    size_of(n) <= beyond_38_digits() * beyond_38_digits()
  }

  product_is_bounded(a, beyond_38_digits(), b, beyond_38_digits())
  unfold is_exact(recipe, a, b, exact)
  admitted_row(recipe, a, b)
  whole_stays_whole(recipe.exact(a, b) * padding, recipe.rounding)
  size_of_product(recipe.exact(a, b), padding)
  mul_monotonic(1, padding, size_of(recipe.exact(a, b)))
}

internal proof fn none_listed_yet(rows: Rows, recipe: Recipe, gaps: Gaps) {
  claim rows.are_listed(recipe, 0, gaps, gaps)
}

internal proof fn results_are_not_listed(
  rows: Rows,
  recipe: Recipe,
  start: Int,
  end: Int,
  before: Gaps,
  after: Gaps,
) {
  require 0 <= start <= end <= rows.left.size, rows.are_listed(recipe, start, before, after)
  require every at in start..end { rows.outcome(recipe, at) is :units(_) }
  decreases end - start
  claim rows.are_listed(recipe, end, before, after)

  if start < end {
    results_are_not_listed(rows, recipe, start, end - 1, before, after)
  }
}

proof fn zero_is_listed(
  rows: Rows,
  recipe: Recipe,
  at: Int,
  first: Gaps,
  before: Gaps,
  after: Gaps,
) {
  require 0 <= at < rows.left.size, rows.are_listed(recipe, at, first, before)
  require rows.outcome(recipe, at) is :divided_by_zero, after.overflowed == before.overflowed
  require after.divided_by_zero == before.divided_by_zero + [rows.first + at]
  claim rows.are_listed(recipe, at + 1, first, after)
}

proof fn overflow_is_listed(
  rows: Rows,
  recipe: Recipe,
  at: Int,
  first: Gaps,
  before: Gaps,
  after: Gaps,
) {
  require 0 <= at < rows.left.size, rows.are_listed(recipe, at, first, before)
  require rows.outcome(recipe, at) is :overflowed, after.divided_by_zero == before.divided_by_zero
  require after.overflowed == before.overflowed + [rows.first + at]
  claim rows.are_listed(recipe, at + 1, first, after)
}
