// Why a product's factors can change places.

part of kernel

proof fn factors_commute(recipe: Recipe, a: i128, b: i128) {
  require recipe.operation is some(:multiply), recipe.admits(a, b)
  claim recipe.admits(b, a) and recipe.outcome(b, a) == recipe.outcome(a, b)
}

proof fn sides_can_be_swapped(
  kernel: Kernel,
  given: Rows,
  rows: Rows,
  out: [i128],
  before: Gaps,
  after: Gaps,
) {
  require kernel.swaps_sides, kernel.given_goal().covers_all(given)
  require rows.left == given.right, rows.right == given.left, rows.first == given.first
  claim kernel.goal().covers_all(rows)
  claim if rows.are_answered(kernel.recipe, out, before, after) {
    given.are_answered(kernel.recipe, out, before, after)
  }

  (recipe, size) = (kernel.recipe, rows.left.size)
  prove every at in 0..size {
    kernel.goal().covers(rows.left[at], rows.right[at])
      and rows.outcome(recipe, at) == given.outcome(recipe, at)
  } by {
    factors_commute(recipe, given.left[at], given.right[at])
  }

  prove rows.outcomes(recipe) == given.outcomes(recipe)
}
