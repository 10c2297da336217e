// Why an answer that a shortcut in words doesn't miss is the row's result.

part of words

// The exact answer that a formula stands for.
spec fn Formula.value(self, a: Int, b: Int) -> Int {
  match self {
    :itself => a
    :multiple(by) => a * by
    :plain_sum => a + b
    :plain_difference => a - b
    :sum(left_factor, right_factor) => a * left_factor + b * right_factor
    :word_times_word | :any_times_word | :any_times_any => a * b
  }
}

// Whether `answer` is none, or else the result for an exact answer of `n`.
spec fn finishes(recipe: Recipe, n: Int, answer: Int?) -> Bool {
  units = answer else return true
  size_of(n) < beyond_38_digits()
    and units == rounded(n, pow10(recipe.steps.dropped), recipe.rounding)
    and size_of(units) <= largest_of(recipe.target)
}

// The prover uses this wherever a formula has to meet its goal.
proof fn formula_leads_to_the_outcome(formula: Formula, goal: Goal, a: Int, b: Int, answer: Int?) {
  about formula.suits(goal), goal.allows(a, b, answer)

  require formula.suits(goal)

  claim if goal.covers(a, b) {
    size_of(a) < beyond_38_digits()
      and size_of(b) < beyond_38_digits()
      and (formula is not :word_times_word or size_of(a) < 1 << 63)
      and (formula is not (:word_times_word | :any_times_word) or size_of(b) < 1 << 63)
  }

  claim if not goal.covers(a, b) or finishes(goal.recipe, formula.value(a, b), answer) {
    goal.allows(a, b, answer)
  }

  steps = goal.recipe.steps
  word_is_short(goal.shape.left)
  pow10_of_sum(steps.left_zeros, steps.padded)
  pow10_of_sum(steps.right_zeros, steps.padded)
  prove if goal.covers(a, b) {
    formula.value(a, b) == goal.recipe.exact(a, b) * pow10(steps.padded)
  }
}
