// Most amounts are far shorter than their types allow, and a shortcut answers such rows for less
// than the plan's full width would cost. It misses any row that it can't be sure of, and that
// includes every gap.

import ../arithmetic/scaler { FewDropped, Scaler }
import ../planning/recipe { Recipe }
import ../types/decimal_type { max_precision, power_of_ten }
import ./goal { Goal, Shape, is_word, word_digits }
import ./lanes { Lanes }
import ./rows { Rows }
import ./stretch { Missed, Patience }
import ./words

internal type Shortcut =
  | rounded(words.Formula, Scaler)
  | kept(words.Formula, u64)  // With the high word of the result type's largest value.
  | in_lanes(Lanes)

internal spec fn Shortcut.suits(self, goal: Goal) -> Bool {
  opaque

  match self {
    :rounded(formula, scaler) => formula.suits(goal) and words.is_scaler_for(scaler, goal.recipe)
    :kept(formula, reach) => formula.suits(goal) and words.is_reach_for(reach, goal.recipe)
    :in_lanes(method) => method.suits(goal)
  }
}

// The shortcuts that could beat a plan's full width, from the cheapest to the most able.
internal fn list(shape: Shape, recipe: Recipe) -> List<Shortcut> {
  claim every method in result { method.suits(Goal { recipe, shape }) }

  var found = List<Shortcut>()
  if in_words(shape, recipe) is some(first) { found.push(first) }
  for formula in lane_formulas(shape, recipe) { found.push(:in_lanes(Lanes(formula, recipe))) }
  found
}

// Answers rows from `start` on, and returns the row where it stopped. A shortcut in words always
// comes first in its list, and so starts at 0.
internal fn Shortcut.run(
  self,
  rows: Rows,
  start: Size,
  patience: Patience,
  edit out: [i128],
  edit missed: Missed,
  goal: ProofOnly<Goal>,
) -> Size {
  proved require @suits(goal), goal.is_met(rows, start, out, missed)
  claim goal.is_met(rows, result, out, missed)

  job = words.Job { rows, patience, goal }
  match self {
    :rounded(formula, scaler) => words.round(formula, scaler, job, edit out, edit missed)
    :kept(formula, reach) => words.keep(formula, reach, job, edit out, edit missed)
    :in_lanes(method) => method.run(rows, start, patience, edit out, edit missed, goal)
  }
}

fn in_words(shape: Shape, recipe: Recipe) -> Shortcut? {
  claim if result is some(method) { method.suits(Goal { recipe, shape }) }

  formula = try word_formula(shape, recipe)
  largest = recipe.target.largest()
  if recipe.steps.dropped > 0 {
    return :rounded(
      formula,
      Scaler(try FewDropped.of(recipe.steps.dropped), recipe.rounding, largest),
    )
  }

  // Sums at a width of one or two words are already as cheap as they can be.
  saves_work =
    recipe.width == :four_words or (recipe.width == :two_words and formula is :word_times_word)
  reach = u64(largest >> 64)
  if saves_work and reach > 0 { :kept(formula, reach) } else { none }
}

fn word_formula(shape: Shape, recipe: Recipe) -> words.Formula? {
  claim if result is some(formula) { formula.suits(Goal { recipe, shape }) }

  steps = recipe.steps
  left_factor = try word_factor(steps.left_zeros + steps.padded)
  right_factor = try word_factor(steps.right_zeros + steps.padded)
  is_plain = left_factor == 1 and right_factor == 1
  match recipe.operation {
    none => if is_plain { :itself } else { :multiple(left_factor) }
    some(:add) => if is_plain { :plain_sum } else { :sum(left_factor, right_factor) }
    some(:subtract) => if is_plain { :plain_difference } else { :sum(left_factor, -right_factor) }
    some(:multiply) if is_plain => product_formula(is_word(shape.left), is_word(shape.right))
    else => none
  }
}

table product_formula(is_left_a_word: Bool, is_right_a_word: Bool) -> words.Formula {
  true  | true  => :word_times_word
  false | true  => :any_times_word
  _     | false => :any_times_any
}

fn lane_formulas(shape: Shape, recipe: Recipe) -> List<lanes.Formula> {
  claim every formula in result { formula.suits(Goal { recipe, shape }) }

  steps = recipe.steps
  if max(steps.left_zeros, steps.dropped) > max_precision { return [] }
  are_words = is_word(shape.left) and is_word(shape.right)
  rounds_long_numbers = steps.dropped > 0 and recipe.width != :one_word
  is_plain = steps.left_zeros == 0 and steps.right_zeros == 0
  match recipe.operation {
    none if rounds_long_numbers => [:itself]
    some(:add) if rounds_long_numbers and is_plain => [:plain_sum]
    some(:subtract) if rounds_long_numbers and is_plain => [:plain_difference]
    some(:multiply) if rounds_long_numbers and is_word(shape.right) => [
      :long_times_short,
      :long_times_long,
    ]
    some(:multiply) if rounds_long_numbers => [:long_times_long]
    some(:divide) if steps.right_zeros > 0 => [:guessed_quotient, :long_over_scaled]
    some(:divide) if are_words => [:short_over_short, :long_over_long]
    some(:divide) => [:guessed_quotient, :long_over_long]
    else => []
  }
}

fn word_factor(zeros: Size) -> Int? {
  if zeros <= word_digits { Int(power_of_ten(zeros)) } else { none }
}
