// Answers rows in the arithmetic of a plan's width, which holds any values of its types.

import ../planning/recipe { Recipe }
import ../planning/result_type { Operation }
import ./four_words
import ./one_word
import ./rows { Gaps, Rows }
import ./two_words

// A conversion has no operation.
internal fn run(
  operation: Operation?,
  recipe: Recipe,
  rows: Rows,
  edit out: [i128],
  edit gaps: Gaps,
) {
  match recipe.width {
    :one_word => one_word.run(operation, recipe, rows, edit out, edit gaps)
    :two_words => two_words.run(operation, recipe, rows, edit out, edit gaps)
    :four_words => four_words.run(operation, recipe, rows, edit out, edit gaps)
  }
}
