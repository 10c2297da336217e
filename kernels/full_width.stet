// Answers rows in the arithmetic of a plan's width, which holds any values of its types.

import ../planning/recipe { Recipe }
import ./four_words
import ./gaps { Gaps }
import ./one_word
import ./rows { Rows }
import ./two_words

internal fn run(recipe: Recipe, rows: Rows, edit out: [i128], edit gaps: Gaps) {
  claim rows.are_answered(recipe, out, old gaps, gaps)

  match recipe.width {
    :one_word => one_word.run(recipe, rows, edit out, edit gaps)
    :two_words => two_words.run(recipe, rows, edit out, edit gaps)
    :four_words => four_words.run(recipe, rows, edit out, edit gaps)
  }
}
