// What a shortcut has to do, as the claims see it. It may miss any row, but it can't be wrong.

import ../arithmetic/exact { size_of }
import ../arithmetic/ieee { floats_follow_ieee }
import ../planning/overflow { largest_of }
import ../planning/recipe { Recipe }
import ../types/decimal_type { DecimalType }
import ./rows { Rows }
import ./stretch { Missed }

// Every number of this many digits fits in a word.
internal const word_digits = 18

// The operands' types. A conversion's one type is on both sides.
internal data Shape { left: DecimalType, right: DecimalType }

internal fn is_word(declared: DecimalType) -> Bool { declared.precision <= word_digits }

internal spec data Goal { recipe: Recipe, shape: Shape }

internal spec fn Goal.covers(self, a: Int, b: Int) -> Bool {
  floats_follow_ieee()
    and @recipe.admits(a, b)
    and size_of(a) <= largest_of(@shape.left)
    and size_of(b) <= largest_of(@shape.right)
}

internal spec fn Goal.covers_all(self, rows: Rows) -> Bool {
  every at in 0..rows.left.size { @covers(rows.left[at], rows.right[at]) }
}

// An answer of none misses the row.
internal spec fn Goal.allows(self, a: Int, b: Int, answer: Int?) -> Bool {
  opaque

  if @covers(a, b) and answer is some(units) {
    @recipe.outcome(a, b) == :units(units)
  } else {
    true
  }
}

// Each row before `end` has its result, or else is marked as missed.
internal spec fn Goal.is_met(self, rows: Rows, end: Int, out: [i128], missed: Missed) -> Bool {
  end <= rows.left.size and out.size == rows.left.size and every at in 0..end {
    missed.has(at) or @allows(rows.left[at], rows.right[at], out[at])
  }
}

internal proof fn word_is_short(declared: DecimalType) {
  claim if is_word(declared) { largest_of(declared) < 1_000_000_000_000_000_000 }
}

internal proof fn part_is_covered(goal: Goal, rows: Rows, part: Rows, start: Size, end: Size) {
  require part.is_part_of(rows, start, end), goal.covers_all(rows)
  claim goal.covers_all(part) and rows.are_admitted(goal.recipe)
}
