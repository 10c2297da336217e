// Chooses how each row is answered: by the cheapest shortcut that suits the values around it, or
// else at the plan's full width. The results are the same either way.

import ../planning/recipe { Recipe }
import ./full_width
import ./goal { Goal, Shape }
import ./rows { Gaps, Rows }
import ./shortcut { Shortcut }
import ./stretch { Missed, Patience, group_size, stretch_size }

// A missed row costs about four times as much as one in a run at full width, and about 16 times
// what a shortcut saves over the next one, or over a width of one word.
const last_resort: Patience = 4
const small_saving: Patience = 16

// The shape is the one that the shortcuts see, after any swap.
internal type Kernel {
  internal readonly recipe: Recipe,
  shape: ProofOnly<Shape>,
  shortcuts: List<Shortcut> = [],
  swaps_sides: Bool = false,
}
  claim every method in @shortcuts { method.suits(Goal { recipe: @recipe, shape: @shape }) }

spec fn Kernel.goal(self) -> Goal { Goal { recipe: @recipe, shape: @shape } }

internal fn Kernel.new(shape: Shape, recipe: Recipe) -> Kernel {
  // Shortcuts look for a product's shorter factor on the right.
  swaps_sides = recipe.operation == :multiply and shape.left.precision < shape.right.precision
  seen = if swaps_sides { Shape { left: shape.right, right: shape.left } } else { shape }
  Kernel { recipe, shape: proof_only(seen), shortcuts: shortcut.list(seen, recipe), swaps_sides }
}

internal fn Kernel.run(self, given: Rows, edit out: [i128], edit gaps: Gaps) {
  if @shortcuts.is_empty() or out.size < group_size {
    return full_width.run(@recipe, given, edit out, edit gaps)
  }

  rows = if @swaps_sides { Rows { ..given, left: given.right, right: given.left } } else { given }
  for start in 0..out.size by stretch_size {
    end = min(start + stretch_size, out.size)
    @run_stretch(rows.between(start, end), edit out[start..end], edit gaps)
  }
}

fn Kernel.run_stretch(self, rows: Rows, edit out: [i128], edit gaps: Gaps) {
  require out.size == rows.left.size

  var missed = Missed(), done: Size = 0
  for rank, method in @shortcuts {
    invariant @goal().is_met(rows, done, out, missed)

    if out.size - done < group_size { break }
    is_last_resort = rank == @shortcuts.size - 1 and @recipe.width != :one_word
    patience = if is_last_resort { last_resort } else { small_saving }
    done = method.run(rows, done, patience, edit out, edit missed, proof_only(@goal()))
  }

  missed.each(done, row => @run_at_full_width(rows, row, row + 1, edit out, edit gaps))
  if done < out.size {
    @run_at_full_width(rows, done, out.size, edit out, edit gaps)
  }
}

inline fn Kernel.run_at_full_width(
  self,
  rows: Rows,
  start: Size,
  end: Size,
  edit out: [i128],
  edit gaps: Gaps,
) {
  full_width.run(@recipe, rows.between(start, end), edit out[start..end], edit gaps)
}
