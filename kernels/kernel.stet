// Chooses how each row is answered: by the cheapest shortcut that suits the values around it, or
// else at the plan's full width. The results are the same either way.

part kernel_proofs

import ../planning/outcome { Outcome }
import ../planning/recipe { Recipe }
import ./full_width
import ./gaps { Gaps }
import ./goal { Goal, Shape, part_is_covered }
import ./rows { Rows, none_listed_yet, part_is_done, results_are_not_listed }
import ./shortcut { Shortcut }
import ./stretch { Missed, Patience, group_size, stretch_size }

// A missed row costs about four times as much as one in a run at full width, and about 16 times
// what a shortcut saves over the next one, or over a width of one word.
const last_resort: Patience = 4
const small_saving: Patience = 16

internal type Kernel {
  internal readonly recipe: Recipe,
  shape: ProofOnly<Shape>,
  shortcuts: List<Shortcut> = [],
  swaps_sides: Bool = false,
}
  claim every method in @shortcuts { method.suits(goal_of(@recipe, @shape, @swaps_sides)) }
  claim not @swaps_sides or @recipe.operation is some(:multiply)

spec fn goal_of(recipe: Recipe, shape: Shape, swaps_sides: Bool) -> Goal {
  Goal {
    recipe,
    shape: if swaps_sides { Shape { left: shape.right, right: shape.left } } else { shape },
  }
}

// The goal as the shortcuts see it, after any swap.
spec fn Kernel.goal(self) -> Goal { goal_of(@recipe, @shape, @swaps_sides) }

// The goal as the plan sees it.
internal spec fn Kernel.given_goal(self) -> Goal { goal_of(@recipe, @shape, false) }

internal fn Kernel.new(shape: Shape, recipe: Recipe) -> Kernel {
  claim result.recipe == recipe and result.given_goal() == Goal { recipe, shape }

  // Shortcuts look for a product's shorter factor on the right.
  swaps_sides = recipe.operation == :multiply and shape.left.precision < shape.right.precision
  seen = if swaps_sides { Shape { left: shape.right, right: shape.left } } else { shape }
  Kernel { recipe, shape: proof_only(shape), shortcuts: shortcut.list(seen, recipe), swaps_sides }
}

internal fn Kernel.run(self, given: Rows, edit out: [i128], edit gaps: Gaps) {
  require out.size == given.left.size
  spec is_served = @given_goal().covers_all(given)
  claim if is_served { given.are_answered(@recipe, out, old gaps, gaps) }

  if @shortcuts.is_empty() or out.size < group_size {
    return full_width.run(@recipe, given, edit out, edit gaps)
  }

  rows = if @swaps_sides { Rows { ..given, left: given.right, right: given.left } } else { given }
  @run_stretches(rows, edit out, edit gaps)
  proof if is_served and @swaps_sides {
    sides_can_be_swapped(self, given, rows, out, old gaps, gaps)
  }
}

inline fn Kernel.run_stretches(self, rows: Rows, edit out: [i128], edit gaps: Gaps) {
  require out.size == rows.left.size
  spec is_served = @goal().covers_all(rows)
  claim if is_served { rows.are_answered(@recipe, out, old gaps, gaps) }

  var start: Size = 0
  while start < out.size {
    // The earlier stretches have their values, and their gaps are listed.
    invariant if is_served { rows.are_done(@recipe, start, out, old gaps, gaps) }

    end = min(start + stretch_size, out.size)
    spec (earlier, before) = (out, gaps)
    stretch = rows.between(start, end)
    @run_stretch(stretch, edit out[start..end], edit gaps)
    proof if is_served {
      part_is_done(rows, stretch, @recipe, start, end, earlier, out, old gaps, before, gaps)
    }

    start = end
  }
}

// The shortcuts take the rows in turn, and the full width then gets those that they missed or
// didn't reach.
fn Kernel.run_stretch(self, rows: Rows, edit out: [i128], edit gaps: Gaps) {
  require out.size == rows.left.size
  spec is_served = @goal().covers_all(rows)
  claim if is_served { rows.are_answered(@recipe, out, old gaps, gaps) }

  var missed = Missed(), done: Size = 0
  for rank, method in @shortcuts {
    invariant @goal().is_met(rows, done, out, missed)

    if out.size - done < group_size { break }
    is_last_resort = rank == @shortcuts.size - 1 and @recipe.width != :one_word
    patience = if is_last_resort { last_resort } else { small_saving }
    done = method.run(rows, done, patience, edit out, edit missed, proof_only(@goal()))
  }

  var next: Size = 0
  spec guessed = out
  while next < out.size {
    invariant every at in next..done { out[at] == guessed[at] }
    invariant if is_served { rows.are_done(@recipe, next, out, old gaps, gaps) }

    start = missed.next(next, done)
    proof if is_served {
      prove every at in next..start { rows.outcome(@recipe, at) == :units(out[at]) } by {
        unfold @goal().allows(rows.left[at], rows.right[at], guessed[at])
      }

      results_are_not_listed(rows, @recipe, next, start, old gaps, gaps)
    }

    next = if start < done { start + 1 } else { out.size }
    if start < next {
      @run_at_full_width(rows, start, next, edit out, edit gaps, proof_only(old gaps))
    }
  }
}

// `first` is what the gaps were before any of these rows were answered.
inline fn Kernel.run_at_full_width(
  self,
  rows: Rows,
  start: Size,
  end: Size,
  edit out: [i128],
  edit gaps: Gaps,
  first: ProofOnly<Gaps>,
) {
  spec is_served =
    rows.are_admitted(@recipe) and rows.are_done(@recipe, start, old out, first, old gaps)
  claim every at in end..out.size { out[at] == (old out)[at] }
  claim if is_served { rows.are_done(@recipe, end, out, first, gaps) }

  part = rows.between(start, end)
  full_width.run(@recipe, part, edit out[start..end], edit gaps)
  proof if is_served {
    part_is_done(rows, part, @recipe, start, end, old out, out, first, old gaps, gaps)
  }
}
