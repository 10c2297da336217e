// A stretch of a plan's operands, and the loop that its kernels use to answer each row.

part rows_proofs

import ../arithmetic/exact {
  product_is_bounded, rounded, size_of, size_of_product, whole_stays_whole,
}
import ../planning/outcome { Outcome }
import ../planning/overflow { beyond_38_digits }
import ../planning/recipe { Recipe, admitted_row }
import ../types/range { Range }
import ./gaps { Gaps, positions_join, positions_of }

// `first` is the position of these rows in their columns. A conversion's one column is on both
// sides.
internal data Rows { left: [i128], right: [i128], first: Size = 0 } where left.size == right.size

internal inline fn Rows.between(self, start: Size, end: Size) -> Rows {
  claim result.is_part_of(self, start, end)

  Rows { left: @left[start..end], right: @right[start..end], first: @first + start }
}

internal spec fn Rows.is_part_of(self, whole: Rows, start: Int, end: Int) -> Bool {
  0 <= start <= end <= whole.left.size
    and @first == whole.first + start
    and @left == whole.left[start..end]
    and @right == whole.right[start..end]
}

internal spec fn Rows.outcome(self, recipe: Recipe, at: Int) -> Outcome {
  require 0 <= at < @left.size

  recipe.outcome(@left[at], @right[at])
}

internal spec fn Rows.outcomes(self, recipe: Recipe) -> [Outcome] {
  range_list(0, @left.size).map(at => @outcome(recipe, at))
}

internal spec fn Rows.are_admitted(self, recipe: Recipe) -> Bool {
  every at in 0..@left.size { recipe.admits(@left[at], @right[at]) }
}

// Whether the gaps have grown by just those of the rows before `end`, each once and in order.
internal spec fn Rows.are_listed(
  self,
  recipe: Recipe,
  end: Int,
  before: Gaps,
  after: Gaps,
) -> Bool {
  opaque

  outcomes = @outcomes(recipe)
  end <= @left.size
    and after.overflowed == before.overflowed + positions_of(outcomes, :overflowed, @first, end)
    and after.divided_by_zero
      == before.divided_by_zero + positions_of(outcomes, :divided_by_zero, @first, end)
}

internal spec fn Rows.are_stored(self, recipe: Recipe, end: Int, out: [i128]) -> Bool {
  end <= @left.size
    and out.size == @left.size
    and every at in 0..end { out[at] == @outcome(recipe, at).value() }
}

// How far a run has got: the rows before `end` have their values, and their gaps are listed.
internal spec fn Rows.are_done(
  self,
  recipe: Recipe,
  end: Int,
  out: [i128],
  before: Gaps,
  after: Gaps,
) -> Bool {
  @are_stored(recipe, end, out) and @are_listed(recipe, end, before, after)
}

// What each kernel promises: every row has its value, and the gaps have been listed.
internal spec fn Rows.are_answered(
  self,
  recipe: Recipe,
  out: [i128],
  before: Gaps,
  after: Gaps,
) -> Bool {
  opaque

  if @are_admitted(recipe) { @are_done(recipe, @left.size, out, before, after) } else { true }
}

// What a kernel's arithmetic owes for one row. It may leave the overflow check to the loop.
internal spec fn is_answer(recipe: Recipe, a: Int, b: Int, answer: Int?) -> Bool {
  opaque

  if not recipe.admits(a, b) { return true }
  match answer {
    some(units) => recipe.outcome(a, b) is not :divided_by_zero and units == recipe.units(a, b)
    none => recipe.outcome(a, b) is not :units(_)
  }
}

// The same, for the exact answer that's then brought to the target's scale.
internal spec fn is_exact(recipe: Recipe, a: Int, b: Int, exact: Int?) -> Bool {
  opaque

  if not recipe.admits(a, b) { return true }
  recipe.operation is not some(:divide)
    and exact == if recipe.divides() and b == 0 { none } else { some(recipe.exact(a, b)) }
}

// Stores each row's answer. A kernel answers none for a divisor of 0, or a number that's too large
// to return. This is inlined, so that each kernel gets one loop with the overflow check and one
// without.
internal inline fn Rows.fill(
  self,
  recipe: Recipe,
  edit out: [i128],
  edit gaps: Gaps,
  answer: fn(i128, i128) -> i128?,
) {
  proved require every a: i128 {
    every b: i128 { is_answer(recipe, a, b, answer(a, b)) }
  }

  claim @are_answered(recipe, out, old gaps, gaps)

  if recipe.checks_overflow {
    range = Range(recipe.target)
    @store_each(recipe, edit out, edit gaps, answer, units => range.has(units))
  } else {
    @store_each(recipe, edit out, edit gaps, answer, _ => true)
  }
}

inline fn Rows.store_each(
  self,
  recipe: Recipe,
  edit out: [i128],
  edit gaps: Gaps,
  answer: fn(i128, i128) -> i128?,
  fits: fn(i128) -> Bool,
) {
  require out.size == @left.size
  proved require every a: i128 {
    every b: i128 { is_answer(recipe, a, b, answer(a, b)) }
  }

  proved require every units: i128 { fits(units) == passes(recipe, units) }

  claim @are_answered(recipe, out, old gaps, gaps)

  var at = 0
  loop {
    invariant if @are_admitted(recipe) {
      @are_stored(recipe, at, out) and @are_listed(recipe, at, old gaps, gaps)
    }

    spec (start, before) = (at, gaps)
    at = @store_run(recipe, edit out, at, answer, fits)
    proof if @are_admitted(recipe) {
      results_are_not_listed(self, recipe, start, at, old gaps, gaps)
    }

    if at == out.size { return }
    out[at] = 0
    if recipe.divides() and @right[at] == 0 {
      gaps.divided_by_zero.push(@first + at)
    } else {
      gaps.overflowed.push(@first + at)
    }

    at += 1
  }
}

// Stores rows until one is a gap, and returns where it stopped. Noting that row is left to the
// caller, since a call in this loop would push its numbers out of registers.
inline fn Rows.store_run(
  self,
  recipe: Recipe,
  edit out: [i128],
  start: Size,
  answer: fn(i128, i128) -> i128?,
  fits: fn(i128) -> Bool,
) -> Size {
  require out.size == @left.size
  proved require start <= @left.size
  proved require every a: i128 {
    every b: i128 { is_answer(recipe, a, b, answer(a, b)) }
  }

  proved require every units: i128 { fits(units) == passes(recipe, units) }
  claim start <= result <= @left.size
  claim every at in 0..start { out[at] == (old out)[at] }
  claim if @are_admitted(recipe) {
    (every at in start..result { @outcome(recipe, at) == :units(out[at]) })
      and (result == @left.size or @outcome(recipe, result) is not :units(_))
  }

  (left, right) = (@left, @right)
  for at in start..left.size {
    invariant every row in 0..start { out[row] == (old out)[row] }
    invariant if @are_admitted(recipe) {
      every row in start..at { @outcome(recipe, row) == :units(out[row]) }
    }

    found = answer(left[at], right[at])
    proof if @are_admitted(recipe) { answer_decides(recipe, left[at], right[at], found) }
    units = found else return at
    if not fits(units) { return at }
    out[at] = units
  }

  left.size
}

spec fn passes(recipe: Recipe, units: i128) -> Bool {
  not recipe.checks_overflow or recipe.target.holds(units)
}
