// How the lists of gaps grow as rows are answered, one at a time or a stretch at a time.

part of rows

proof fn answer_decides(recipe: Recipe, a: Int, b: Int, answer: i128?) {
  require recipe.admits(a, b), is_answer(recipe, a, b, answer)
  claim recipe.outcome(a, b) == match answer {
    some(units) if passes(recipe, units) => Outcome.units(units)
    else => if recipe.divides() and b == 0 { :divided_by_zero } else { :overflowed }
  }
}

// What's left to do once a row's exact answer is known. The prover uses this wherever it meets one.
internal proof fn exact_row(recipe: Recipe, a: Int, b: Int, exact: Int?) {
  about is_exact(recipe, a, b, exact)

  require is_exact(recipe, a, b, exact), recipe.admits(a, b)

  spec (padding, divisor) = (pow10(recipe.steps.padded), pow10(recipe.steps.dropped))
  claim (exact is none) == (recipe.outcome(a, b) is :divided_by_zero)
  claim if exact is some(n) {
    recipe.has_room_to_rescale(n)
      and recipe.units(a, b)
        == if recipe.steps.dropped > 0 {
          rounded(n, divisor, recipe.rounding)
        } else if recipe.steps.padded > 0 {
          n * padding
        } else {
          n
        }
  }

  claim if exact is some(n) and recipe.steps.dropped > 38 {
    size_of(n) <= beyond_38_digits() * beyond_38_digits()
  }

  product_is_bounded(a, beyond_38_digits(), b, beyond_38_digits())
  unfold is_exact(recipe, a, b, exact)
}

internal proof fn none_listed_yet(rows: Rows, recipe: Recipe, gaps: Gaps) {
  claim rows.are_listed(recipe, 0, gaps, gaps)
}

internal proof fn results_are_not_listed(
  rows: Rows,
  recipe: Recipe,
  start: Int,
  end: Int,
  before: Gaps,
  after: Gaps,
) {
  require 0 <= start <= end <= rows.left.size, rows.are_listed(recipe, start, before, after)
  require every at in start..end { rows.outcome(recipe, at) is :units(_) }
  decreases end - start
  claim rows.are_listed(recipe, end, before, after)

  if start < end {
    results_are_not_listed(rows, recipe, start, end - 1, before, after)
  }
}

internal proof fn part_is_admitted(rows: Rows, part: Rows, recipe: Recipe, start: Size, end: Size) {
  require part.is_part_of(rows, start, end), rows.are_admitted(recipe)
  claim part.are_admitted(recipe)
}

internal proof fn part_is_stored(
  rows: Rows,
  part: Rows,
  recipe: Recipe,
  start: Size,
  end: Size,
  earlier: [i128],
  out: [i128],
) {
  require part.is_part_of(rows, start, end), rows.are_stored(recipe, start, earlier)
  require out.size == earlier.size, every at in 0..start { out[at] == earlier[at] }
  require part.are_stored(recipe, end - start, out[start..end])
  claim rows.are_stored(recipe, end, out)
}

internal proof fn part_is_listed(
  rows: Rows,
  part: Rows,
  recipe: Recipe,
  start: Size,
  end: Size,
  first: Gaps,
  before: Gaps,
  after: Gaps,
) {
  require part.is_part_of(rows, start, end), rows.are_listed(recipe, start, first, before)
  require part.are_listed(recipe, end - start, before, after)
  claim rows.are_listed(recipe, end, first, after)

  (whole, own) = (rows.outcomes(recipe), part.outcomes(recipe))
  positions_join(whole, own, :overflowed, rows.first, start, end - start)
  positions_join(whole, own, :divided_by_zero, rows.first, start, end - start)
}

// Answering the next part takes a run that much further.
internal proof fn part_is_done(
  rows: Rows,
  part: Rows,
  recipe: Recipe,
  start: Size,
  end: Size,
  earlier: [i128],
  out: [i128],
  first: Gaps,
  before: Gaps,
  after: Gaps,
) {
  require part.is_part_of(rows, start, end), rows.are_admitted(recipe)
  require rows.are_done(recipe, start, earlier, first, before)
  require out.size == earlier.size, every at in 0..start { out[at] == earlier[at] }
  require part.are_answered(recipe, out[start..end], before, after)
  claim rows.are_done(recipe, end, out, first, after)

  part_is_listed(rows, part, recipe, start, end, first, before, after)
}
