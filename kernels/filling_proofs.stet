// Why the parts of a run add up to the results of the whole.

part of results

// Whether the rows before `end` have their values, and their gaps are listed.
spec fn are_filled(values: [i128], gaps: GapView, outcomes: [Outcome], end: Int) -> Bool {
  hold_from(values, outcomes, 0, end) and gaps.lists(outcomes, end)
}

// Whether the first `count` values are those of the rows from `start` on.
spec fn hold_from(values: [i128], outcomes: [Outcome], start: Int, count: Int) -> Bool {
  0 <= start
    and count <= values.size
    and start + count <= outcomes.size
    and every at in 0..count { values[at] == outcomes[start + at].value() }
}

// Whether these are just the gaps of one part.
spec fn are_gaps_of(own: Gaps, outcomes: [Outcome], start: Int, end: Int) -> Bool {
  opaque

  0 <= start <= end <= min(outcomes.size, 1 << 48)
    and own.view(start).lists(outcomes[start..end], end - start)
}

proof fn gaps_join(
  before: Gaps,
  own: Gaps,
  after: Gaps,
  outcomes: [Outcome],
  start: Int,
  end: Int,
) {
  require are_gaps_of(own, outcomes, start, end), before.view().lists(outcomes, start)
  require after.overflowed == before.overflowed + own.overflowed
  require after.divided_by_zero == before.divided_by_zero + own.divided_by_zero
  claim after.view().lists(outcomes, end)

  positions_join(outcomes, outcomes[start..end], :overflowed, 0, start, end - start)
  positions_join(outcomes, outcomes[start..end], :divided_by_zero, 0, start, end - start)
}

proof fn part_has_its_outcomes(
  kernel: Kernel,
  whole: Operands,
  part: Operands,
  start: Int,
  end: Int,
) {
  require whole.suit(kernel), part.is_part_of(whole, start, end)
  claim part.suit(kernel)
  claim part.outcomes(kernel.recipe) == whole.outcomes(kernel.recipe)[start..end]
}

proof fn copies_stand_in(kernel: Kernel, part: Operands, columns: Operands) {
  claim if part.suit(kernel) and columns.is_part_of(part, 0, part.size()) {
    columns.suit(kernel) and columns.outcomes(kernel.recipe) == part.outcomes(kernel.recipe)
  }
}

// The kernel's rows and the inherited gaps say all that two columns' outcomes do.
proof fn columns_are_rows(
  kernel: Kernel,
  left: Column,
  right: Column,
  rows: Rows,
  inherited: Inherited,
) {
  spec columns = Operands.columns(left, right)

  require columns.suit(kernel), rows.left == left.values, rows.right == right.values
  require inherited.left == left.gaps, inherited.right == right.gaps

  claim kernel.given_goal().covers_all(rows) and inherited.is_ordered()
  claim every at, outcome in columns.outcomes(kernel.recipe) {
    outcome == unless_gap(inherited.reason(at), rows.outcome(kernel.recipe, at))
  }
}

proof fn own_gaps_are_listed(rows: Rows, recipe: Recipe, empty: Gaps, own: Gaps) {
  spec (size, found) = (rows.left.size, own.view(rows.first))

  require empty.is_empty(), rows.are_listed(recipe, size, empty, own)

  claim found.is_ordered(0) and found.ends_by(size)
  claim every at in 0..size { found.reason(at) == reason_for(rows.outcome(recipe, at)) }
}

proof fn outcomes_fit(kernel: Kernel, operands: Operands, values: [i128]) {
  require operands.suit(kernel), values.size == operands.size()
  require hold_from(values, operands.outcomes(kernel.recipe), 0, values.size)
  claim every at in 0..values.size { kernel.recipe.target.holds(values[at]) }
}
