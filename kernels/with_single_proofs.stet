// Why the stretches of a run with a single value add up to the results of the whole column.

part of results

// A row's numbers, in the order that they were given.
spec fn Pairing.operands(self, at: Int) -> (i128, i128) {
  require 0 <= at < @column.values.size

  if @side == :left {
    (@single.units, @column.values[at])
  } else {
    (@column.values[at], @single.units)
  }
}

spec fn Pairing.outcome(self, recipe: Recipe, at: Int) -> Outcome {
  opaque

  require 0 <= at < @column.values.size

  (a, b) = @operands(at)
  reason = @column.gaps.reason(at)
  unless_gap(
    if @side == :left { @single.reason else reason } else { reason else @single.reason },
    recipe.outcome(a, b),
  )
}

// Whether the kernel is for these operands, and these are the outcomes of its rows.
internal spec fn Pairing.leads_to(self, kernel: Kernel, outcomes: [Outcome]) -> Bool {
  opaque

  floats_follow_ieee() and outcomes.size == @column.values.size and every at in 0..outcomes.size {
    (a, b) = @operands(at)
    kernel.given_goal().covers(a, b) and outcomes[at] == @outcome(kernel.recipe, at)
  }
}

// Whether the first `count` values are those of the rows from `start` on.
spec fn hold_from(values: [i128], outcomes: [Outcome], start: Int, count: Int) -> Bool {
  0 <= start
    and count <= values.size
    and start + count <= outcomes.size
    and every at in 0..count { values[at] == outcomes[start + at].value() }
}

// Whether these are just the gaps of `count` rows, counted from `start`.
spec fn list_from(gaps: Gaps, outcomes: [Outcome], start: Int, count: Int) -> Bool {
  opaque

  name_from(gaps.overflowed, outcomes, :overflowed, start, count)
    and name_from(gaps.divided_by_zero, outcomes, :divided_by_zero, start, count)
}

spec fn name_from(
  positions: [Int],
  outcomes: [Outcome],
  outcome: Outcome,
  start: Int,
  count: Int,
) -> Bool {
  0 <= start
    and 0 <= count
    and start + count <= outcomes.size
    and rise_from(positions, 0)
    and (every at in positions { at < count })
    and every at in 0..count { positions.has(at) == (outcomes[start + at] == outcome) }
}

spec fn are_added(before: [Int], positions: [Int], start: Int, after: [Int]) -> Bool {
  after == before + positions.map(at => start + at)
}

proof fn lists_join(
  before: Gaps,
  own: Gaps,
  after: Gaps,
  outcomes: [Outcome],
  start: Int,
  count: Int,
) {
  require list_from(before, outcomes, 0, start), list_from(own, outcomes, start, count)
  require are_added(before.overflowed, own.overflowed, start, after.overflowed)
  require are_added(before.divided_by_zero, own.divided_by_zero, start, after.divided_by_zero)
  claim list_from(after, outcomes, 0, start + count)
}

proof fn outcomes_fit(pairing: Pairing, kernel: Kernel, outcomes: [Outcome], values: [i128]) {
  require pairing.leads_to(kernel, outcomes),
    values.size == outcomes.size,
    hold_from(values, outcomes, 0, values.size)
  claim every at in 0..values.size { kernel.recipe.target.holds(values[at]) }
}
