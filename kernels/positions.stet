// Which positions the lists of gaps should hold. Kernels, runs and tallies all claim it in these
// terms.

part of gaps

// The positions of the rows before `end` that have this outcome, if row 0 is position `first`.
internal spec fn positions_of(
  outcomes: [Outcome],
  outcome: Outcome,
  first: Int,
  end: Int,
) -> [Int] {
  require end <= outcomes.size
  decreases max(end, 0)
  claim rise_from(result, first) and every at in result { at < first + end }
  claim every at in first..first + end { result.has(at) == (outcomes[at - first] == outcome) }

  if end <= 0 { return [] }
  earlier = positions_of(outcomes, outcome, first, end - 1)
  if outcomes[end - 1] == outcome { earlier + [first + end - 1] } else { earlier }
}

// Whether these are just the gaps of the rows before `end`.
internal spec fn GapView.lists(self, outcomes: [Outcome], end: Int) -> Bool {
  end <= outcomes.size
    and @overflowed == positions_of(outcomes, :overflowed, @first, end)
    and @divided_by_zero == positions_of(outcomes, :divided_by_zero, @first, end)
}

// The positions in a part, which begins at row `start`, follow on from those before it.
internal proof fn positions_join(
  whole: [Outcome],
  part: [Outcome],
  outcome: Outcome,
  first: Int,
  start: Int,
  count: Int,
) {
  require 0 <= start, 0 <= count <= part.size, start + count <= whole.size
  require every row in 0..count { part[row] == whole[start + row] }
  decreases count
  claim positions_of(whole, outcome, first, start + count)
    == positions_of(whole, outcome, first, start)
      + positions_of(part, outcome, first + start, count)

  if count > 0 {
    positions_join(whole, part, outcome, first, start, count - 1)
  }
}

// Only one pair of rising lists gives each row its reason.
internal proof fn reasons_decide_the_lists(gaps: GapView, outcomes: [Outcome]) {
  require gaps.is_ordered(0), gaps.ends_by(outcomes.size)
  require every row, outcome in outcomes { gaps.reason(row) == reason_for(outcome) }
  claim gaps.lists(outcomes, outcomes.size)

  (first, size) = (gaps.first, outcomes.size)
  rise_alike(gaps.overflowed, positions_of(outcomes, :overflowed, first, size), first)
  rise_alike(gaps.divided_by_zero, positions_of(outcomes, :divided_by_zero, first, size), first)
}

proof fn rise_alike(positions: [Int], others: [Int], start: Int) {
  require rise_from(positions, start), rise_from(others, start)
  require every at in positions { others.has(at) }
  require every at in others { positions.has(at) }
  claim positions == others
}
