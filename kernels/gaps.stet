// A gap is a row that has no result. It holds 0, and its position is listed under its reason.
//
// A run inherits its operands' gaps, which the kernels know nothing of. They answer such a row from
// the 0 that it holds, and that answer is replaced.

part positions

import ../planning/outcome { Outcome }

internal type Reason = overflowed | divided_by_zero

// The positions of the gaps that a run has found so far, in rising order.
internal data Gaps { overflowed: List<Int> = [], divided_by_zero: List<Int> = [] }

// The gaps in some rows, borrowed from the lists of the results that they came from. Row 0 is
// position `first` there, so that taking a batch renumbers nothing.
internal data GapView { overflowed: [Int] = [], divided_by_zero: [Int] = [], first: Size = 0 }

// The gaps of a run's operands. A conversion's one column is on both sides.
internal data Inherited { left: GapView, right: GapView }

// Whether each position is higher than the last, and none is below `start`.
internal spec fn rise_from(positions: [Int], start: Int) -> Bool {
  (every at in positions { start <= at }) and every j in 0..positions.size {
    every i in 0..j { positions[i] < positions[j] }
  }
}

// Whether the lists are in rising order, share no row, and name none before `start`.
internal spec fn GapView.is_ordered(self, start: Int) -> Bool {
  rise_from(@overflowed, @first + start)
    and rise_from(@divided_by_zero, @first + start)
    and every at in @overflowed { not @divided_by_zero.has(at) }
}

internal spec fn GapView.ends_by(self, end: Int) -> Bool {
  (every at in @overflowed { at < @first + end })
    and every at in @divided_by_zero { at < @first + end }
}

internal spec fn GapView.reason(self, row: Int) -> Reason? {
  if @overflowed.has(@first + row) { return :overflowed }
  if @divided_by_zero.has(@first + row) { return :divided_by_zero }
  none
}

// Whether each gap is one of these rows, and holds 0.
internal spec fn GapView.is_blank_in(self, values: [i128]) -> Bool {
  @ends_by(values.size) and every row in 0..values.size { @reason(row) is none or values[row] == 0 }
}

internal spec fn unless_gap(reason: Reason?, otherwise: Outcome) -> Outcome {
  match reason {
    some(:overflowed) => :overflowed
    some(:divided_by_zero) => :divided_by_zero
    none => otherwise
  }
}

internal spec fn reason_for(outcome: Outcome) -> Reason? {
  match outcome {
    :overflowed => :overflowed
    :divided_by_zero => :divided_by_zero
    :units(_) => none
  }
}

internal spec fn Inherited.is_ordered(self) -> Bool { @left.is_ordered(0) and @right.is_ordered(0) }

internal spec fn Inherited.reason(self, row: Int) -> Reason? {
  @left.reason(row) else @right.reason(row)
}

internal inline fn Gaps.view(self, first: Size = 0) -> GapView {
  GapView { overflowed: @overflowed, divided_by_zero: @divided_by_zero, first }
}

internal inline fn Gaps.is_empty(self) -> Bool { @view().is_empty() }

internal inline fn Gaps.clear(edit self) {
  @overflowed.clear()
  @divided_by_zero.clear()
}

// Whether the same rows are gaps, for the same reasons.
internal fn GapView.matches(self, other: GapView) -> Bool {
  @overflowed.map(at => at - @first) == other.overflowed.map(at => at - other.first)
    and @divided_by_zero.map(at => at - @first) == other.divided_by_zero.map(at => at - other.first)
}

internal inline fn GapView.between(self, start: Size, end: Size) -> GapView {
  require start <= end
  claim if @is_ordered(0) {
    result.is_ordered(0)
      and result.ends_by(end - start)
      and every row in 0..end - start { result.reason(row) == @reason(start + row) }
  }

  GapView {
    overflowed: positions_between(@overflowed, @first + start, @first + end),
    divided_by_zero: positions_between(@divided_by_zero, @first + start, @first + end),
    first: @first + start,
  }
}

// Why one row has no result, if it's a gap.
internal fn GapView.find(self, row: Size) -> Reason? {
  claim if @is_ordered(0) { result == @reason(row) }

  var own = @between(row, row + 1)
  own.pass(0)
}

// It searches by halves, so a batch never walks the gaps that are outside it.
inline fn positions_between(positions: [Int], start: Size, end: Size) -> [Int] {
  require start <= end
  claim if rise_from(positions, 0) {
    rise_from(result, start)
      and (every at in result { positions.has(at) and at < end })
      and every at in start..end { result.has(at) == positions.has(at) }
  }

  later = positions[positions.partition_point(at => at < start)..]

  // There can't be more gaps than rows.
  nearest = later.first_items(end - start)
  proof if rise_from(positions, 0) and nearest.size < later.size {
    each_is_higher(later, start, nearest.size)
  }

  nearest[..nearest.partition_point(at => at < end)]
}

proof fn each_is_higher(positions: [Int], start: Int, k: Int) {
  require rise_from(positions, start), 0 <= k < positions.size
  decreases k
  claim positions[k] >= start + k

  if k > 0 { each_is_higher(positions, start, k - 1) }
}

// Overrules a kernel's answers for the rows that are gaps in an operand. Its first row is position
// `first`. The left operand's reason comes first, then the right's, and then the kernel's own.
internal inline fn Inherited.apply(self, first: Size, edit values: [i128], edit gaps: Gaps) {
  spec found = (old gaps).view(first)
  claim if @is_ordered() and found.is_ordered(0) and found.is_blank_in(old values) {
    gaps.view(first).is_merge_of(self, found, values.size)
      and gaps.view(first).has_blanked(old values, values)
  }

  if @left.is_empty() and @right.is_empty() { return }
  own = copy gaps
  gaps.clear()

  // A part's lists are new, and would otherwise grow several times.
  gaps.overflowed.reserve(max(@left.overflowed.size, @right.overflowed.size))
  gaps.divided_by_zero.reserve(max(@left.divided_by_zero.size, @right.divided_by_zero.size))
  merge(self, own.view(first), edit values, edit gaps)
}

// Whether these gaps now hold 0, and no other value has changed.
internal spec fn GapView.has_blanked(self, before: [i128], after: [i128]) -> Bool {
  after.size == before.size and every row in 0..after.size {
    after[row] == if @reason(row) is none { before[row] } else { 0 }
  }
}

// Whether this lists just the rows before `end` that the others do, each for its first reason.
internal spec fn GapView.is_merge_of(self, inherited: Inherited, found: GapView, end: Int) -> Bool {
  @is_ordered(0) and @ends_by(end) and every row in 0..end {
    @reason(row) == (inherited.reason(row) else found.reason(row))
  }
}

fn merge(inherited: Inherited, found: GapView, edit values: [i128], edit gaps: Gaps) {
  require gaps.is_empty()
  claim terminates
  spec is_ordered = inherited.is_ordered() and found.is_ordered(0)
  claim if is_ordered {
    gaps.view(found.first).is_merge_of(inherited, found, values.size)
      and gaps.view(found.first).has_blanked(old values, values)
  }

  size = values.size
  var left = inherited.left, right = inherited.right, own = found
  spec var done: Int = 0
  loop {
    // Each pass takes the row off at least one list.
    decreases left.count() + right.count() + own.count()
    invariant if is_ordered {
      0 <= done <= size
        and left.is_rest_of(inherited.left, done)
        and right.is_rest_of(inherited.right, done)
        and own.is_rest_of(found, done)
        and gaps.view(found.first).is_merge_of(inherited, found, done)
        and gaps.view(found.first).has_blanked(old values, values)
    }

    row = left.next_row(right.next_row(own.next_row(size)))
    if row == size { return }
    values[row] = 0
    reasons = (left.pass(row), right.pass(row), own.pass(row))
    if (reasons.0 else reasons.1 else reasons.2) is some(:overflowed) {
      gaps.overflowed.push(found.first + row)
    } else {
      gaps.divided_by_zero.push(found.first + row)
    }

    spec done = row + 1
  }
}

// Whether this is what's left of `whole` once the rows before `start` have been passed.
spec fn GapView.is_rest_of(self, whole: GapView, start: Int) -> Bool {
  @is_ordered(start) and every row: Int { row < start or @reason(row) == whole.reason(row) }
}

spec fn GapView.count(self) -> Int { @overflowed.size + @divided_by_zero.size }

inline fn GapView.is_empty(self) -> Bool { @overflowed.is_empty() and @divided_by_zero.is_empty() }

// The first row that's listed, or `end` if there's none before that.
inline fn GapView.next_row(self, end: Int) -> Int {
  claim result <= end and (result == end or @reason(result) is not none)
  claim if @is_ordered(0) { @is_ordered(result) }

  limit = @first + end
  min(limit, min(@overflowed.first() else limit, @divided_by_zero.first() else limit)) - @first
}

// Moves past a row that no listed one comes before, and says why it has no result.
inline fn GapView.pass(edit self, row: Int) -> Reason? {
  claim if (old self).is_ordered(row) {
    result == (old self).reason(row) and @is_rest_of(old self, row + 1)
  }

  if @overflowed.first() == @first + row {
    @overflowed = @overflowed[1..]
    return :overflowed
  }

  if @divided_by_zero.first() == @first + row {
    @divided_by_zero = @divided_by_zero[1..]
    return :divided_by_zero
  }

  none
}
