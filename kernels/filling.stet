// How a run fills its results, and shares the work among cores. A position always counts from the
// start of the whole run, so the parts' lists only have to be put end to end.

part of results

// Replaces these results with what the kernel makes of the operands, in the memory that's left from
// the last run.
internal fn Results.fill(edit self, kernel: Kernel, operands: Operands) {
  spec outcomes = operands.outcomes(kernel.recipe)
  proved require if floats_follow_ieee() { operands.suit(kernel) }
  claim @declared == kernel.recipe.target
  claim if floats_follow_ieee() { @are(outcomes) }

  @declared = kernel.recipe.target
  @values.truncate(operands.size())
  @values.grow_to(operands.size(), 0)
  var gaps = Gaps { overflowed: @overflowed.take(), divided_by_zero: @divided_by_zero.take() }
  gaps.clear()
  match part_size_for(operands) {
    none => fill_part(kernel, operands, 0, edit @values, edit gaps)
    some(part_size) => fill_rounds(kernel, operands, part_size, edit @values, edit gaps)
  }

  proof if floats_follow_ieee() { outcomes_fit(kernel, operands, @values) }
  @overflowed = take gaps.overflowed
  @divided_by_zero = take gaps.divided_by_zero
}

// Returns none if one core should do it all. This is the only way in which runs are shared out
// differently. Two columns are cut as their checks were, so that a core tends to find its part in
// its own cache. With a single value a part is one stretch, so that its copies stay few.
inline fn part_size_for(operands: Operands) -> Size? {
  if operands.size() <= stretch_size { return none }
  if operands is :columns(_, _) { parts.split(operands.size())?.part_size } else { stretch_size }
}

// Each part keeps its own lists until they're joined. Doing that after a round of `most_parts`
// keeps a single value's short parts from needing memory that grows with the rows. Two columns
// never have more parts than that.
fn fill_rounds(
  kernel: Kernel,
  operands: Operands,
  part_size: Size,
  edit values: [i128],
  edit gaps: Gaps,
) {
  require values.size == operands.size()
  spec outcomes = operands.outcomes(kernel.recipe)
  spec is_served = operands.suit(kernel) and (old gaps).is_empty()
  claim if is_served { are_filled(values, gaps.view(), outcomes, values.size) }

  var start: Size = 0
  while start < values.size {
    // The earlier rounds have their values, and their gaps are listed.
    invariant if is_served { are_filled(values, gaps.view(), outcomes, start) }

    end = min(start + most_parts * part_size, values.size)
    fill_round(kernel, operands, start, part_size, edit values[start..end], edit gaps)
    start = end
  }
}

// Answers the rows from `first` on, on all idle cores, and adds their gaps to the earlier rounds'.
fn fill_round(
  kernel: Kernel,
  operands: Operands,
  first: Size,
  part_size: Size,
  edit values: [i128],
  edit gaps: Gaps,
) {
  require first + values.size <= operands.size()
  spec outcomes = operands.outcomes(kernel.recipe)
  spec is_served = operands.suit(kernel) and (old gaps).view().lists(outcomes, first)
  claim if is_served {
    hold_from(values, outcomes, first, values.size)
      and gaps.view().lists(outcomes, first + values.size)
  }

  split = Parts { rows: values.size, part_size }
  var found = List.filled(split.count(), Gaps {})
  parallel.each_index(found.size, k => {
    // The earlier parts have their values and their own lists, and the later ones have no lists
    // yet.
    invariant if is_served { hold_from(values, outcomes, first, split.start(k)) }
    invariant if is_served {
      every j in 0..k {
        are_gaps_of(found[j], outcomes, first + split.start(j), first + split.end(j))
      }
    }

    invariant every j in k..found.size { found[j].is_empty() }

    (start, end) = (first + split.start(k), first + split.end(k))
    part = operands.rows(start, end)
    var own = Gaps {}
    fill_part(kernel, part, start, edit values.chunk_up_to(k, part_size), edit own)
    proof if is_served { part_has_its_outcomes(kernel, operands, part, start, end) }

    // The parts' lists share cache lines, so each is written once at most.
    if not own.is_empty() { found[k] = own }
  })

  gaps.overflowed.reserve(found.sum(own => own.overflowed.size))
  gaps.divided_by_zero.reserve(found.sum(own => own.divided_by_zero.size))
  for k, own in found {
    // The earlier parts' gaps have been joined, in order.
    invariant if is_served { gaps.view().lists(outcomes, first + split.start(k)) }

    spec before = gaps
    gaps.overflowed.extend(own.overflowed)
    gaps.divided_by_zero.extend(own.divided_by_zero)
    proof if is_served {
      gaps_join(before, own, gaps, outcomes, first + split.start(k), first + split.end(k))
    }
  }
}

// Answers some rows on one core. A single value becomes a column of copies, so the kernels always
// see two columns. Making them for each part costs little in the cache, and far less than passing
// one set from core to core in a batch of a few thousand rows.
inline fn fill_part(
  kernel: Kernel,
  part: Operands,
  first: Size,
  edit values: [i128],
  edit gaps: Gaps,
) {
  require values.size == part.size()
  claim if part.suit(kernel) and (old gaps).is_empty() {
    are_filled(values, gaps.view(first), part.outcomes(kernel.recipe), values.size)
  }

  match part {
    :columns(left, right) => fill_from_columns(kernel, left, right, first, edit values, edit gaps)
    :single_left(left, right) => {
      copies = copies_of(left, values.size)
      fill_from_columns(kernel, copies.column(), right, first, edit values, edit gaps)
      proof copies_stand_in(kernel, part, :columns(copies.column(), right))
    }
    :single_right(left, right) => {
      copies = copies_of(right, values.size)
      fill_from_columns(kernel, left, copies.column(), first, edit values, edit gaps)
      proof copies_stand_in(kernel, part, :columns(left, copies.column()))
    }
  }
}

// The operands' gaps are applied here, since that's slow once the values are in another core's
// cache or in none.
inline fn fill_from_columns(
  kernel: Kernel,
  left: Column,
  right: Column,
  first: Size,
  edit values: [i128],
  edit gaps: Gaps,
) {
  spec columns = Operands.columns(left, right)
  spec is_served = columns.suit(kernel) and (old gaps).is_empty()
  claim if is_served {
    are_filled(values, gaps.view(first), columns.outcomes(kernel.recipe), values.size)
  }

  rows = Rows { left: left.values, right: right.values, first }
  inherited = Inherited { left: left.gaps, right: right.gaps }
  kernel.run(rows, edit values, edit gaps)
  spec own = gaps
  inherited.apply(first, edit values, edit gaps)
  proof if is_served {
    columns_are_rows(kernel, left, right, rows, inherited)
    own_gaps_are_listed(rows, kernel.recipe, old gaps, own)
    reasons_decide_the_lists(gaps.view(first), columns.outcomes(kernel.recipe))
  }
}

fn copies_of(single: Single, count: Size) -> Results {
  claim result.declared == single.declared and result.values.size == count
  claim result.column().outcomes() == single.outcomes(count)

  var copies = Results { declared: single.declared, values: List.filled(count, single.units) }
  match single.reason {
    some(:overflowed) => copies.overflowed = List.filled_by(count, at => at)
    some(:divided_by_zero) => copies.divided_by_zero = List.filled_by(count, at => at)
    none => {}
  }

  copies
}
