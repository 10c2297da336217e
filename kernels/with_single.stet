// How a run with a single value fills its results. Each stretch of the column gets its own copies
// of the value, so the kernels see two columns. Making them again costs little in the cache, and
// far less than passing one set from core to core in a batch of a few thousand rows.

part of results

// Which operand the single value is.
internal type Side = left | right

internal data Pairing { column: Column, single: Single, side: Side }

// Each stretch lists its own gaps until they're joined. Doing that after this many rows keeps those
// lists from growing with the column.
const round_size = most_parts * stretch_size

// Like `fill`, for a column and a single value.
internal fn Results.fill_with_single(
  edit self,
  kernel: Kernel,
  pairing: Pairing,
  outcomes: ProofOnly<List<Outcome>>,
) {
  proved require if floats_follow_ieee() { pairing.leads_to(kernel, outcomes) }
  claim @declared == kernel.recipe.target
  claim if floats_follow_ieee() { @are(outcomes) }

  size = pairing.column.values.size
  @declared = kernel.recipe.target
  var gaps = make_room(size, edit @values, @overflowed.take(), @divided_by_zero.take())
  var start: Size = 0
  while start < size {
    // The earlier rounds have their values, and their gaps are listed.
    invariant if floats_follow_ieee() {
      hold_from(@values, outcomes, 0, start) and list_from(gaps, outcomes, 0, start)
    }

    end = min(start + round_size, size)
    pairing.fill_round(kernel, start, edit @values[start..end], edit gaps, outcomes)
    start = end
  }

  proof if floats_follow_ieee() {
    outcomes_fit(pairing, kernel, outcomes, @values)
    reasons_decide_the_lists(gaps.view(), outcomes)
  }

  @overflowed = take gaps.overflowed
  @divided_by_zero = take gaps.divided_by_zero
}

fn copies_of(single: Single, count: Size) -> Results {
  claim result.declared == single.declared and result.values.size == count
  claim every at in 0..count {
    result.values[at] == single.units and result.gaps().reason(at) == single.reason
  }

  var copies = Results { declared: single.declared, values: List.filled(count, single.units) }
  match single.reason {
    some(:overflowed) => copies.overflowed = List.filled_by(count, at => at)
    some(:divided_by_zero) => copies.divided_by_zero = List.filled_by(count, at => at)
    none => {}
  }

  copies
}

// Answers the column's rows from `first` on, on all idle cores.
fn Pairing.fill_round(
  self,
  kernel: Kernel,
  first: Size,
  edit values: [i128],
  edit gaps: Gaps,
  outcomes: ProofOnly<List<Outcome>>,
) {
  require first + values.size <= @column.values.size
  spec is_served = @leads_to(kernel, outcomes) and list_from(old gaps, outcomes, 0, first)
  claim if is_served {
    hold_from(values, outcomes, first, values.size)
      and list_from(gaps, outcomes, 0, first + values.size)
  }

  split = Parts { rows: values.size, part_size: stretch_size }
  var found = List.filled(split.count(), Gaps {})
  parallel.each_index(found.size, k => {
    // The earlier stretches have their values, and each has its own lists of gaps.
    invariant if is_served { hold_from(values, outcomes, first, split.start(k)) }
    invariant if is_served {
      every j in 0..k {
        list_from(found[j], outcomes, first + split.start(j), split.end(j) - split.start(j))
      }
    }

    own = @fill_stretch(
      kernel,
      first + split.start(k),
      edit values.chunk_up_to(k, stretch_size),
      outcomes,
    )

    // The stretches' lists share cache lines, so each is written once at most.
    if not (own.overflowed.is_empty() and own.divided_by_zero.is_empty()) { found[k] = own }
  })

  for k, own in found {
    // The earlier rounds' and stretches' gaps have been joined, in order.
    invariant if is_served { list_from(gaps, outcomes, 0, first + split.start(k)) }

    start = first + split.start(k)
    spec before = gaps
    add_moved(own.overflowed, start, edit gaps.overflowed)
    add_moved(own.divided_by_zero, start, edit gaps.divided_by_zero)
    proof if is_served {
      lists_join(before, own, gaps, outcomes, start, split.end(k) - split.start(k))
    }
  }
}

// Answers the column's rows from `start` on, and returns their gaps, counted from there.
fn Pairing.fill_stretch(
  self,
  kernel: Kernel,
  start: Size,
  edit values: [i128],
  outcomes: ProofOnly<List<Outcome>>,
) -> Gaps {
  claim if @leads_to(kernel, outcomes) {
    hold_from(values, outcomes, start, values.size)
      and list_from(result, outcomes, start, values.size)
  }

  repeated = copies_of(@single, values.size)
  (batch, copies) = (@column.rows(start, start + values.size), repeated.column())
  (left, right) = if @side == :left { (copies, batch) } else { (batch, copies) }
  rows = Rows { left: left.values, right: right.values }
  inherited = Inherited { left: left.gaps, right: right.gaps }
  var gaps = Gaps {}
  spec empty = gaps
  fill_part(kernel, rows, inherited, edit values, edit gaps)
  spec own = gaps
  inherited.add_to(values.size, edit gaps)
  proof if @leads_to(kernel, outcomes) {
    prove kernel.given_goal().covers_all(rows)
    prove every at in 0..values.size {
      outcome_at(rows, inherited, kernel.recipe, at) == outcomes[start + at]
    }

    own_gaps_are_listed(rows, kernel.recipe, empty, own)
  }

  gaps
}

fn add_moved(positions: [Int], start: Size, edit listed: List<Int>) {
  claim are_added(old listed, positions, start, listed)

  for at in positions { listed.push(start + at) }
}
