// How a run with a single value fills its results. Each stretch of the column gets its own copies
// of the value, so the kernels see two columns. Making them again costs little in the cache, and
// far less than passing one set from core to core in a batch of a few thousand rows.

part of results

// Which operand the single value is.
internal type Side = left | right

data Pairing { column: Column, single: Single, side: Side }

// Each stretch lists its own gaps until they're joined. Doing that after this many rows keeps those
// lists from growing with the column.
const round_size = most_parts * stretch_size

// Like `fill`, for a column and a single value.
internal fn Results.fill_with_single(
  edit self,
  kernel: Kernel,
  column: Column,
  single: Single,
  side: Side,
) {
  size = column.values.size
  pairing = Pairing { column, single, side }
  @declared = kernel.recipe.target
  var gaps = make_room(size, edit @values, @overflowed.take(), @divided_by_zero.take())
  for start in 0..size by round_size {
    end = min(start + round_size, size)
    pairing.fill_round(kernel, start, edit @values[start..end], edit gaps)
  }

  @overflowed = take gaps.overflowed
  @divided_by_zero = take gaps.divided_by_zero
}

fn copies_of(single: Single, count: Size) -> Results {
  var copies = Results { declared: single.declared, values: List.filled(count, single.units) }
  match single.loss {
    some(:overflowed) => copies.overflowed = List.filled_by(count, at => at)
    some(:divided_by_zero) => copies.divided_by_zero = List.filled_by(count, at => at)
    none => {}
  }

  copies
}

// Answers the column's rows from `first` on, on all idle cores.
fn Pairing.fill_round(self, kernel: Kernel, first: Size, edit values: [i128], edit gaps: Gaps) {
  var found = List.filled(values.size.ceil_div(stretch_size), Gaps {})
  parallel.each_index(found.size, k => {
    own = @fill_stretch(kernel, first + k * stretch_size, edit values.chunk_up_to(k, stretch_size))

    // The stretches' lists share cache lines, so each is written once at most.
    if not (own.overflowed.is_empty() and own.divided_by_zero.is_empty()) { found[k] = own }
  })

  for k, own in found {
    add_moved(own.overflowed, first + k * stretch_size, edit gaps.overflowed)
    add_moved(own.divided_by_zero, first + k * stretch_size, edit gaps.divided_by_zero)
  }
}

// Answers the column's rows from `start` on, and returns their gaps, counted from there.
fn Pairing.fill_stretch(self, kernel: Kernel, start: Size, edit values: [i128]) -> Gaps {
  repeated = copies_of(@single, values.size)
  (batch, copies) = (@column.rows(start, start + values.size), repeated.column())
  (left, right) = if @side == :left { (copies, batch) } else { (batch, copies) }
  rows = Rows { left: left.values, right: right.values }
  inherited = Inherited { left: left.gaps, right: right.gaps }
  var gaps = Gaps {}
  fill_part(kernel, rows, inherited, edit values, edit gaps)
  inherited.add_to(values.size, edit gaps)
  gaps
}

fn add_moved(positions: [Int], start: Size, edit listed: List<Int>) {
  for at in positions { listed.push(start + at) }
}
