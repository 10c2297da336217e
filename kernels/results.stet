// The results of a plan, and how a run fills them.

import parallel
import ../types/decimal_type { DecimalType }
import ./column { Column }
import ./parts { Parts }
import ./rows { Gaps, Rows }

// There's a value for each row. A row that has no result holds 0, and its position is in one of the
// lists, which are in rising order.
pub type Results {
  pub readonly declared: DecimalType,
  pub readonly values: List<i128> = [],
  pub readonly overflowed: List<Int> = [],
  pub readonly divided_by_zero: List<Int> = [],
}

// Results with no rows yet, for `run_into` to fill.
pub fn Results.new(declared: DecimalType) -> Results { Results { declared } }

// The values, as an operand of another plan. That plan sees a row that has no result as 0.
pub fn Results.column(self) -> Column { column.of_results(@declared, @values) }

// Replaces these results with what `work` makes of the rows, in the memory that's left from the
// last run.
internal fn Results.fill(
  edit self,
  declared: DecimalType,
  rows: Rows,
  work: pure fn(Rows, edit [i128], edit Gaps),
) {
  @declared = declared
  @values.truncate(rows.left.size)
  @values.grow_to(rows.left.size, 0)
  var gaps = Gaps { overflowed: @overflowed.take(), divided_by_zero: @divided_by_zero.take() }
  gaps.overflowed.clear()
  gaps.divided_by_zero.clear()
  match parts.split(rows.left.size) {
    none => work(rows, edit @values, edit gaps)
    some(split) => fill_parts(split, rows, edit @values, edit gaps, work)
  }

  @overflowed = take gaps.overflowed
  @divided_by_zero = take gaps.divided_by_zero
}

fn fill_parts(
  split: Parts,
  rows: Rows,
  edit values: [i128],
  edit gaps: Gaps,
  work: pure fn(Rows, edit [i128], edit Gaps),
) {
  var found = List.filled(split.count(), Gaps {})
  parallel.each_index(found.size, k => {
    // The parts' lists share cache lines, so each is written once at most.
    var own = Gaps {}
    part = rows.between(split.start(k), split.end(k))
    work(part, edit values.chunk_up_to(k, split.part_size), edit own)
    if not (own.overflowed.is_empty() and own.divided_by_zero.is_empty()) { found[k] = own }
  })

  gaps.overflowed.reserve(found.sum(part => part.overflowed.size))
  gaps.divided_by_zero.reserve(found.sum(part => part.divided_by_zero.size))
  for part in take found {
    gaps.overflowed.extend(part.overflowed)
    gaps.divided_by_zero.extend(part.divided_by_zero)
  }
}
