// The results of a plan, and how a run fills them.

import ../types/decimal_type { DecimalType }
import ./column { Column }
import ./rows { Gaps, Rows }

// There's a value for each row. A row that has no result holds 0, and its position is in one of the
// lists, which are in rising order.
pub type Results {
  pub readonly declared: DecimalType,
  pub readonly values: List<i128> = [],
  pub readonly overflowed: List<Int> = [],
  pub readonly divided_by_zero: List<Int> = [],
}

// Results with no rows yet, for `run_into` to fill.
pub fn Results.new(declared: DecimalType) -> Results { Results { declared } }

// The values, as an operand of another plan. That plan sees a row that has no result as 0.
pub fn Results.column(self) -> Column { column.of_results(@declared, @values) }

// Replaces these results with what `work` makes of the rows, in the memory that's left from the
// last run.
internal fn Results.fill(
  edit self,
  declared: DecimalType,
  rows: Rows,
  work: pure fn(Rows, edit [i128], edit Gaps),
) {
  @declared = declared
  @values.truncate(rows.left.size)
  @values.grow_to(rows.left.size, 0)
  var gaps = Gaps { overflowed: @overflowed.take(), divided_by_zero: @divided_by_zero.take() }
  gaps.overflowed.clear()
  gaps.divided_by_zero.clear()
  work(rows, edit @values, edit gaps)
  @overflowed = take gaps.overflowed
  @divided_by_zero = take gaps.divided_by_zero
}
