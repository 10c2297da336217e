// The results of a run or a tally, and how to read them.

part filling, filling_proofs

import parallel
import ../arithmetic/ieee { floats_follow_ieee }
import ../planning/outcome { Outcome }
import ../planning/recipe { Recipe }
import ../types/decimal_type { DecimalType }
import ./column { Column }
import ./gaps {
  GapView, Gaps, Inherited, positions_join, positions_of, reason_for, reasons_decide_the_lists,
  unless_gap,
}
import ./kernel { Kernel }
import ./operands { Operands }
import ./parts { Parts, most_parts }
import ./rows { Rows }
import ./single { Single }
import ./stretch { stretch_size }

// There's a value for each row. A row that has no result is a gap. It holds 0, and its position is
// in one of the lists, which are in rising order.
pub type Results {
  pub readonly declared: DecimalType,
  pub readonly values: List<i128> = [],
  pub readonly overflowed: List<Int> = [],
  pub readonly divided_by_zero: List<Int> = [],
}
  claim if floats_follow_ieee() {
    every units in @values { @declared.holds(units) }
  }
  claim if floats_follow_ieee() { @gaps().is_ordered(0) }
  claim if floats_follow_ieee() { @gaps().is_blank_in(@values) }
  claim if floats_follow_ieee() {
    lists_each_once(@overflowed + @divided_by_zero, @values.size)
  }

// Results with no rows yet, for `run_into` to fill.
pub fn Results.new(declared: DecimalType) -> Results { Results { declared } }

// The values, as an operand of another plan. Each gap stays one in that plan's results.
pub fn Results.column(self) -> Column {
  claim result.declared == @declared and result.values == @values
  claim every outcomes: [Outcome] {
    if @are(outcomes) { result.outcomes() == outcomes }
  }

  column.of_results(@declared, @values, @gaps())
}

pub data MissingRow { position: Int, rows: Int }

pub MissingRow is Shown {
  fn text(self) -> Text {
    "there is no position {@position} in results of {@rows.with_noun("row", "rows")}"
  }
}

// One row, as an operand for every row of another plan. If it's a gap, they'll all be gaps.
pub fn Results.pick(self, position: Int) -> Single fails MissingRow {
  claim succeeds == (0 <= position < @values.size)
  claim if succeeds { result.declared == @declared }
  claim if succeeds and floats_follow_ieee() { result.outcome() == @column().outcomes()[position] }

  if not (0 <= position < @values.size) { fail MissingRow { position, rows: @values.size } }
  single.of_row(@declared, @values[position], @gaps().find(position))
}

// Whether these are the results of rows with these outcomes, with each gap listed once and in
// order.
pub spec fn Results.are(self, outcomes: [Outcome]) -> Bool {
  @values.size == outcomes.size
    and (every at in 0..outcomes.size { @values[at] == outcomes[at].value() })
    and @overflowed == positions_of(outcomes, :overflowed, 0, outcomes.size)
    and @divided_by_zero == positions_of(outcomes, :divided_by_zero, 0, outcomes.size)
}

// Whether the list names only rows that there are, and none of them twice.
spec fn lists_each_once(listed: [Int], rows: Int) -> Bool {
  opaque

  every j in 0..listed.size {
    0 <= listed[j] < rows and every i in 0..j { listed[i] != listed[j] }
  }
}

inline fn Results.gaps(self) -> GapView {
  GapView { overflowed: @overflowed, divided_by_zero: @divided_by_zero }
}

// For a tally, which has a row for each group.
internal fn of_groups(
  declared: DecimalType,
  take values: List<i128>,
  take gaps: Gaps,
  outcomes: ProofOnly<List<Outcome>>,
) -> Results {
  proved require if floats_follow_ieee() {
    are_gathered(values, gaps, outcomes, outcomes.size)
      and every units in values { declared.holds(units) }
  }

  claim result.declared == declared and result.values.size == values.size
  claim if floats_follow_ieee() { result.are(outcomes) }

  Results {
    declared,
    values,
    overflowed: take gaps.overflowed,
    divided_by_zero: take gaps.divided_by_zero,
  }
}

// Whether the rows before `end` have their outcomes, and the later ones are still 0.
internal spec fn are_gathered(values: [i128], gaps: Gaps, outcomes: [Outcome], end: Int) -> Bool {
  values.size == outcomes.size
    and (every at in 0..values.size {
      values[at] == if at < end { outcomes[at].value() } else { 0 }
    })
    and gaps.view().lists(outcomes, end)
}
