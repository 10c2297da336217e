// A slice of values that are known to fit their declared type. A plan can skip its overflow check
// only because nothing else gets in.

import parallel
import ../arithmetic/ieee { floats_follow_ieee }
import ../planning/outcome { Outcome }
import ../types/decimal_type { DecimalType }
import ../types/range { Range }
import ./gaps { GapView, unless_gap }
import ./parts

// It borrows its values, so making one copies nothing. A column of results also knows its gaps.
pub type Column {
  pub readonly declared: DecimalType,
  pub readonly values: [i128],
  internal readonly gaps: GapView = GapView {},
}
  // The condition is for a column of results, since some of those were worked out in floats.
  claim if floats_follow_ieee() {
    every units in @values { @declared.holds(units) }
  }
  claim if floats_follow_ieee() { @gaps.is_ordered(0) }
  claim if floats_follow_ieee() { @gaps.is_blank_in(@values) }

// Where a batch was cut from makes no difference.
Column is Equal {
  fn equals(self, other: Column) -> Bool {
    @declared == other.declared and @values == other.values and @gaps.matches(other.gaps)
  }
}

// Each row's value, or why it has none.
pub spec fn Column.outcomes(self) -> [Outcome] {
  range_list(0, @values.size).map(at => unless_gap(@gaps.reason(at), :units(@values[at])))
}

pub data OutOfRange { position: Int, declared: DecimalType }

pub OutOfRange is Shown {
  fn text(self) -> Text {
    "the value at position {@position} doesn't fit in a {@declared}"
  }
}

// Checks each value once, however many plans then read it. It fails at the first that doesn't fit.
pub fn Column.new(declared: DecimalType, values: [i128]) -> Column fails OutOfRange {
  from values
  claim succeeds == values.all(units => declared.holds(units))
  claim if succeeds { result.declared == declared and result.values == values }
  claim if succeeds {
    result.outcomes() == values.map(units => Outcome.units(units))
  }

  position = first_misfit_in_parts(declared, values)
  if position < values.size { fail OutOfRange { position, declared } }
  Column { declared, values }
}

fn first_misfit_in_parts(declared: DecimalType, values: [i128]) -> Size {
  claim same as first_misfit

  split = parts.split(values.size) else return first_misfit(declared, values)
  found = parallel.filled_by(split.count(), k => {
    split.start(k) + first_misfit(declared, values[split.start(k)..split.end(k)])
  })

  for k, position in found {
    if position < split.end(k) { return position }
  }

  values.size
}

// New values usually have to come from memory, which is twice as fast if they're asked for a page
// ahead.
const rows_ahead = 256

// The position of the first value that the type doesn't hold, or else the size.
fn first_misfit(declared: DecimalType, values: [i128]) -> Size {
  claim result <= values.size and values[..result].all(units => declared.holds(units))
  claim result == values.size or not declared.holds(values[result])

  range = Range(declared)
  var at: Size = 0
  while at + 4 <= values.size {
    values.prefetch(at + rows_ahead)
    if not (range.has(values[at]) and range.has(values[at + 1])) { break }
    if not (range.has(values[at + 2]) and range.has(values[at + 3])) { break }
    at += 4
  }

  while at < values.size and range.has(values[at]) { at += 1 }
  at
}

// The rows from `start` up to `end`, without checking them again. It keeps their gaps. Like a
// slice, it panics if `end` is past the size, so a loop shortens its last batch.
pub fn Column.rows(self, start: Size, end: Size) -> Column {
  require start <= end <= @values.size
  claim result.declared == @declared and result.values == @values[start..end]
  claim if floats_follow_ieee() { result.outcomes() == @outcomes()[start..end] }

  Column { declared: @declared, values: @values[start..end], gaps: @gaps.between(start, end) }
}

// For a plan's own results, which fit their type without being checked again.
internal fn of_results(declared: DecimalType, values: [i128], gaps: GapView) -> Column {
  from values, gaps
  proved require if floats_follow_ieee() {
    gaps.is_ordered(0)
      and gaps.is_blank_in(values)
      and every units in values { declared.holds(units) }
  }

  claim result.declared == declared and result.values == values and result.gaps == gaps

  Column { declared, values, gaps }
}
