// A slice of values that are known to fit their declared type. A plan can skip its overflow check
// only because nothing else gets in.

import ../types/decimal_type { DecimalType }

// It borrows its values, so making one copies nothing.
pub type Column { pub readonly declared: DecimalType, pub readonly values: [i128] }

pub data OutOfRange { position: Int, declared: DecimalType }

pub OutOfRange is Shown {
  fn text(self) -> Text {
    "the value at position {@position} doesn't fit in a {@declared}"
  }
}

// Checks each value once, however many plans then read it. It fails at the first that doesn't fit.
pub fn Column.new(declared: DecimalType, values: [i128]) -> Column fails OutOfRange {
  from values
  claim succeeds == values.all(units => declared.holds(units))
  claim if succeeds { result.declared == declared and result.values == values }

  if values.find_where(units => not declared.holds(units)) is some(position) {
    fail OutOfRange { position, declared }
  }

  Column { declared, values }
}

// The rows from `start` up to `end`, without checking them again.
pub fn Column.rows(self, start: Size, end: Size) -> Column {
  require start <= end <= @values.size
  claim result.declared == @declared and result.values == @values[start..end]

  Column { declared: @declared, values: @values[start..end] }
}

// For a plan's own results, which fit their type without being checked again.
internal fn of_results(declared: DecimalType, values: [i128]) -> Column {
  from values

  Column { declared, values }
}
