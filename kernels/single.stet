// One value that stands for every row of a run, such as a tax rate or a grand total.

import ../arithmetic/ieee { floats_follow_ieee }
import ../planning/outcome { Outcome }
import ../types/decimal_type { DecimalType }
import ./gaps { Reason, unless_gap }

// It borrows nothing, so it outlives any results that it was picked from. If that row was a gap
// then so is this, for the same reason, and it holds 0 as the row did.
pub type Single {
  pub readonly declared: DecimalType,
  internal readonly units: i128,
  internal readonly reason: Reason? = none,
}
  claim if floats_follow_ieee() { @declared.holds(@units) and (@reason is none or @units == 0) }

// Its value, or why it has none.
pub spec fn Single.outcome(self) -> Outcome { unless_gap(@reason, :units(@units)) }

// The outcomes of a column of this many copies.
pub spec fn Single.outcomes(self, rows: Int) -> [Outcome] {
  range_list(0, rows).map(_ => @outcome())
}

pub data SingleOutOfRange { units: i128, declared: DecimalType }

pub SingleOutOfRange is Shown {
  fn text(self) -> Text { "{@declared.format(@units)} doesn't fit in a {@declared}" }
}

pub fn Single.new(declared: DecimalType, units: i128) -> Single fails SingleOutOfRange {
  claim succeeds == declared.holds(units)
  claim if succeeds {
    result.declared == declared and result.outcome() == :units(units)
  }

  if not declared.holds(units) { fail SingleOutOfRange { units, declared } }
  Single { declared, units }
}

// This is none if it was picked from a gap.
pub fn Single.value(self) -> i128? {
  claim match result {
    some(units) => @outcome() == :units(units)
    none => @outcome() is not :units(_)
  }

  if @reason is none { @units } else { none }
}

// For a row of some results, which fits its type without being checked again.
internal fn of_row(declared: DecimalType, units: i128, reason: Reason?) -> Single {
  proved require if floats_follow_ieee() {
    declared.holds(units) and (reason is none or units == 0)
  }

  claim result.declared == declared and result.outcome() == unless_gap(reason, :units(units))

  Single { declared, units, reason }
}
