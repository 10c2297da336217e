// The results of a plan, and the loop over rows that every kernel uses to fill them.

import u128
import ../planning/recipe { Recipe }
import ../types/decimal_type { DecimalType }
import ./column { Column }

// There's a value for each row. A row that has no result holds 0, and its position is in one of the
// lists, which are in rising order.
pub type Results {
  pub readonly declared: DecimalType,
  pub readonly values: List<i128> = [],
  pub readonly overflowed: List<Int> = [],
  pub readonly divided_by_zero: List<Int> = [],
}

// Results with no rows yet, for `run_into` to fill.
pub fn Results.new(declared: DecimalType) -> Results { Results { declared } }

// The values, as an operand of another plan. That plan sees a row that has no result as 0.
pub fn Results.column(self) -> Column { column.of_results(@declared, @values) }

// Makes room for a run, in the memory that's left from the last one.
internal fn Results.reset(edit self, declared: DecimalType, size: Size) {
  @declared = declared
  @values.truncate(size)
  @values.grow_to(size, 0)
  @overflowed.clear()
  @divided_by_zero.clear()
}

// Stores each row's answer. A kernel answers none for a divisor of 0, or a number that's too large
// to return. This is inlined, so that each kernel gets one loop with the overflow check and one
// without.
internal inline fn Results.fill(
  edit self,
  recipe: Recipe,
  left: [i128],
  right: [i128],
  answer: fn(i128, i128) -> i128?,
) {
  if recipe.checks_overflow {
    largest = recipe.target.largest()
    span = u128.wrap(largest +% largest)

    // Adding `largest` takes the type's range to 0..=span, so one comparison tests both ends.
    @store_each(recipe, left, right, answer, units => not span.less(u128.wrap(units +% largest)))
  } else {
    @store_each(recipe, left, right, answer, _ => true)
  }
}

inline fn Results.store_each(
  edit self,
  recipe: Recipe,
  left: [i128],
  right: [i128],
  answer: fn(i128, i128) -> i128?,
  fits: fn(i128) -> Bool,
) {
  var at = 0
  loop {
    at = store_run(left, right, edit @values, at, answer, fits)
    if at == left.size { return }
    @values[at] = 0
    if recipe.divides and right[at] == 0 { @divided_by_zero.push(at) } else { @overflowed.push(at) }
    at += 1
  }
}

// Stores rows until one has no result, and returns where it stopped. Noting that row is left to the
// caller, since a call in this loop would push its numbers out of registers.
inline fn store_run(
  left: [i128],
  right: [i128],
  edit values: [i128],
  start: Size,
  answer: fn(i128, i128) -> i128?,
  fits: fn(i128) -> Bool,
) -> Size {
  require left.size == right.size, values.size == left.size

  for at in start..left.size {
    units = answer(left[at], right[at]) else return at
    if not fits(units) { return at }
    values[at] = units
  }

  left.size
}
