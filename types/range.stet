// Tests whether a type holds a value, without a branch on the value's sign.

import u128 { U128 }
import ./decimal_type { DecimalType }

// Adding `largest` takes the type's values to `0..=span`, so one comparison tests both ends.
pub type Range { largest: i128, span: U128 }

pub inline fn Range.new(declared: DecimalType) -> Range {
  largest = declared.largest()
  Range { largest, span: u128.wrap(largest +% largest) }
}

pub inline fn Range.has(self, units: i128) -> Bool { not @span.less(u128.wrap(units +% @largest)) }
