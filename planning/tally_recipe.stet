// Works out how a group's sum becomes its total or its average, and how many words that needs.

import big { Integer }
import ../types/decimal_type { DecimalType }
import ./overflow { big_largest, conversion_can_overflow, total_can_overflow }
import ./recipe { Steps, Width, larger, long_power, rescaling, width_for }
import ./result_type { Aggregate, RowLimit }

// The sum gets zeros added or digits dropped, to reach the target's scale. An average is divided by
// its count in the same step, so that it's rounded only once.
pub data TallyRecipe {
  aggregate: Aggregate,
  source: DecimalType,
  limit: RowLimit,
  steps: Steps,
  target: DecimalType,
  rounding: Round,
  width: Width,
  checks_overflow: Bool,
}

pub fn TallyRecipe.new(
  aggregate: Aggregate,
  source: DecimalType,
  limit: RowLimit,
  target: DecimalType,
  rounding: Round,
) -> TallyRecipe {
  steps = rescaling(source.scale, target)
  TallyRecipe {
    aggregate,
    source,
    limit,
    steps,
    target,
    rounding,
    width: width_for(largest_number(aggregate, source, limit, steps)),
    checks_overflow: match aggregate {
      :total => total_can_overflow(source, limit, target)
      // The largest average is the largest value.
      :average => conversion_can_overflow(source, target)
    },
  }
}

// What the sum of `count` rows is divided by.
pub inline fn divisor_of(aggregate: Aggregate, count: Int) -> Int {
  match aggregate {
    :total => 1
    :average => count
  }
}

// The dividend and the divisor are largest when one group has every row that the limit allows.
fn largest_number(
  aggregate: Aggregate,
  source: DecimalType,
  limit: RowLimit,
  steps: Steps,
) -> Integer {
  larger(
    big_largest(source).mul(Integer.from_i128(limit)).mul(long_power(steps.padded)),
    Integer.from_i128(divisor_of(aggregate, limit)).mul(long_power(steps.dropped)),
  )
}
