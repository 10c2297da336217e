// Works out how a group's sum becomes its total or its average, and how many words that needs.

import big { Integer }
import ../arithmetic/exact { factors_cancel, product_is_bounded, rounded, size_of }
import ../types/decimal_type { DecimalType }
import ./outcome { in_units }
import ./overflow {
  aggregate_can_overflow, always_aggregates, beyond_38_digits, big_largest, exact_aggregate,
  has_38_digits_at_most, largest_of,
}
import ./recipe {
  Steps, Width, fits_however_rounded, is_narrowest, larger, long_power, rescaling, width_for,
}
import ./result_type { Aggregate, RowLimit }

// The sum gets zeros added or digits dropped, to reach the target's scale. An average is divided by
// its count in the same step, so that it's rounded only once.
pub type TallyRecipe {
  pub readonly aggregate: Aggregate,
  pub readonly source: DecimalType,
  pub readonly limit: RowLimit,
  pub readonly steps: Steps,
  pub readonly target: DecimalType,
  pub readonly rounding: Round,
  pub readonly width: Width,
  pub readonly checks_overflow: Bool,
}
  claim @steps.padded == max(@target.scale - @source.scale, 0)
  claim @steps.dropped == max(@source.scale - @target.scale, 0)
  claim is_narrowest(@width, tally_peak(@aggregate, @source, @limit, @steps))
  claim @checks_overflow or always_aggregates(@aggregate, @source, @limit, @target)

pub fn TallyRecipe.new(
  aggregate: Aggregate,
  source: DecimalType,
  limit: RowLimit,
  target: DecimalType,
  rounding: Round,
) -> TallyRecipe {
  steps = rescaling(source.scale, target)
  TallyRecipe {
    aggregate,
    source,
    limit,
    steps,
    target,
    rounding,
    width: width_for(largest_number(aggregate, source, limit, steps)),
    checks_overflow: aggregate_can_overflow(aggregate, source, limit, target),
  }
}

// What the sum of `count` rows is divided by.
pub inline fn divisor_of(aggregate: Aggregate, count: Int) -> Int {
  match aggregate {
    :total => 1
    :average => count
  }
}

// The dividend and the divisor are largest when one group has every row that the limit allows.
pub spec fn tally_peak(aggregate: Aggregate, source: DecimalType, limit: Int, steps: Steps) -> Int {
  rows = if aggregate is :average { limit } else { 1 }
  max(largest_of(source) * limit * pow10(steps.padded), rows * pow10(steps.dropped))
}

fn largest_number(
  aggregate: Aggregate,
  source: DecimalType,
  limit: RowLimit,
  steps: Steps,
) -> Integer {
  claim result.value() == tally_peak(aggregate, source, limit, steps)

  larger(
    big_largest(source).mul(Integer.from_i128(limit)).mul(long_power(steps.padded)),
    Integer.from_i128(divisor_of(aggregate, limit)).mul(long_power(steps.dropped)),
  )
}

// Where the steps lead, if they're taken with no limit on any number.
pub spec fn TallyRecipe.units(self, sum: Int, divisor: Int) -> Int {
  rounded(sum * pow10(@steps.padded), divisor * pow10(@steps.dropped), @rounding)
}

// Whether a group that's within the limit could have this sum and this count.
pub spec fn TallyRecipe.admits(self, sum: Int, count: Int) -> Bool {
  0 <= count <= @limit and size_of(sum) <= count * largest_of(@source)
}

// No group's sum, with its zeros, or divisor is larger than the number that set the width.
pub proof fn peak_bounds_every_group(recipe: TallyRecipe, sum: Int, count: Int) {
  require recipe.admits(sum, count)

  spec bound = tally_peak(recipe.aggregate, recipe.source, recipe.limit, recipe.steps)
  claim size_of(sum) <= bound and size_of(sum * pow10(recipe.steps.padded)) <= bound
  claim divisor_of(recipe.aggregate, count) * pow10(recipe.steps.dropped) <= bound
  claim size_of(sum) <= count * beyond_38_digits()

  has_38_digits_at_most(recipe.source)
}

// The steps give the exact answer, rounded once, and it fits if the recipe has no check.
pub proof fn group_is_served(recipe: TallyRecipe, sum: Int, count: Int) {
  require recipe.admits(sum, count)

  spec answer = exact_aggregate(recipe.aggregate, recipe.source, sum, count)
  spec divisor = divisor_of(recipe.aggregate, count)
  claim (answer.denominator == 0) == (divisor == 0)
  claim if divisor > 0 {
    recipe.units(sum, divisor) == in_units(answer, recipe.target, recipe.rounding)
  }

  claim if divisor > 0 and not recipe.checks_overflow {
    size_of(recipe.units(sum, divisor)) <= largest_of(recipe.target)
  }

  if divisor > 0 {
    (padded, dropped) = (recipe.steps.padded, recipe.steps.dropped)
    shared_zeros = min(recipe.source.scale, recipe.target.scale)
    pow10_of_sum(padded, shared_zeros)
    pow10_of_sum(dropped, shared_zeros)
    factors_cancel(
      sum * pow10(padded),
      divisor * pow10(dropped),
      pow10(shared_zeros),
      recipe.rounding,
    )
    if not recipe.checks_overflow { fits_however_rounded(answer, recipe.target, recipe.rounding) }
  }
}
