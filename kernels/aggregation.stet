// A plan for totals or averages. It's made once for a type and a limit, and serves any number of
// tallies.

import ../planning/outcome { FedRow, Outcome, aggregated }
import ../planning/overflow { always_aggregates }
import ../planning/recipe { Width, is_narrowest }
import ../planning/result_type { Aggregate, aggregate_type }
import ../planning/tally_recipe { TallyRecipe, tally_peak }
import ../types/decimal_type { DecimalType }

pub type Aggregation { internal readonly recipe: TallyRecipe }

pub data InvalidLimit { limit: Int }

pub InvalidLimit is Shown {
  fn text(self) -> Text { "the limit on rows must be at least 1, but it's {@limit}" }
}

// `limit` is the most rows that a tally takes, in all of its groups together. The results get a
// type that's derived from it and from the source's, unless `into` declares another. A
// long type's total may get fewer places than its rows have, and is then rounded with nothing
// listed.
pub fn Aggregation.new(
  aggregate: Aggregate,
  source: DecimalType,
  rounding: Round,
  limit: Int,
  into: DecimalType? = none,
) -> Aggregation fails InvalidLimit {
  claim succeeds == (limit >= 1)
  claim if succeeds {
    result.aggregate() == aggregate
      and result.source() == source
      and result.limit() == limit
      and result.rounding() == rounding
      and result.result_type() == (into else aggregate_type(aggregate, source, limit))
  }

  // When a derived type keeps all of its column's places.
  claim if succeeds and into is none {
    (result.result_type().scale >= source.scale)
      == (aggregate == :average or source.scale == 0 or limit <= pow10(38 - source.precision))
  }

  claim if succeeds and not result.checks_overflow() {
    always_aggregates(aggregate, source, limit, result.result_type())
  }

  claim if succeeds {
    is_narrowest(result.width(), tally_peak(aggregate, source, limit, result.recipe.steps))
  }

  if limit < 1 { fail InvalidLimit { limit } }
  target = into else aggregate_type(aggregate, source, limit)
  Aggregation { recipe: TallyRecipe(aggregate, source, limit, target, rounding) }
}

pub fn Aggregation.aggregate(self) -> Aggregate { @recipe.aggregate }

pub fn Aggregation.source(self) -> DecimalType { @recipe.source }

pub fn Aggregation.limit(self) -> Int { @recipe.limit }

pub fn Aggregation.result_type(self) -> DecimalType { @recipe.target }

pub spec fn Aggregation.rounding(self) -> Round { @recipe.rounding }

pub fn Aggregation.width(self) -> Width { @recipe.width }

// This is false only if no rows of the source's type, up to the limit, can overflow the result's.
pub fn Aggregation.checks_overflow(self) -> Bool { @recipe.checks_overflow }

// What each of a tally's groups should get, given all of the rows that it has accepted.
pub spec fn Aggregation.outcomes(self, rows: [FedRow], groups: Int) -> [Outcome] {
  range_list(0, groups)
    .map(group => aggregated(@aggregate(), @source(), rows, group, @result_type(), @rounding()))
}
