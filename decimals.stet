// Decimals of up to 38 digits, with a declared precision and scale. Make a Plan for two types and
// an operation, and then run it over Columns of values. For totals and averages, make an
// Aggregation, and then feed Columns to a Tally of it.

pub module

import ./arithmetic/ieee
import ./kernels/aggregation
import ./kernels/column
import ./kernels/conversion
import ./kernels/mismatch
import ./kernels/plan
import ./kernels/results
import ./kernels/single
import ./kernels/tally
import ./planning/recipe
import ./planning/result_type as derivation
import ./types/decimal_type
import ./planning/outcome

pub type Outcome = outcome.Outcome
pub type FedRow = outcome.FedRow

pub const max_precision = decimal_type.max_precision

pub type DecimalType = decimal_type.DecimalType
pub type Digits = decimal_type.Digits
pub type Column = column.Column
pub type Single = single.Single
pub type Operation = derivation.Operation
pub type Plan = plan.Plan
pub type Conversion = conversion.Conversion
pub type Aggregate = derivation.Aggregate
pub type Aggregation = aggregation.Aggregation
pub type Tally = tally.Tally
pub type Width = recipe.Width
pub type Results = results.Results

pub type InvalidType = decimal_type.InvalidType
pub type InvalidText = decimal_type.InvalidText
pub type OutOfRange = column.OutOfRange
pub type SingleOutOfRange = single.SingleOutOfRange
pub type MissingRow = results.MissingRow
pub type Mismatch = mismatch.Mismatch
pub type InvalidLimit = aggregation.InvalidLimit
pub type Refusal = tally.Refusal

// The claims on a run's results have this condition, so a caller's claim that relies on them needs
// it too.
pub spec fn floats_follow_ieee() -> Bool { ieee.floats_follow_ieee() }

// The rows that a tally accepts from a batch, for a caller's claims.
pub spec fn batch_of(outcomes: [Outcome], groups: [Int]?) -> [FedRow] {
  tally.batch_of(outcomes, groups)
}

// The type that an operation's results get, unless the caller declares another.
pub fn result_type(operation: Operation, left: DecimalType, right: DecimalType) -> DecimalType {
  derivation.result_type(operation, left, right)
}
