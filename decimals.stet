// Decimals of up to 38 digits, with a declared precision and scale.

pub module

import ./kernels/column
import ./planning/result_type as derivation
import ./types/decimal_type

pub type Digits = decimal_type.Digits

pub const max_precision = decimal_type.max_precision

pub type DecimalType = decimal_type.DecimalType
pub type InvalidType = decimal_type.InvalidType
pub type InvalidText = decimal_type.InvalidText
pub type Operation = derivation.Operation
pub type Column = column.Column
pub type OutOfRange = column.OutOfRange

// The type that an operation's results get, unless the caller declares another.
pub fn result_type(operation: Operation, left: DecimalType, right: DecimalType) -> DecimalType {
  derivation.result_type(operation, left, right)
}
