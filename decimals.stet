// Decimals of up to 38 digits, with a declared precision and scale.

pub module

import ./types/decimal_type

pub type Digits = decimal_type.Digits

pub const max_precision = decimal_type.max_precision

pub type DecimalType = decimal_type.DecimalType
pub type InvalidType = decimal_type.InvalidType
pub type InvalidText = decimal_type.InvalidText
