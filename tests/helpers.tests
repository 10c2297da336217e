import decimals { Column, DecimalType, Plan, Results }

pub const money = DecimalType { precision: 6, scale: 2 }
pub const rate = DecimalType { precision: 5, scale: 4 }

// The operands and the results all have this type.
pub fn divide(declared: DecimalType, dividends: [i128], divisors: [i128]) -> Results {
  Plan(:divide, declared, declared, :half_even, into: declared)
    .run(Column(declared, dividends), Column(declared, divisors))
}

// Row 0 is 2.5, row 1 overflows, row 2 has a divisor of zero, and row 3 is a real 0.
pub fn one_of_each(declared: DecimalType) -> Results {
  divide(declared, [1000, declared.largest(), 700, 0], [400, 1, 0, 100])
}

pub fn expect_rows(
  found: Results,
  values: [i128],
  overflowed: [Int] = [],
  divided_by_zero: [Int] = [],
) {
  expect found.values == values
  expect found.overflowed == overflowed
  expect found.divided_by_zero == divided_by_zero
}
