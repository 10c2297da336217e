import decimals { Results }

pub fn expect_rows(
  found: Results,
  values: [i128],
  overflowed: [Int] = [],
  divided_by_zero: [Int] = [],
) {
  expect found.values == values
  expect found.overflowed == overflowed
  expect found.divided_by_zero == divided_by_zero
}
