test "a precision is from 1 to 38, and a scale from 0 to the precision" {
  expect DecimalType(1, 0).whole_digits() == 1
  expect DecimalType(38, 38).whole_digits() == 0
  (precision, scale) = each((0, 0), (39, 0), (5, 6), (5, -1), (-1, -1), (Int.max_value(), 2))
  expect DecimalType(precision, scale) fails InvalidType { .. }
}

test "a type holds as many nines as its precision, and no more" {
  precision = each(1..=38)
  declared = DecimalType(precision, 1)
  nines = i128.parse("9".repeat(precision))
  expect declared.largest() == nines
  expect [0, nines, -nines].all(units => declared.holds(units))
  expect not [nines + 1, -nines - 1, i128.min_value()].any(units => declared.holds(units))
}

test "a type and a refusal read well" {
  expect "{DecimalType(12, 2)}" == "decimal(12, 2)"
  expect "{InvalidType { precision: 2, scale: 3 }}"
    == "there is no decimal(2, 3): the precision must be from 1 to 38, and the scale from 0 to the precision"
}
