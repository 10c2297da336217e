test "a precision is from 1 to 38, and a scale from 0 to the precision" {
  expect DecimalType(1, 0).whole_digits() == 1
  expect DecimalType(38, 38).whole_digits() == 0
  (precision, scale) = each((0, 0), (39, 0), (5, 6), (5, -1), (-1, -1), (Int.max_value(), 2))
  expect DecimalType(precision, scale) fails InvalidType { .. }
}

test "a type holds as many nines as its precision, and no more" {
  precision = each(1..=38)
  declared = DecimalType(precision, 1)
  nines = i128.parse("9".repeat(precision))
  expect declared.largest() == nines
  expect [0, nines, -nines].all(units => declared.holds(units))
  expect not [nines + 1, -nines - 1, i128.min_value()].any(units => declared.holds(units))
}

test "a type and a refusal read well" {
  expect "{DecimalType(12, 2)}" == "decimal(12, 2)"
  expect "{InvalidType { precision: 2, scale: 3 }}"
    == "there is no decimal(2, 3): the precision must be from 1 to 38, and the scale from 0 to the precision"
}

test "text is read exactly, or refused" {
  money = DecimalType(5, 2)
  expect money.parse("12.5") == 1250
  expect money.parse("-999.99") == -99_999
  expect money.parse("+0001.2300") == 123
  expect money.parse("1.2e2") == 12_000
  expect money.parse("-0e99") == 0
  expect money.parse(each("0.001", "1e-99999999999999999999")) fails :too_many_places
  expect money.parse(each("1000", "-1e3", "1e99999999999999999999")) fails :too_large
  expect money.parse(each("", ".", "1,000", " 1", "nan")) fails :not_a_number
  expect "{InvalidText.too_large}" == "that number has more whole digits than its type allows"
}

test "a refusal of text says what's wrong with it" {
  (text, said) = each(
    ("1.005", "that number has more places than its type's scale"),
    ("1,000", "that isn't a number"),
  )

  found = "{DecimalType(6, 2).parse(text)}" catch why { "{why}" }
  expect found == said
}

test "a value is written with all of its places" {
  expect DecimalType(5, 2).format(1250) == "12.50"
  expect DecimalType(5, 2).format(-5) == "-0.05"
  expect DecimalType(5, 2).format(0) == "0.00"
  expect DecimalType(5, 0).format(-120) == "-120"
  expect DecimalType(38, 38).format(1) == "0.{"0".repeat(37)}1"
}

test "what is written reads back" (declared: DecimalType, seed: i128) {
  units = each(seed % (declared.largest() + 1), declared.largest(), -declared.largest())
  expect declared.parse(declared.format(units)) == units
}
