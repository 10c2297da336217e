test "a column takes the values that its type holds" {
  values: List<i128> = [999, -999, 0, 5]
  column = Column(DecimalType(3, 1), values)
  expect column.values == values
  expect column.rows(1, 3).values == [-999, 0]
  expect column.rows(4, 4).values.is_empty()
}

test "a column names the first value that is too long" {
  values: List<i128> = [1, each(1000, -1000, i128.min_value(), i128.max_value()), 1000]
  expect Column(DecimalType(3, 1), values) fails OutOfRange { position: 1, .. }
  expect "{OutOfRange { position: 1, declared: DecimalType(3, 1) }}"
    == "the value at position 1 doesn't fit in a decimal(3, 1)"
}

test "a value that is too long is found at any position" {
  declared = DecimalType(each(1, 19, 38), 0)
  for position in 0..11 {
    var values = List.filled_by(11, at => declared.largest() * [1, -1][at % 2])
    expect Column(declared, values).values.size == 11
    values[position] += values[position].sign()
    values[10] = i128.min_value()
    expect Column(declared, values) fails OutOfRange { position, declared }
  }
}

test "a column of several parts names the first value that is too long" {
  declared = DecimalType(3, 1)
  var values = List.filled(3000, i128(-999))
  expect Column(declared, values).values.size == 3000
  for position in [2999, 2048, 2047, 1024, 1023, 0] {
    values[position] = 1000
    expect Column(declared, values) fails OutOfRange { position, declared }
  }
}
