import ./result_type { result_type }

fn overflows(
  operation: Operation,
  left: (Int, Int),
  right: (Int, Int),
  target: (Int, Int),
) -> Bool {
  can_overflow(
    operation,
    DecimalType(left.0, left.1),
    DecimalType(right.0, right.1),
    DecimalType(target.0, target.1),
  )
}

test "one digit decides whether an operation can overflow" {
  (operation, precision, scale) = each(
    (Operation.add, 8, 2),
    (Operation.subtract, 8, 2),
    (Operation.multiply, 10, 3),
    (Operation.divide, 8, 2),
    (Operation.remainder, 4, 2),
  )

  expect not overflows(operation, (7, 2), (3, 1), (precision, scale))
  expect overflows(operation, (7, 2), (3, 1), (precision - 1, scale))
}

test "rounding up can overflow, though the whole digits fit" {
  // 0.99 times 0.99 is 0.9801, which rounds to 0.99 at most, or to 1.0.
  expect not overflows(:multiply, (2, 2), (2, 2), (2, 2))
  expect overflows(:multiply, (2, 2), (2, 2), (1, 1))
}

test "a derived type can overflow once it has lost a whole digit" {
  widest = DecimalType(38, 0)
  operation = each(Operation.add, :subtract, :multiply)
  expect can_overflow(operation, widest, widest, result_type(operation, widest, widest))
  expect not can_overflow(:divide, widest, widest, result_type(:divide, widest, widest))
}
