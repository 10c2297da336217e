fn derived(operation: Operation, left: (Int, Int), right: (Int, Int)) -> (Int, Int) {
  found = result_type(operation, DecimalType(left.0, left.1), DecimalType(right.0, right.1))
  (found.precision, found.scale)
}

test "a result gets every digit while there is room" {
  expect derived(each(:add, :subtract), (12, 2), (6, 4)) == (15, 4)
  expect derived(:add, (1, 1), (1, 1)) == (2, 1)
  expect derived(:multiply, (12, 2), (6, 4)) == (18, 6)
  expect derived(:multiply, (19, 19), (19, 19)) == (38, 38)
  expect derived(:divide, (12, 2), (6, 4)) == (23, 9)
  expect derived(:divide, (3, 0), (1, 0)) == (9, 6)
  expect derived(:remainder, (12, 2), (6, 4)) == (6, 4)
  expect derived(:remainder, (38, 0), (38, 38)) == (38, 38)
}

test "fractional digits go first when precision runs short" {
  expect derived(:add, (38, 2), (38, 2)) == (38, 1)
  expect derived(:subtract, (30, 0), (20, 20)) == (38, 7)
  expect derived(:multiply, (20, 4), (20, 4)) == (38, 6)
  expect derived(:multiply, (38, 38), (38, 38)) == (38, 38)
  expect derived(:divide, (38, 4), (10, 2)) == (38, 2)
}

test "whole digits go once no fractional digit is left" {
  expect derived(:add, (38, 0), (5, 5)) == (38, 0)
  expect derived(:multiply, (38, 10), (38, 10)) == (38, 0)
  expect derived(:divide, (38, 2), (38, 38)) == (38, 0)
}
