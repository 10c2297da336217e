fn recipe(operation: Operation, left: (Int, Int), right: (Int, Int), target: (Int, Int)) -> Recipe {
  for_operation(
    operation,
    DecimalType(left.0, left.1),
    DecimalType(right.0, right.1),
    DecimalType(target.0, target.1),
    :half_even,
  )
}

test "operands are lined up, and the answer is brought to the target's scale" {
  expect recipe(:add, (9, 2), (9, 5), (9, 1)).steps == Steps { left_zeros: 3, dropped: 4 }
  expect recipe(:remainder, (9, 5), (9, 2), (9, 7)).steps == Steps { right_zeros: 3, padded: 2 }
  expect recipe(:multiply, (38, 38), (38, 38), (1, 0)).steps == Steps { dropped: 76 }
  expect recipe(:divide, (38, 0), (38, 38), (38, 38)).steps == Steps { left_zeros: 76 }
  expect recipe(:divide, (9, 6), (9, 0), (9, 2)).steps == Steps { right_zeros: 4 }
}

test "the width grows just where the numbers outgrow it" {
  // A sum of two 18-digit numbers has 19 digits, but is still less than 2^63.
  expect recipe(:add, (18, 0), (18, 0), (19, 0)).width == :one_word
  expect recipe(:add, (18, 0), (18, 1), (20, 1)).width == :two_words
  expect recipe(:add, (38, 0), (37, 0), (38, 0)).width == :two_words
  expect recipe(:add, (38, 0), (38, 0), (38, 0)).width == :four_words
  expect recipe(:multiply, (9, 0), (9, 0), (18, 0)).width == :one_word
  expect recipe(:multiply, (18, 0), (1, 0), (19, 0)).width == :one_word
  expect recipe(:multiply, (10, 0), (9, 0), (19, 0)).width == :two_words
  expect recipe(:multiply, (19, 0), (19, 0), (38, 0)).width == :two_words
  expect recipe(:multiply, (20, 0), (19, 0), (38, 0)).width == :four_words
  expect recipe(:divide, (12, 0), (5, 0), (18, 6)).width == :one_word
  expect recipe(:divide, (13, 0), (5, 0), (19, 6)).width == :two_words
  expect recipe(:divide, (33, 0), (5, 0), (38, 6)).width == :four_words
}

test "a wide target costs nothing, but a long power of ten does" {
  expect recipe(:multiply, (5, 2), (5, 2), (38, 4)).width == :one_word
  expect recipe(:multiply, (5, 2), (5, 2), (38, 20)).width == :two_words
  expect recipe(:multiply, (18, 18), (1, 1), (1, 0)).width == :two_words
}
