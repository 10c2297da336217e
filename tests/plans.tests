import decimals { Conversion, DecimalType, Operation, Plan, result_type }
import random
import ./compare {
  conversion_disagreement, disagreement, draw_column, draw_type, draw_values, row_disagreement,
}
import ./model

test "derived types agree with the model" (seed: u32) {
  var rng = random.new(seed)
  (left, right) = (draw_type(edit rng), draw_type(edit rng))
  for operation in Operation.all {
    expected = model.derived(operation, left, right)
    expect result_type(operation, left, right) == expected
    expect Plan(operation, left, right, :down).result_type() == expected
  }
}

test "plans of any types agree with the model" (seed: u32, rounding: Round) {
  var rng = random.new(seed)
  (left, right) = (draw_type(edit rng), draw_type(edit rng))
  (lefts, rights) = (draw_values(edit rng, left, 4), draw_values(edit rng, right, 4))
  for operation in Operation.all {
    for into in [none, some(draw_type(edit rng))] {
      expect disagreement(Plan(operation, left, right, rounding, into), rounding, lefts, rights)
        is none
    }
  }
}

test "columns of mixed lengths agree with the model" (seed: u32, rounding: Round, size: u8) {
  var rng = random.new(seed)
  (left, right, into) = (draw_type(edit rng), draw_type(edit rng), draw_type(edit rng))
  (a, b) = (draw_column(edit rng, left, size), draw_column(edit rng, right, size))
  operation = Operation.all[rng.below(Operation.all.size)]
  expect row_disagreement(Plan(operation, left, right, rounding, into), rounding, a, b) is none
  expect conversion_disagreement(Conversion(left, into, rounding), rounding, a) is none
}

test "plans at the edges of each width agree with the model" {
  set_time_limit(120s)
  operation = each(Operation.all)
  var rng = random.new(1), types = List<DecimalType>()
  for precision in [1, 9, 18, 19, 20, 37, 38] {
    for scale in [0, 1, precision] { types.push_unique(DecimalType(precision, scale)) }
  }

  for left in types {
    for right in types {
      (lefts, rights) = (draw_values(edit rng, left, 2), draw_values(edit rng, right, 2))
      rounding = Round.all[rng.below(7)]
      for into in [none, some(types[rng.below(types.size)])] {
        expect disagreement(Plan(operation, left, right, rounding, into), rounding, lefts, rights)
          is none
      }
    }
  }
}

test "every one-digit calculation agrees with the model" {
  (operation, rounding) = (each(Operation.all), each(Round.all))
  digits = List.filled_by(19, at => i128(at - 9))
  types = [DecimalType(1, 0), DecimalType(1, 1)]
  for left in types {
    for right in types {
      for into in types {
        expect disagreement(Plan(operation, left, right, rounding, into), rounding, digits, digits)
          is none
      }
    }
  }
}

test "conversions agree with the model" (seed: u32, rounding: Round) {
  var rng = random.new(seed)
  source = draw_type(edit rng)
  values = draw_values(edit rng, source, 20)
  for target in [source, draw_type(edit rng), draw_type(edit rng)] {
    expect conversion_disagreement(Conversion(source, target, rounding), rounding, values) is none
  }
}

// A remainder's largest answer is only estimated, so its check may stay where it isn't needed.
test "a plan keeps its check only if some values can overflow" (seed: u32) {
  var rng = random.new(seed)
  (left, right, into) = (draw_type(edit rng), draw_type(edit rng), draw_type(edit rng))
  for operation in [Operation.add, :subtract, :multiply, :divide] {
    can_overflow = [right.largest(), -right.largest(), 1].any(
      b => model.answer(operation, left, left.largest(), right, b, into, :up) is :overflowed
    )
    expect Plan(operation, left, right, :up, into).checks_overflow() == can_overflow
  }
}

test "a conversion keeps its check only if some value can overflow" (seed: u32) {
  var rng = random.new(seed)
  (source, into) = (draw_type(edit rng), draw_type(edit rng))
  can_overflow = model.converted(source, source.largest(), into, :up) is :overflowed
  expect Conversion(source, into, :up).checks_overflow() == can_overflow
}
