import decimals { Aggregate, Aggregation, DecimalType, InvalidLimit, Width }
import random
import ./compare { draw_limit, draw_type }
import ./model

fn planned(
  aggregate: Aggregate,
  source: (Int, Int),
  limit: Int,
  into: (Int, Int)? = none,
) -> ((Int, Int), Width, Bool) {
  target = into.map(((precision, scale)) => DecimalType { precision, scale })
  plan = Aggregation(aggregate, DecimalType(source.0, source.1), :half_even, limit, target)
  found = plan.result_type()
  ((found.precision, found.scale), plan.width(), plan.checks_overflow())
}

test "a total's type and width follow its limit" {
  expect planned(:total, (12, 2), 1) == ((12, 2), :one_word, false)
  expect planned(:total, (12, 2), 1_000_000) == ((18, 2), :one_word, false)
  expect planned(:total, (12, 2), 1_000_001) == ((19, 2), :one_word, false)
  expect planned(:total, (12, 2), 10_000_000) == ((19, 2), :two_words, false)
  expect planned(:total, (12, 2), Int.max_value()) == ((31, 2), :two_words, false)
}

test "a limit below 1 is refused" {
  (aggregate, limit) = (each(Aggregate.all), each(0, -1, Int.min_value()))
  expect planned(aggregate, (12, 2), limit) fails InvalidLimit { .. }
  expect "{InvalidLimit { limit: 0 }}" == "the limit on rows must be at least 1, but it's 0"
}

test "places go first past 38 digits" {
  expect planned(:total, (38, 10), 1000) == ((38, 7), :four_words, false)
  expect planned(:total, (38, 2), 1000) == ((38, 0), :four_words, true)
  expect planned(:average, (6, 2), 1000) == ((12, 8), :one_word, false)
  expect planned(:average, (35, 2), 1) == ((38, 5), :two_words, false)
  expect planned(:average, (38, 0), 1000) == ((38, 0), :four_words, false)
}

test "the width grows just where the largest sum outgrows it" {
  expect planned(:total, (12, 2), 9_223_372).1 == :one_word
  expect planned(:total, (12, 2), 9_223_373).1 == :two_words
  expect planned(:total, (36, 0), 170).1 == :two_words
  expect planned(:total, (36, 0), 171).1 == :four_words
}

test "the width holds the added zeros and the divisor, and a wide target costs nothing" {
  expect planned(:total, (12, 2), 1000, (38, 2)).1 == :one_word
  expect planned(:total, (12, 2), 1000, (38, 6)).1 == :two_words
  expect planned(:average, (12, 2), 9).1 == :one_word
  expect planned(:average, (12, 2), 10).1 == :two_words

  // With this limit the sum fits in a word, but ten times the count doesn't.
  limit = Int.max_value() / 9
  expect planned(:total, (1, 1), limit, (38, 0)).1 == :one_word
  expect planned(:average, (1, 1), limit, (38, 0)).1 == :two_words
}

test "a declared type is checked if the limit or the rounding can overflow it" {
  expect planned(:total, (6, 2), 1000, (6, 2)) == ((6, 2), :one_word, true)
  expect not planned(:total, (6, 2), 1, (6, 2)).2
  expect not planned(:average, (6, 2), 1000, (6, 2)).2
  expect planned(:average, (6, 2), 1000, (5, 1)).2
}

test "derived types agree with the model" (seed: u32, aggregate: Aggregate) {
  var rng = random.new(seed)
  (source, limit) = (draw_type(edit rng), draw_limit(edit rng))
  plan = Aggregation(aggregate, source, :down, limit)
  expect plan.result_type() == model.derived_for(aggregate, source, limit)
  expect (plan.aggregate(), plan.source(), plan.limit()) == (aggregate, source, limit)
}

test "a plan keeps its check only if some rows can overflow" (seed: u32) {
  var rng = random.new(seed)
  (source, into, limit) = (draw_type(edit rng), draw_type(edit rng), draw_limit(edit rng))
  (most, rows) = (source.largest(), DecimalType(19, 0))
  total = model.answer(:multiply, source, most, rows, limit, into, :up)
  average = model.converted(source, most, into, :up)
  expect Aggregation(:total, source, :up, limit, into).checks_overflow() == (total is :overflowed)
  expect Aggregation(:average, source, :up, limit, into).checks_overflow()
    == (average is :overflowed)
}
