// Runs a plan on one pair of numbers, and returns the result as text.
fn calculate(plan: Plan, left: Str, right: Str) -> Text {
  (a, b) = ([plan.left.parse(left)], [plan.right.parse(right)])
  found = plan.run(Column(plan.left, a), Column(plan.right, b))
  if not found.overflowed.is_empty() { return "overflow" }
  if not found.divided_by_zero.is_empty() { return "division by zero" }
  found.declared.format(found.values[0])
}

const money = DecimalType { precision: 12, scale: 2 }
const rate = DecimalType { precision: 6, scale: 4 }
const widest = DecimalType { precision: 38, scale: 0 }
const fraction = DecimalType { precision: 38, scale: 38 }
const nines = "99999999999999999999999999999999999999"

test "sums and products are exact while there is room" {
  expect result_type(:multiply, money, rate) == DecimalType(18, 6)
  expect calculate(Plan(:add, money, rate, :down), "19.99", "0.0825") == "20.0725"
  expect calculate(Plan(:subtract, rate, money, :down), "0.0825", "19.99") == "-19.9075"
  expect calculate(Plan(:multiply, money, rate, :down), "-19.99", "0.0825") == "-1.649175"
}

test "each mode rounds a tie its own way" {
  (mode, positive, negative) = each(
    (Round.up, "0.13", "-0.13"),
    (Round.down, "0.12", "-0.12"),
    (Round.ceiling, "0.13", "-0.12"),
    (Round.floor, "0.12", "-0.13"),
    (Round.half_up, "0.13", "-0.13"),
    (Round.half_down, "0.12", "-0.12"),
    (Round.half_even, "0.12", "-0.12"),
  )

  plan = Plan(:multiply, money, rate, mode, into: money)
  expect calculate(plan, "0.25", "0.5") == positive
  expect calculate(plan, "0.25", "-0.5") == negative
}

test "a sum is rounded after it's made, and not operand by operand" {
  plan = Plan(:add, rate, rate, :half_up, into: money)
  expect calculate(plan, "0.0025", "0.0025") == "0.01"
  expect calculate(plan, "0.005", "0.005") == "0.01"
}

test "the 76th place of a product breaks a tie" {
  plan = Plan(:multiply, fraction, fraction, :half_up, into: DecimalType(2, 2))

  // These make 0.245, and 0.245 less 2e-76.
  expect calculate(plan, "0.35", "0.7") == "0.25"
  expect calculate(plan, "0.35{"0".repeat(35)}1", "0.6{"9".repeat(36)}8") == "0.24"
}

test "a sum that is too large for an i128 is still exact" {
  cents = DecimalType(38, 2)
  most = cents.format(cents.largest())
  expect calculate(Plan(:add, cents, cents, :down), most, most) == "1{"9".repeat(36)}.9"
  expect calculate(Plan(:subtract, cents, cents, :up), "-{most}", most) == "-2{"0".repeat(36)}.0"
}

test "rounding alone can overflow" {
  expect calculate(Plan(:add, widest, rate, :half_up), nines, "0.4999") == nines
  expect calculate(Plan(:add, widest, rate, :half_up), nines, "0.5") == "overflow"
}

test "overflows are listed by position, and the other rows keep their results" {
  plan = Plan(:multiply, widest, widest, :half_even)
  huge = widest.largest()
  left: List<i128> = [huge, 6, 1 << 62, -huge, huge]
  right: List<i128> = [2, 7, huge, 1, -huge]
  found = plan.run(Column(widest, left), Column(widest, right))
  expect found.values == [0, 42, 0, -huge, 0]
  expect found.overflowed == [0, 2, 4]
}

test "a quotient is rounded once, to a derived or a declared scale" {
  expect calculate(Plan(:divide, money, rate, :half_even), "2", "-3") == "-0.666666667"

  // This is 0.00499999999975, which would be 0.01 if it were rounded to nine places first.
  plan = Plan(:divide, money, money, :half_up, into: money)
  expect calculate(plan, "1000000", "200000000.01") == "0.00"
  expect calculate(plan, "1000000", "200000000.00") == "0.01"
}

test "a quotient can need 76 zeros, or a divisor of four words" {
  expect calculate(Plan(:divide, widest, fraction, :up, into: fraction), "0", "0.5")
    == fraction.format(0)
  expect calculate(Plan(:divide, widest, fraction, :up, into: fraction), nines, "0.5") == "overflow"
  expect calculate(Plan(:divide, fraction, widest, :floor, into: widest), "-0.1", nines) == "-1"
  expect calculate(Plan(:divide, fraction, widest, :half_up, into: widest), "0.9", "4") == "0"
}

test "a remainder has the dividend's sign" {
  plan = Plan(:remainder, money, rate, :half_even)
  expect calculate(plan, "10", each("3.0001", "-3.0001")) == "0.9997"
  expect calculate(plan, "-10", "3.0001") == "-0.9997"
  expect calculate(Plan(:remainder, widest, fraction, :down), nines, "0.7") == "0.3{"0".repeat(37)}"
}

test "a divisor of zero is listed apart from an overflow" {
  digit = DecimalType(1, 0)
  left: List<i128> = [1, 50, 0, 7]
  right: List<i128> = [0, 1, 0, 4]
  var found = Plan(:divide, widest, widest, :down, into: digit)
    .run(Column(widest, left), Column(widest, right))
  expect found.values == [0, 0, 0, 1]
    and found.overflowed == [1]
    and found.divided_by_zero == [0, 2]

  Plan(:add, widest, widest, :down, into: digit)
    .run_into(Column(widest, left[1..2]), Column(widest, right[..1]), edit found)
  expect found.overflowed == [0] and found.divided_by_zero.is_empty()
}

test "a plan says how many words it uses" {
  (precision, words) = each((9, 1), (19, 2), (20, 4))
  factor = DecimalType(precision, 0)
  expect Plan(:multiply, factor, factor, :down).width().words == words
}

test "new results have no rows" {
  found = Results(money)
  expect found.declared == money and found.values.is_empty()
  expect found.overflowed.is_empty() and found.divided_by_zero.is_empty()
}

test "a batch's positions count from its first row" {
  values: List<i128> = [0, 1, 0, 1]
  batch = Column(money, values).rows(1, 4)
  expect Plan(:divide, money, money, :down).run(batch, batch).divided_by_zero == [1]
}

test "results can be reused, and fed to another plan" {
  digit = DecimalType(1, 0)
  values: List<i128> = [9, 2, 3]
  digits = Column(digit, values)
  var out = Plan(:multiply, digit, digit, :down, into: digit).run(digits, digits)
  expect out.overflowed == [0]

  plan = Plan(:add, digit, digit, :down)
  plan.run_into(digits.rows(0, 2), digits.rows(1, 3), edit out)
  expect out.values == [11, 5] and out.overflowed.is_empty()
  next = Plan(:multiply, out.declared, digit, :down)
  expect next.run(out.column(), digits.rows(0, 2)).values == [99, 10]

  plan.run_into(digits.rows(0, 0), digits.rows(0, 0), edit out)
  expect out.values.is_empty()
}

test "a column of several parts has its gaps listed in order, however often it's run" {
  (size, digit) = (each(2047, 2048, 3100), DecimalType(1, 0))
  dividends = List.filled_by(size, at => i128(if at % 101 == 0 { 1000 } else { at % 10 }))
  divisors = List.filled_by(size, at => i128(if at % 67 == 0 { 0 } else { 1 }))
  plan = Plan(:divide, widest, digit, :down, into: digit)
  positions = List.filled_by(size, at => at)
  var out = Results(digit)
  for _ in 0..2 {
    plan.run_into(Column(widest, dividends), Column(digit, divisors), edit out)
    expect out.divided_by_zero == positions.filter(at => at % 67 == 0)
    expect out.overflowed == positions.filter(at => at % 101 == 0 and at % 67 != 0)
    expect out.values
      == positions.map(at => i128(if at % 101 == 0 or at % 67 == 0 { 0 } else { at % 10 }))
  }
}

test "a conversion rounds, pads and lists what doesn't fit" {
  values: List<i128> = [12_350, -12_250, 999_950]
  rates = Column(rate, values)
  shorter = Conversion(rate, DecimalType(4, 2), :half_even)
  found = shorter.run(rates)
  expect found.values == [124, -122, 0] and found.overflowed == [2]
  expect shorter.checks_overflow() and shorter.width() == :one_word

  longer = Conversion(rate, DecimalType(22, 20), :half_even)
  expect longer.result_type().format(longer.run(rates).values[1]) == "-1.22500000000000000000"
  expect not longer.checks_overflow() and longer.width() == :two_words
}

test "a conversion rounds before it looks for an overflow, and never writes a negative zero" {
  (source, into) = (DecimalType(5, 3), DecimalType(4, 2))
  values: List<i128> = [-4, -5, -6, 99_995]
  (rounding, written, overflowed) = each<(Round, List<Text>, List<Int>)>(
    (:half_even, ["0.00", "0.00", "-0.01", "0.00"], [3]),
    (:floor, ["-0.01", "-0.01", "-0.01", "99.99"], []),
  )

  found = Conversion(source, into, rounding).run(Column(source, values))
  expect found.values.map(units => into.format(units)) == written
  expect found.overflowed == overflowed and found.divided_by_zero.is_empty()
}
