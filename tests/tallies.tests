import decimals { Aggregate, Aggregation, Column, DecimalType, Plan, Refusal, Tally }
import random
import ./drawn_tally { tally_disagreement }
import ./helpers { divide, expect_rows, money, one_of_each }

const widest = DecimalType { precision: 38, scale: 0 }

fn start(
  aggregate: Aggregate,
  groups: Size = 1,
  source: DecimalType = money,
  rounding: Round = :half_even,
  limit: Int = 1000,
  into: DecimalType? = none,
) -> Tally {
  Tally(Aggregation(aggregate, source, rounding, limit, into), groups)
}

fn feed(edit tally: Tally, values: [i128], groups: [Int]? = none) {
  tally.feed(Column(tally.plan.source(), values), groups)
}

fn of_five_rows(take empty: Tally) -> Tally {
  var tally = empty
  feed(edit tally, [1999, 500, -350, 1, 1000], [0, 2, 0, 2, 2])
  tally
}

test "each group gets its count, and a group with no rows has a total of 0" {
  tally = of_five_rows(start(:total, 4))
  expect tally.counts == [2, 0, 3, 0] and tally.results().declared == DecimalType(9, 2)
  expect_rows(tally.results(), [1649, 0, 1501, 0])
}

test "an average has six more places, and is divided by zero if it has no rows" {
  found = of_five_rows(start(:average, 4)).results()
  expect found.declared == DecimalType(12, 8)
  expect_rows(found, [824_500_000, 0, 500_333_333, 0], divided_by_zero: [1, 3])
}

test "an average is rounded as asked" {
  (rounding, first) = each((Round.half_even, 824), (Round.half_up, 825))
  found = of_five_rows(start(:average, 4, rounding: rounding, into: money)).results()
  expect_rows(found, [first, 0, 500, 0], divided_by_zero: [1, 3])
}

test "reading rounds the exact sum, and leaves it exact" {
  var tally = start(:total, source: DecimalType(5, 3), into: money)
  for cents in [0, 1, 1, 2] {
    feed(edit tally, [4])
    expect_rows(tally.results(), [cents])
  }
}

test "a total that has given up places still adds them up" {
  var tally = start(:total, source: DecimalType(38, 10))
  feed(edit tally, [400, 400])
  expect tally.results().declared == DecimalType(38, 7)
  expect_rows(tally.results(), [1])
}

test "a long type's total is rounded to the places that are left, and nothing is listed" {
  (precision, limit, scale, total) = each(
    (35, 1000, 2, 2049),
    (35, 1001, 1, 205),
    (36, 1000, 1, 205),
    (37, 1000, 0, 20),
    (38, 1000, 0, 20),
    (29, 1_000_000_000, 2, 2049),
    (30, 1_000_000_000, 1, 205),
  )

  var tally = start(:total, source: DecimalType(precision, 2), limit: limit)
  feed(edit tally, [1999, 50])
  expect tally.results().declared == DecimalType(38, scale)
  expect_rows(tally.results(), [total])
}

test "a declared type keeps a long total's cents for its shares, and lists an overflow" {
  long = DecimalType(38, 2)
  amounts: List<i128> = [1999, 50]
  var tally = start(:total, source: long, into: long)
  feed(edit tally, amounts)
  expect_rows(tally.results(), [2049])

  over = Plan(:divide, long, long, :half_even, into: DecimalType(5, 4))
  expect_rows(over.run_single_right(Column(long, amounts), tally.results().pick(0)), [9756, 244])

  feed(edit tally, [long.largest()])
  expect_rows(tally.results(), [0], overflowed: [0])
}

test "a total that has overflowed can come back" {
  var tally = start(:total, into: money)
  expect tally.plan.checks_overflow()
  feed(edit tally, [999_999, 999_999])
  expect_rows(tally.results(), [0], overflowed: [0])
  feed(edit tally, [-999_999])
  expect_rows(tally.results(), [999_999])
}

test "the largest amounts cancel out in any order" {
  most = widest.largest()
  (first, second) = (each(0..5), each(0..4))
  var rows = List.filled(3, most), tally = start(:total, source: widest)
  rows.insert(second, -most)
  rows.insert(first, -most)
  feed(edit tally, rows, [0, 0, 0, 0, 0])
  expect tally.plan.result_type() == widest and tally.plan.width() == :four_words
  expect_rows(tally.results(), [most])
}

test "an average has a result if it fits, though the sum doesn't" {
  most = widest.largest() * each(1, -1)
  var total = start(:total, source: widest), average = start(:average, source: widest)
  feed(edit total, [most, most, most], [0, 0, 0])
  feed(edit average, [most, most, most], [0, 0, 0])
  expect_rows(total.results(), [0], overflowed: [0])
  expect_rows(average.results(), [most])
}

test "any plan can take a tally's results" {
  var amounts = start(:total, 3), quantities = start(:total, 3, source: DecimalType(4, 0))
  feed(edit amounts, [3000, 700, 1250], [0, 0, 1])
  feed(edit quantities, [3, 1, 5], [0, 0, 1])
  (a, b) = (amounts.results(), quantities.results())
  prices =
    Plan(:divide, a.declared, b.declared, :half_even, into: money).run(a.column(), b.column())
  expect_rows(prices, [925, 250, 0], divided_by_zero: [2])
}

test "a tally can take another's results, and an average of no rows costs its group a total" {
  var means = start(:average, 3)
  feed(edit means, [100, 200, 400], [0, 0, 2])
  averages = means.results()
  expect averages.declared == DecimalType(12, 8)
  expect_rows(averages, [150_000_000, 0, 400_000_000], divided_by_zero: [1])

  var tally = start(:total, 2, source: averages.declared)
  tally.feed(averages.column(), [0, 0, 1])
  expect tally.counts == [2, 1] and tally.results().declared == DecimalType(15, 8)
  expect_rows(tally.results(), [0, 400_000_000], divided_by_zero: [0])
}

test "a copy of a tally and a picked total stay the same when the tally is used again" {
  var tally = start(:total)
  feed(edit tally, [100, 200])
  (picked, copied) = (tally.results().pick(0), copy tally)
  tally.clear()
  feed(edit tally, [500])
  expect_rows(tally.results(), [500])
  expect_rows(copied.results(), [300])
  expect picked.declared == DecimalType(9, 2) and picked.value() == 300
}

test "a group that was fed a row with no result has none, and an overflow comes first" {
  lines = divide(money, [1000, 999_999, 700, 300, 100, 800], [400, 50, 0, 200, 0, 200])
  expect_rows(lines, [250, 0, 0, 150, 0, 400], overflowed: [1], divided_by_zero: [2, 4])

  (aggregate, first) = each((Aggregate.total, 400), (Aggregate.average, 200_000_000))
  groups: List<Int> = [0, 1, 2, 0, 1, 2]
  cut = each(0..6)
  var tally = start(aggregate, 3)
  tally.feed(lines.column().rows(cut, 6), groups[cut..])
  tally.feed(lines.column().rows(0, cut), groups[..cut])
  expect tally.counts == [2, 2, 2]
  expect_rows(tally.results(), [first, 0, 0], overflowed: [1], divided_by_zero: [2])
}

test "a row's reason is its group's, even if the other rows overflow" {
  var tally = start(:total, into: money)
  feed(edit tally, [999_999, 999_999], [0, 0])
  tally.feed(one_of_each(money).column().rows(2, 3), [0])
  expect_rows(tally.results(), [0], divided_by_zero: [0])
}

test "a refused batch's rows without a result cost no group its own" {
  lines = one_of_each(money)
  var tally = start(:total, limit: 2)
  expect tally.feed(lines.column().rows(1, 3), [0, 1]) fails :missing_group(1)
  expect tally.feed(lines.column().rows(0, 3), [0, 0, 0]) fails :over_limit(2)
  expect_rows(tally.results(), [0])
}

test "tallies of one plan are apart" {
  plan = Aggregation(:total, money, :half_even, limit: 2)
  var first = Tally(plan, 1), second = Tally(plan, 2)
  feed(edit first, [100, 200], [0, 0])
  feed(edit second, [400, 800], [1, 0])
  expect_rows(first.results(), [300])
  expect_rows(second.results(), [800, 400])
}

test "a batch is refused for its first fault, and changes nothing" {
  var tally = start(:total, 2, limit: 3)
  feed(edit tally, [100, 200], [0, 1])
  expect tally.feed(Column(widest, [1, 2]), [9]) fails :wrong_type(money, widest)
  expect feed(edit tally, [1, 2], [9]) fails :different_sizes(2, 1)
  expect feed(edit tally, [1], [0, 0]) fails :different_sizes(1, 2)
  expect feed(edit tally, [1], []) fails :different_sizes(1, 0)
  expect feed(edit tally, [1, 2, 3], [0, each(2, -1, Int.min_value()), 9]) fails :missing_group(1)
  expect feed(edit tally, [1, 2], [0, 1]) fails :over_limit(1)
  expect tally.counts == [1, 1]
  expect_rows(tally.results(), [100, 200])

  feed(edit tally, [50], [1])
  feed(edit tally, [], [])
  expect_rows(tally.results(), [100, 250])
}

test "a tally can get more groups, and be emptied and used again" {
  var tally = start(:total, 2, limit: 5)
  feed(edit tally, [100, 200], [0, 1])
  expect feed(edit tally, [400, 800], [0, 2]) fails :missing_group(1)
  expect tally.results().declared == DecimalType(7, 2)
  expect_rows(tally.results(), [100, 200])

  tally.add_groups(1)
  feed(edit tally, [400, 800], [0, 2])
  expect_rows(tally.results(), [500, 200, 800])
  expect feed(edit tally, [1, 2], [0, 0]) fails :over_limit(1)
  feed(edit tally, [50], [1])
  expect_rows(tally.results(), [500, 250, 800])

  tally.clear()
  expect tally.counts == [0, 0, 0]
  expect_rows(tally.results(), [0, 0, 0])
  feed(edit tally, [1, 2, 3, 4, 5], [0, 1, 2, 0, 1])
  expect_rows(tally.results(), [5, 7, 3])
}

test "emptying a tally forgets its rows without a result" {
  var tally = start(:total, 0, into: each(money, DecimalType(38, 20), DecimalType(38, 38)))
  tally.add_groups(2)
  tally.feed(one_of_each(money).column().rows(1, 3), [0, 1])
  expect_rows(tally.results(), [0, 0], overflowed: [0], divided_by_zero: [1])
  tally.clear()
  expect_rows(tally.results(), [0, 0])
}

test "with no group numbers, every row is in group 0" {
  var tally = start(:total, 0, limit: 4)
  feed(edit tally, [])
  expect feed(edit tally, [100]) fails :missing_group(0)

  tally.add_groups(2)
  feed(edit tally, [100, 200])
  expect feed(edit tally, [1, 2, 3]) fails :over_limit(2)
  expect_rows(tally.results(), [300, 0])
  tally.feed(divide(money, [1000, 700, 300], [400, 0, 200]).column().rows(1, 3))
  expect tally.counts == [4, 0]
  expect_rows(tally.results(), [0, 0], divided_by_zero: [0])
}

test "one group's sum keeps every carry, however its rows are shared out" {
  size = each(1, 3, 4, 5, 1023, 1024, 1025, 2047, 2048, 2051)
  for units in [widest.largest(), (1 << 96) - 1, 1 << 96, 1 << 64, 1] {
    for signed in [units, -units] {
      var tally = start(:average, source: widest, rounding: :up, limit: size)
      feed(edit tally, List.filled(size, signed))
      expect_rows(tally.results(), [signed])
    }
  }
}

test "a refusal says what's wrong" {
  expect "{Refusal.wrong_type(money, widest)}"
    == "the plan is for a decimal(6, 2), but the column is a decimal(38, 0)"
  expect "{Refusal.different_sizes(2, 1)}" == "the batch has 2 rows, but 1 group number"
  expect "{Refusal.missing_group(7)}" == "the group of the row at position 7 doesn't exist"
  expect "{Refusal.over_limit(1)}" == "the plan's limit leaves room for 1 row"
}

test "drawn tallies agree with the model" (seed: u32, size: u8) {
  var rng = random.new(seed)
  expect tally_disagreement(edit rng, size) is none
}
