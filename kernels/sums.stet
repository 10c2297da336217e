// The exact sum of each group of a tally, in as many words as its plan's width. That width holds
// the sum of all the rows that the limit allows, so nothing here needs a check.

import parallel
import u128 { U128 }
import ../arithmetic/wide { U256, sign_of }
import ../planning/recipe { Width }
import ./parts
import ./stretch { stretch_size }

// Whether two numbers have the same words, as far as a width goes. That's all that the claims here
// say, so that they need no bounds. The tally's limit then makes each sum exact.
internal spec fn agree(a: Int, b: Int, width: Width) -> Bool {
  opaque

  match width {
    :one_word => (a - b) % (1 << 64) == 0
    :two_words => (a - b) % (1 << 128) == 0
    :four_words => (a - b) % (1 << 256) == 0
  }
}

// If `a` stands for `x` and `b` for `y`, then their wrapped sum stands for the true one.
internal proof fn agreements_add(sum: Int, a: Int, x: Int, b: Int, y: Int, width: Width) {
  require agree(sum, a + b, width), agree(a, x, width), agree(b, y, width)
  claim agree(sum, x + y, width)
}

// A signed number of one, two or four words.
trait Sum: Plain {
  const width: Width
  spec number(self) -> Int

  from_units(units: i128) -> Self
    claim agree(result.number(), units, Self.width)

  plus(self, other: Self) -> Self
    claim agree(result.number(), @number() + other.number(), Self.width)

  widened(self) -> U256
  sum_of(values: [i128]) -> Self
    claim agree(result.number(), values.sum(), Self.width)
}

Int is Sum {
  width = :one_word
  spec fn number(self) -> Int { self }
  inline fn from_units(units: i128) -> Int { Int.wrap(units) }
  inline fn plus(self, other: Int) -> Int { self +% other }
  inline fn widened(self) -> U256 { extended(self) }
  fn sum_of(values: [i128]) -> Int { sum_by_fours(values) }
}

i128 is Sum {
  width = :two_words
  spec fn number(self) -> Int { self }
  inline fn from_units(units: i128) -> i128 { units }
  inline fn plus(self, other: i128) -> i128 { self +% other }
  inline fn widened(self) -> U256 { extended(self) }
  fn sum_of(values: [i128]) -> i128 { sum_by_fours(values) }
}

U256 is Sum {
  width = :four_words
  spec fn number(self) -> Int { @signed_value() }
  inline fn from_units(units: i128) -> U256 { extended(units) }
  inline fn plus(self, other: U256) -> U256 { @wrapping_add(other) }
  inline fn widened(self) -> U256 { self }
  fn sum_of(values: [i128]) -> U256 { long_sum(values) }
}

proof fn addition_agrees<S: Sum>(a: S, x: Int, b: S, y: Int) {
  require agree(a.number(), x, S.width), agree(b.number(), y, S.width)
  claim agree(a.plus(b).number(), x + y, S.width)
}

inline fn extended(n: i128) -> U256 {
  claim result.signed_value() == n

  U256 { high: u128.wrap(sign_of(n)), low: u128.wrap(n) }
}

internal type Sums = one_word(List<Int>) | two_words(List<i128>) | four_words(List<U256>)

internal spec fn Sums.width(self) -> Width {
  match self {
    :one_word(_) => :one_word
    :two_words(_) => :two_words
    :four_words(_) => :four_words
  }
}

internal spec fn Sums.numbers(self) -> [Int] {
  match self {
    :one_word(sums) => sums.map(sum => sum.number())
    :two_words(sums) => sums.map(sum => sum.number())
    :four_words(sums) => sums.map(sum => sum.number())
  }
}

internal fn Sums.new(width: Width, groups: Size) -> Sums {
  claim result.width() == width and result.numbers().size == groups
  claim every group in 0..groups { result.numbers()[group] == 0 }

  match width {
    :one_word => :one_word(List.filled(groups, 0))
    :two_words => :two_words(List.filled(groups, i128(0)))
    :four_words => :four_words(List.filled(groups, U256 {}))
  }
}

internal fn Sums.add_groups(edit self, count: Size) {
  spec before = (old self).numbers()
  claim @width() == (old self).width() and @numbers().size == before.size + count
  claim every group, number in @numbers() { number == (before.get(group) else 0) }

  match edit self {
    :one_word(sums) => sums.grow_by(count, 0)
    :two_words(sums) => sums.grow_by(count, 0)
    :four_words(sums) => sums.grow_by(count, U256 {})
  }
}

// A group's sum, in two's complement.
internal fn Sums.get(self, group: Size) -> U256 {
  claim result.signed_value() == @numbers()[group]
  claim @width() is not :one_word or -(1 << 63) <= result.signed_value() < 1 << 63
  claim @width() is not :two_words or -(1 << 127) <= result.signed_value() < 1 << 127

  match self {
    :one_word(sums) => sums[group].widened()
    :two_words(sums) => sums[group].widened()
    :four_words(sums) => sums[group].widened()
  }
}

// The sum of one group's values, among the rows before `end`.
internal spec fn share_of(group: Int, values: [i128], groups: [Int], end: Int) -> Int {
  require end <= values.size, end <= groups.size
  decreases max(end, 0)

  if end <= 0 { return 0 }
  share_of(group, values, groups, end - 1)
    + if groups[end - 1] == group { values[end - 1] } else { 0 }
}

// Adds each value to the group that has the same position.
internal fn Sums.add_each(edit self, values: [i128], groups: [Int]) {
  require groups.size == values.size
  spec before = (old self).numbers()
  claim @width() == (old self).width() and @numbers().size == before.size
  claim every group, number in @numbers() {
    agree(number, before[group] + share_of(group, values, groups, groups.size), @width())
  }

  match edit self {
    :one_word(sums) => add_each(edit sums, values, groups)
    :two_words(sums) => add_each(edit sums, values, groups)
    :four_words(sums) => add_each(edit sums, values, groups)
  }
}

fn add_each<S: Sum>(edit sums: [S], values: [i128], groups: [Int]) {
  require groups.size == values.size
  claim have_shares(sums, old sums, values, groups, groups.size)

  for at, group in groups {
    (sum, units) = (sums[group], S.from_units(values[at]))
    spec earlier = (old sums)[group].number() + share_of(group, values, groups, at)
    proof addition_agrees(sum, earlier, units, values[at])
    sums[group] = sum.plus(units)
  }
}

spec fn have_shares<S: Sum>(
  sums: [S],
  before: [S],
  values: [i128],
  groups: [Int],
  end: Int,
) -> Bool {
  end <= values.size
    and end <= groups.size
    and sums.size == before.size
    and every group, sum in sums {
      agree(sum.number(), before[group].number() + share_of(group, values, groups, end), S.width)
    }
}

// Adds all of the values to one group.
internal fn Sums.add_all(edit self, values: [i128], group: Size) {
  spec before = (old self).numbers()
  claim @width() == (old self).width() and @numbers().size == before.size
  claim every other, number in @numbers() { other == group or number == before[other] }
  claim agree(@numbers()[group], before[group] + values.sum(), @width())

  match edit self {
    :one_word(sums) => add_all(edit sums[group], values)
    :two_words(sums) => add_all(edit sums[group], values)
    :four_words(sums) => add_all(edit sums[group], values)
  }
}

fn add_all<S: Sum>(edit sum: S, values: [i128]) {
  claim agree(sum.number(), (old sum).number() + values.sum(), S.width)

  split = parts.split(values.size) else {
    sum = sum.plus(S.sum_of(values))
    return
  }

  found = parallel.filled_by(split.count(), k => S.sum_of(values[split.start(k)..split.end(k)]))
  for k, part in found {
    invariant agree(sum.number(), (old sum).number() + values[..split.start(k)].sum(), S.width)

    spec (earlier, own) = (values[..split.start(k)], values[split.start(k)..split.end(k)])
    prove values[..split.end(k)].sum() == earlier.sum() + own.sum()
    proof addition_agrees(sum, (old sum).number() + earlier.sum(), part, own.sum())
    sum = sum.plus(part)
  }
}

fn sum_by_fours<S: Sum>(values: [i128]) -> S {
  claim agree(result.number(), values.sum(), S.width)

  var sum = S.from_units(0), at: Size = 0
  while at + 4 <= values.size {
    invariant at <= values.size and agree(sum.number(), values[..at].sum(), S.width)

    four = sum_of_four<S>(values[at], values[at + 1], values[at + 2], values[at + 3])
    proof four_more(values, at)
    sum = sum.plus(four)
    at += 4
  }

  for row in at..values.size {
    invariant agree(sum.number(), values[..row].sum(), S.width)

    sum = sum.plus(S.from_units(values[row]))
  }

  sum
}

// These are added to each other first, so that they don't all wait for the running sum.
inline fn sum_of_four<S: Sum>(a: i128, b: i128, c: i128, d: i128) -> S {
  claim agree(result.number(), a + b + c + d, S.width)

  first = S.from_units(a).plus(S.from_units(b))
  second = S.from_units(c).plus(S.from_units(d))
  first.plus(second)
}

proof fn four_more(values: [i128], at: Size) {
  require at + 4 <= values.size
  claim values[..at + 4].sum()
    == values[..at].sum() + values[at] + values[at + 1] + values[at + 2] + values[at + 3]
}

fn long_sum(values: [i128]) -> U256 {
  claim agree(result.signed_value(), values.sum(), :four_words)

  var sum = U256 {}, start: Size = 0
  while start < values.size {
    invariant start <= values.size and agree(sum.signed_value(), values[..start].sum(), :four_words)

    end = min(start + stretch_size, values.size)
    stretch = sum_of_stretch(values[start..end])
    prove values[..end].sum() == values[..start].sum() + values[start..end].sum()
    sum = sum.plus(stretch)
    start = end
  }

  sum
}

// Carrying through four words takes three times as long. So this lets two words wrap, and also adds
// up each value's top 32 bits, which come close enough to the sum to say how often they did.
inline fn sum_of_stretch(values: [i128]) -> U256 {
  require values.size <= stretch_size
  claim result.signed_value() == values.sum()

  var wrapped: i128 = 0, tops = 0, at: Size = 0
  while at + 4 <= values.size {
    // The estimate falls short by less than two words hold, so `wrapped` can make up the rest.
    invariant at <= values.size and pin_down(wrapped, tops, values[..at].sum(), at)

    (a, b, c, d) = (values[at], values[at + 1], values[at + 2], values[at + 3])
    four = sum_of_four<i128>(a, b, c, d)
    proof {
      four_more(values, at)
      addition_agrees(wrapped, values[..at].sum(), four, a + b + c + d)
    }

    wrapped = wrapped.plus(four)
    tops +%= (top_of(a) +% top_of(b)) +% (top_of(c) +% top_of(d))
    at += 4
  }

  for row in at..values.size {
    invariant pin_down(wrapped, tops, values[..row].sum(), row)

    wrapped = wrapped.plus(values[row])
    tops +%= top_of(values[row])
  }

  estimate = U256 { high: u128.wrap(tops >> 32), low: U128 { high: u64.wrap(tops) <<% 32 } }
  rest = u128.wrap(wrapped).wrapping_sub(estimate.low)
  prove estimate.signed_value() == tops * (1 << 96)
  prove rest.value() == values.sum() - tops * (1 << 96)
  estimate.plus(U256 { low: rest })
}

// Whether these are the low words and the estimate of a sum of this many values.
spec fn pin_down(wrapped: Int, tops: Int, sum: Int, count: Int) -> Bool {
  agree(wrapped, sum, :two_words)
    and -count * (1 << 31) <= tops <= count * (1 << 31)
    and 0 <= sum - tops * (1 << 96) <= count * (1 << 96)
}

inline fn top_of(units: i128) -> Int {
  claim 0 <= units - result * (1 << 96) < 1 << 96

  Int.wrap(units >> 64) >> 32
}
