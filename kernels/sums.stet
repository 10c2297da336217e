// The exact sum of each group of a tally, in as many words as its plan's width. That width holds
// the sum of all the rows that the limit allows, so nothing here needs a check.

import parallel
import u128 { U128 }
import ../arithmetic/wide { U256, sign_of }
import ../planning/recipe { Width }
import ./parts
import ./stretch { stretch_size }

// A signed number of one, two or four words.
trait Sum: Plain {
  from_units(units: i128) -> Self
  plus(self, other: Self) -> Self
  widened(self) -> U256
  sum_of(values: [i128]) -> Self
}

Int is Sum {
  inline fn from_units(units: i128) -> Int { Int.wrap(units) }
  inline fn plus(self, other: Int) -> Int { self +% other }
  inline fn widened(self) -> U256 { extended(self) }
  fn sum_of(values: [i128]) -> Int { sum_by_fours(values) }
}

i128 is Sum {
  inline fn from_units(units: i128) -> i128 { units }
  inline fn plus(self, other: i128) -> i128 { self +% other }
  inline fn widened(self) -> U256 { extended(self) }
  fn sum_of(values: [i128]) -> i128 { sum_by_fours(values) }
}

U256 is Sum {
  inline fn from_units(units: i128) -> U256 { extended(units) }
  inline fn plus(self, other: U256) -> U256 { @wrapping_add(other) }
  inline fn widened(self) -> U256 { self }
  fn sum_of(values: [i128]) -> U256 { long_sum(values) }
}

inline fn extended(n: i128) -> U256 { U256 { high: u128.wrap(sign_of(n)), low: u128.wrap(n) } }

internal type Sums = one_word(List<Int>) | two_words(List<i128>) | four_words(List<U256>)

internal fn Sums.new(width: Width, groups: Size) -> Sums {
  match width {
    :one_word => :one_word(List.filled(groups, 0))
    :two_words => :two_words(List.filled(groups, i128(0)))
    :four_words => :four_words(List.filled(groups, U256 {}))
  }
}

internal fn Sums.add_groups(edit self, count: Size) {
  match edit self {
    :one_word(sums) => sums.grow_by(count, 0)
    :two_words(sums) => sums.grow_by(count, 0)
    :four_words(sums) => sums.grow_by(count, U256 {})
  }
}

// A group's sum, in two's complement.
internal fn Sums.get(self, group: Size) -> U256 {
  match self {
    :one_word(sums) => sums[group].widened()
    :two_words(sums) => sums[group].widened()
    :four_words(sums) => sums[group].widened()
  }
}

// Adds each value to the group that has the same position.
internal fn Sums.add_each(edit self, values: [i128], groups: [Int]) {
  match edit self {
    :one_word(sums) => add_each(edit sums, values, groups)
    :two_words(sums) => add_each(edit sums, values, groups)
    :four_words(sums) => add_each(edit sums, values, groups)
  }
}

fn add_each<S: Sum>(edit sums: [S], values: [i128], groups: [Int]) {
  require groups.size == values.size

  for at, group in groups { sums[group] = sums[group].plus(S.from_units(values[at])) }
}

// Adds all of the values to one group.
internal fn Sums.add_all(edit self, values: [i128], group: Size) {
  match edit self {
    :one_word(sums) => add_all(edit sums[group], values)
    :two_words(sums) => add_all(edit sums[group], values)
    :four_words(sums) => add_all(edit sums[group], values)
  }
}

fn add_all<S: Sum>(edit sum: S, values: [i128]) {
  split = parts.split(values.size) else {
    sum = sum.plus(S.sum_of(values))
    return
  }

  found = parallel.filled_by(split.count(), k => S.sum_of(values[split.start(k)..split.end(k)]))
  for part in found { sum = sum.plus(part) }
}

// Four values are added to each other first, so that they don't all wait for the running sum.
fn sum_by_fours<S: Sum>(values: [i128]) -> S {
  var sum = S.from_units(0), at: Size = 0
  while at + 4 <= values.size {
    first = S.from_units(values[at]).plus(S.from_units(values[at + 1]))
    second = S.from_units(values[at + 2]).plus(S.from_units(values[at + 3]))
    sum = sum.plus(first.plus(second))
    at += 4
  }

  for units in values[at..] { sum = sum.plus(S.from_units(units)) }
  sum
}

fn long_sum(values: [i128]) -> U256 {
  var sum = U256 {}, start: Size = 0
  while start < values.size {
    end = min(start + stretch_size, values.size)
    sum = sum.plus(sum_of_stretch(values[start..end]))
    start = end
  }

  sum
}

// Carrying through four words takes three times as long. So this lets two words wrap, and also adds
// up each value's top 32 bits, which come close enough to the sum to say how often they did.
inline fn sum_of_stretch(values: [i128]) -> U256 {
  var wrapped: i128 = 0, tops = 0, at: Size = 0
  while at + 4 <= values.size {
    (a, b, c, d) = (values[at], values[at + 1], values[at + 2], values[at + 3])
    wrapped +%= (a +% b) +% (c +% d)
    tops +%= (top_of(a) +% top_of(b)) +% (top_of(c) +% top_of(d))
    at += 4
  }

  for units in values[at..] {
    wrapped +%= units
    tops +%= top_of(units)
  }

  estimate = U256 { high: u128.wrap(tops >> 32), low: U128 { high: u64.wrap(tops) <<% 32 } }
  estimate.plus(U256 { low: u128.wrap(wrapped).wrapping_sub(estimate.low) })
}

inline fn top_of(units: i128) -> Int { Int.wrap(units >> 64) >> 32 }
