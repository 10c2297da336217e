// The exact sum of each group of a tally, in as many words as its plan's width. That width holds
// the sum of all the rows that the limit allows, so nothing here needs a check.

import u128
import ../arithmetic/wide { U256, sign_of }
import ../planning/recipe { Width }

// A signed number of one, two or four words.
trait Sum: Plain {
  from_units(units: i128) -> Self
  plus(self, other: Self) -> Self
  widened(self) -> U256
}

Int is Sum {
  inline fn from_units(units: i128) -> Int { Int.wrap(units) }
  inline fn plus(self, other: Int) -> Int { self +% other }
  inline fn widened(self) -> U256 { extended(self) }
}

i128 is Sum {
  inline fn from_units(units: i128) -> i128 { units }
  inline fn plus(self, other: i128) -> i128 { self +% other }
  inline fn widened(self) -> U256 { extended(self) }
}

U256 is Sum {
  inline fn from_units(units: i128) -> U256 { extended(units) }
  inline fn plus(self, other: U256) -> U256 { @wrapping_add(other) }
  inline fn widened(self) -> U256 { self }
}

inline fn extended(n: i128) -> U256 { U256 { high: u128.wrap(sign_of(n)), low: u128.wrap(n) } }

internal type Sums = one_word(List<Int>) | two_words(List<i128>) | four_words(List<U256>)

internal fn Sums.new(width: Width, groups: Size) -> Sums {
  match width {
    :one_word => :one_word(List.filled(groups, 0))
    :two_words => :two_words(List.filled(groups, i128(0)))
    :four_words => :four_words(List.filled(groups, U256 {}))
  }
}

internal fn Sums.add_groups(edit self, count: Size) {
  match edit self {
    :one_word(sums) => sums.grow_by(count, 0)
    :two_words(sums) => sums.grow_by(count, 0)
    :four_words(sums) => sums.grow_by(count, U256 {})
  }
}

// A group's sum, in two's complement.
internal fn Sums.get(self, group: Size) -> U256 {
  match self {
    :one_word(sums) => sums[group].widened()
    :two_words(sums) => sums[group].widened()
    :four_words(sums) => sums[group].widened()
  }
}

// Adds each value to the group that has the same position.
internal fn Sums.add_each(edit self, values: [i128], groups: [Int]) {
  match edit self {
    :one_word(sums) => add_each(edit sums, values, groups)
    :two_words(sums) => add_each(edit sums, values, groups)
    :four_words(sums) => add_each(edit sums, values, groups)
  }
}

fn add_each<S: Sum>(edit sums: [S], values: [i128], groups: [Int]) {
  require groups.size == values.size

  for at, group in groups { sums[group] = sums[group].plus(S.from_units(values[at])) }
}
