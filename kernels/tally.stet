// Adds up batches of rows by group. Its sums are exact, and are only rounded as they're read.

import ../arithmetic/wide { U256 }
import ../planning/tally_recipe { TallyRecipe, divisor_of }
import ../types/decimal_type { DecimalType }
import ./aggregation { Aggregation }
import ./column { Column }
import ./gaps { Reason }
import ./long_quotient { long_quotient }
import ./results { Results }
import ./rows { Gaps }
import ./sums { Sums }

pub type Tally {
  pub readonly plan: Aggregation,
  // How many rows each group has been fed, including those with no result.
  pub readonly counts: List<Int>,
  sums: Sums,
  // Why a group has no result, if it was fed a row that had none.
  losses: List<Reason?>,
  rows: Int = 0,
}

// Why a tally can't take a batch. If there are several reasons, it's the first of these.
pub type Refusal =
  | wrong_type(DecimalType, DecimalType)  // The type that was planned for, and the column's.
  | different_sizes(Int, Int)  // How many rows there are, and how many group numbers.
  | missing_group(Int)  // The position of the first row whose group doesn't exist.
  | over_limit(Int)  // How many more rows the tally can take.

pub Refusal is Shown {
  fn text(self) -> Text {
    match self {
      :wrong_type(planned, given) => "the plan is for a {planned}, but the column is a {given}"
      :different_sizes(rows, numbers) => "the batch has {rows.with_noun("row", "rows")}, but "
        + numbers.with_noun("group number", "group numbers")
      :missing_group(position) => "the group of the row at position {position} doesn't exist"
      :over_limit(room) => "the plan's limit leaves room for {room.with_noun("row", "rows")}"
    }
  }
}

// The groups are numbered from 0.
pub fn Tally.new(plan: Aggregation, groups: Size) -> Tally {
  Tally {
    plan,
    counts: List.filled(groups, 0),
    sums: Sums(plan.width(), groups),
    losses: List.filled(groups, none),
  }
}

// The new groups have no rows, and get the next numbers.
pub fn Tally.add_groups(edit self, count: Size) {
  @counts.grow_by(count, 0)
  @sums.add_groups(count)
  @losses.grow_by(count, none)
}

// Forgets every row, so that the whole limit is free again. The groups stay.
pub fn Tally.clear(edit self) { self = Tally(@plan, @counts.size) }

// Adds each row to the group that has the same position, or to group 0 if no groups are given. A
// batch that's refused changes nothing.
pub fn Tally.feed(edit self, column: Column, groups: [Int]? = none) fails Refusal {
  size = column.values.size
  if column.declared != @plan.source() { fail :wrong_type(@plan.source(), column.declared) }
  if groups is some(numbers) and numbers.size != size { fail :different_sizes(size, numbers.size) }
  if size == 0 { return }
  match groups {
    none => @feed_one(column, 0)
    some(numbers) if are_all(numbers, numbers[0]) => @feed_one(column, numbers[0])
    some(numbers) => @feed_each(column, numbers)
  }
}

simd fn are_all(numbers: [Int], group: Int) -> Bool { numbers.all(number => number == group) }

// One group's rows can be added up apart from the tally, which is several times as fast.
fn Tally.feed_one(edit self, column: Column, group: Int) fails Refusal {
  size = column.values.size
  if not (0 <= group < @counts.size) { fail :missing_group(0) }
  @expect_room(size)

  @rows += size
  @counts[group] += size
  @sums.add_all(column.values, group)
  if not column.gaps.overflowed.is_empty() { lose(edit @losses[group], :overflowed) }
  if not column.gaps.divided_by_zero.is_empty() { lose(edit @losses[group], :divided_by_zero) }
}

fn Tally.feed_each(edit self, column: Column, groups: [Int]) fails Refusal {
  if first_missing(groups, @counts.size) is some(position) { fail :missing_group(position) }
  @expect_room(groups.size)

  @rows += groups.size
  for group in groups { @counts[group] += 1 }
  @sums.add_each(column.values, groups)
  for at in column.gaps.overflowed {
    lose(edit @losses[groups[at - column.gaps.first]], :overflowed)
  }

  for at in column.gaps.divided_by_zero {
    lose(edit @losses[groups[at - column.gaps.first]], :divided_by_zero)
  }
}

simd fn first_missing(groups: [Int], count: Size) -> Int? {
  groups.find_where(group => not (0 <= group < count))
}

fn Tally.expect_room(self, rows: Size) fails Refusal {
  room = @plan.limit() - @rows
  if rows > room { fail :over_limit(room) }
}

// An overflow outranks a division by zero, so the order of the rows makes no difference.
inline fn lose(edit loss: Reason?, reason: Reason) {
  if loss is not some(:overflowed) { loss = reason }
}

// The total or the average of each group so far, in a row that has the group's number. A group
// that was fed a row with no result has none.
pub fn Tally.results(self) -> Results {
  recipe = @plan.recipe
  var values = List.filled(@counts.size, i128(0)), gaps = Gaps {}
  for group, count in @counts {
    divisor = divisor_of(recipe.aggregate, count)
    if @losses[group] is some(:overflowed) {
      gaps.overflowed.push(group)
    } else if @losses[group] is some(:divided_by_zero) or divisor == 0 {
      gaps.divided_by_zero.push(group)
    } else if answer(recipe, @sums.get(group), divisor) is some(units) {
      values[group] = units
    } else {
      gaps.overflowed.push(group)
    }
  }

  results.of_groups(recipe.target, values, gaps)
}

// Returns none if the rounded answer doesn't fit.
fn answer(recipe: TallyRecipe, sum: U256, divisor: Int) -> i128? {
  units = try long_quotient(sum, divisor, recipe.steps, recipe.rounding)
  if recipe.checks_overflow and not recipe.target.holds(units) { none } else { units }
}
