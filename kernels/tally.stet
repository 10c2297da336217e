// Adds up batches of rows by group. Its sums are exact, and are only rounded as they're read.

part tally_proofs

import ../arithmetic/exact { size_of }
import ../arithmetic/ieee { floats_follow_ieee }
import ../arithmetic/wide { U256 }
import ../planning/outcome { FedRow, Outcome, aggregated, count_in, fitted, sum_in }
import ../planning/overflow { has_38_digits_at_most, largest_of }
import ../planning/tally_recipe {
  TallyRecipe, divisor_of, group_is_served, peak_bounds_every_group,
}
import ../types/decimal_type { DecimalType }
import ./aggregation { Aggregation }
import ./column { Column }
import ./gaps { GapView, Gaps, Reason, reason_for, unless_gap }
import ./long_quotient { long_quotient }
import ./mismatch { Mismatch }
import ./results { Results, are_gathered }
import ./sums { Sums, agree, agreements_add, share_of }

pub type Tally {
  pub readonly plan: Aggregation,
  // How many rows each group has been fed, including gaps.
  pub readonly counts: List<Int>,
  sums: Sums,
  // Why each group is a gap, if it was fed one.
  reasons: List<Reason?>,
  rows: Int = 0,
  fed: ProofOnly<List<FedRow>> = proof_only([]),
}
  claim @rows == @fed.size and @rows <= @plan.limit()
  claim @reasons.size == @counts.size and @sums.numbers().size == @counts.size
  claim @sums.width() == @plan.width()
  claim are_counts(@counts, @fed)
  claim if floats_follow_ieee() { all_fit(@fed, @plan.source()) }
  claim if floats_follow_ieee() { are_sums(@sums, @fed) }
  claim if floats_follow_ieee() { are_reasons(@reasons, @fed) }

// Every row that it has accepted since it was last emptied. Only claims can see them.
pub spec fn Tally.accepted(self) -> [FedRow] { @fed }

// The rows of a batch. With no groups, they're all in group 0.
pub spec fn batch_of(outcomes: [Outcome], groups: [Int]?) -> [FedRow] {
  range_list(0, outcomes.size)
    .map(at => FedRow { group: groups?.get(at) else 0, outcome: outcomes[at] })
}

// Why a tally can't take a batch. If there are several reasons, it's the first of these.
pub type Refusal =
  | wrong_type(DecimalType, DecimalType)  // The type that was planned for, and the column's.
  | different_sizes(Int, Int)  // How many rows there are, and how many group numbers.
  | missing_group(Int)  // The position of the first row whose group doesn't exist.
  | over_limit(Int)  // How many more rows the tally can take.

pub Refusal is Shown {
  fn text(self) -> Text {
    match self {
      :wrong_type(planned, given) => Mismatch.wrong_type(planned, given).text()
      :different_sizes(rows, numbers) => "the batch has {rows.with_noun("row", "rows")}, but "
        + numbers.with_noun("group number", "group numbers")
      :missing_group(position) => "the group of the row at position {position} doesn't exist"
      :over_limit(room) => "the plan's limit leaves room for {room.with_noun("row", "rows")}"
    }
  }
}

// The groups are numbered from 0.
pub fn Tally.new(plan: Aggregation, groups: Size) -> Tally {
  claim result.plan == plan and result.counts.size == groups and result.accepted() == []

  Tally {
    plan,
    counts: List.filled(groups, 0),
    sums: Sums(plan.width(), groups),
    reasons: List.filled(groups, none),
  }
}

// The new groups have no rows, and get the next numbers.
pub fn Tally.add_groups(edit self, count: Size) {
  claim @plan == old @plan and @counts.size == old @counts.size + count
  claim @accepted() == (old self).accepted()

  @counts.grow_by(count, 0)
  @sums.add_groups(count)
  @reasons.grow_by(count, none)
}

// Forgets every row, so that the whole limit is free again. The groups stay.
pub fn Tally.clear(edit self) {
  claim @plan == old @plan and @counts.size == old @counts.size and @accepted() == []

  self = Tally(@plan, @counts.size)
}

// Adds each row to the group that has the same position, or to group 0 if no groups are given. A
// batch that's refused changes nothing.
pub fn Tally.feed(edit self, column: Column, groups: [Int]? = none) fails Refusal {
  spec batch = batch_of(column.outcomes(), groups)
  claim succeeds
    == (column.declared == @plan.source()
      and (groups?.size else batch.size) == batch.size
      and are_among(batch, @counts.size)
      and (old self).accepted().size + batch.size <= @plan.limit())
  claim if fails :wrong_type(planned, given) {
    planned == @plan.source() and given == column.declared and given != planned
  }

  claim if fails :missing_group(at) { is_first_missing(batch, @counts.size, at) }
  claim if fails { identical(self, old self) }
  claim if succeeds { @accepted() == (old self).accepted() + batch }
  claim @plan == old @plan and @counts.size == old @counts.size

  size = column.values.size
  if column.declared != @plan.source() { fail :wrong_type(@plan.source(), column.declared) }
  if groups is some(numbers) and numbers.size != size { fail :different_sizes(size, numbers.size) }
  if size == 0 { return }
  match groups {
    none => @feed_one(column, 0, proof_only(batch))
    some(numbers) if are_all(numbers, numbers[0]) =>
      @feed_one(column, numbers[0], proof_only(batch))
    some(numbers) => @feed_each(column, numbers, proof_only(batch))
  }
}

simd fn are_all(numbers: [Int], group: Int) -> Bool { numbers.all(number => number == group) }

// One group's rows can be added up apart from the tally, which is several times as fast.
fn Tally.feed_one(edit self, column: Column, group: Int, batch: ProofOnly<List<FedRow>>)
    fails Refusal {
  proved require column.declared == @plan.source(), is_batch(batch, column), batch.size > 0
  proved require every row in batch { row.group == group }
  claim succeeds == (are_among(batch, @counts.size) and old @rows + batch.size <= @plan.limit())
  claim if fails :missing_group(at) { is_first_missing(batch, @counts.size, at) }
  claim if fails { identical(self, old self) } else { @fed == old @fed + batch }
  claim @plan == old @plan and @counts.size == old @counts.size

  size = column.values.size
  if not (0 <= group < @counts.size) { fail :missing_group(0) }
  @expect_room(size)

  @rows += size
  @fed = proof_only(@fed + batch)
  @counts[group] += size
  @sums.add_all(column.values, group)
  if not column.gaps.overflowed.is_empty() { mark(edit @reasons[group], :overflowed) }
  if not column.gaps.divided_by_zero.is_empty() { mark(edit @reasons[group], :divided_by_zero) }
  proof if floats_follow_ieee() {
    batch_has_its_values(batch, column)
    one_sum_grows(old @fed, batch, column.values, group, old @sums, @sums)
    one_reason_follows(old @fed, batch, column.gaps, group, old @reasons, @reasons)
  }
}

fn Tally.feed_each(edit self, column: Column, groups: [Int], batch: ProofOnly<List<FedRow>>)
    fails Refusal {
  proved require column.declared == @plan.source(), is_batch(batch, column)
  proved require is_numbered(batch, groups)
  claim succeeds == (are_among(batch, @counts.size) and old @rows + batch.size <= @plan.limit())
  claim if fails :missing_group(at) { is_first_missing(batch, @counts.size, at) }
  claim if fails { identical(self, old self) } else { @fed == old @fed + batch }
  claim @plan == old @plan and @counts.size == old @counts.size

  if first_missing(groups, @counts.size) is some(position) { fail :missing_group(position) }
  @expect_room(groups.size)

  @rows += groups.size
  @fed = proof_only(@fed + batch)
  count_each(edit @counts, groups)
  @sums.add_each(column.values, groups)
  mark_each(edit @reasons, column.gaps, groups)
  proof {
    each_count_grows(old @fed, batch, groups, old @counts, @counts)
    if floats_follow_ieee() {
      // The values and the gaps that were just read say all that the batch's outcomes do.
      batch_has_its_values(batch, column)
      each_sum_grows(old @fed, batch, column.values, groups, old @sums, @sums)
      each_reason_follows(old @fed, batch, column.gaps, groups, old @reasons, @reasons)
    }
  }
}

fn count_each(edit counts: [Int], groups: [Int]) {
  claim every group, count in counts { count == (old counts)[group] + groups.count_of(group) }

  for group in groups { counts[group] += 1 }
}

fn mark_each(edit reasons: [Reason?], gaps: GapView, groups: [Int]) {
  claim are_all_marked(reasons, old reasons, gaps, groups)

  mark_rows(edit reasons, gaps.overflowed, gaps.first, groups, :overflowed)
  mark_rows(edit reasons, gaps.divided_by_zero, gaps.first, groups, :divided_by_zero)
}

inline fn mark_rows(
  edit reasons: [Reason?],
  positions: [Int],
  first: Size,
  groups: [Int],
  reason: Reason,
) {
  claim are_marked(reasons, old reasons, positions, first, groups, reason)

  for at in positions { mark(edit reasons[groups[at - first]], reason) }
}

simd fn first_missing(groups: [Int], count: Size) -> Int? {
  groups.find_where(group => not (0 <= group < count))
}

fn Tally.expect_room(self, rows: Size) fails Refusal {
  room = @plan.limit() - @rows
  if rows > room { fail :over_limit(room) }
}

// An overflow outranks a division by zero, so the order of the rows makes no difference.
inline fn mark(edit kept: Reason?, reason: Reason) {
  if kept is not some(:overflowed) { kept = reason }
}

// The total or the average of each group so far, in a row that has the group's number. A group
// that was fed a gap is one too.
pub fn Tally.results(self) -> Results {
  spec outcomes = @plan.outcomes(@accepted(), @counts.size)
  claim result.declared == @plan.result_type() and result.values.size == @counts.size
  claim if floats_follow_ieee() { result.are(outcomes) }

  var values = List.filled(@counts.size, i128(0)), gaps = Gaps {}
  for group in 0..values.size {
    invariant if floats_follow_ieee() { are_gathered(values, gaps, outcomes, group) }

    match @answer(group) {
      :units(units) => values[group] = units
      :gap(:overflowed) => gaps.overflowed.push(group)
      :gap(:divided_by_zero) => gaps.divided_by_zero.push(group)
    }
  }

  results.of_groups(@plan.result_type(), values, gaps, proof_only(outcomes))
}

type Answer = units(i128) | gap(Reason)

fn Tally.answer(self, group: Size) -> Answer {
  require group < @counts.size
  claim if floats_follow_ieee() {
    result.outcome() == @plan.outcomes(@fed, @counts.size)[group]
  }

  claim if floats_follow_ieee() and result is :units(units) { @plan.result_type().holds(units) }

  if @reasons[group] is some(reason) { return :gap(reason) }
  (recipe, sum) = (@plan.recipe, @sums.get(group))
  divisor = divisor_of(recipe.aggregate, @counts[group])
  proof if floats_follow_ieee() {
    prove @counts[group] == count_in(@fed, group)
    sum_is_exact(recipe, @fed, group, sum)
    peak_bounds_every_group(recipe, sum_in(@fed, group), count_in(@fed, group))
    group_is_served(recipe, sum_in(@fed, group), count_in(@fed, group))
    has_38_digits_at_most(recipe.target)
  }

  if divisor == 0 { return :gap(:divided_by_zero) }
  units = long_quotient(sum, divisor, recipe.steps, recipe.rounding) else return :gap(:overflowed)
  if recipe.checks_overflow and not recipe.target.holds(units) { return :gap(:overflowed) }
  :units(units)
}
