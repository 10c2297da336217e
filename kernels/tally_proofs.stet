// Why a tally's counts, sums and reasons are those of the rows that it has accepted.

part of tally

spec fn are_among(rows: [FedRow], groups: Int) -> Bool {
  every row in rows { 0 <= row.group < groups }
}

spec fn is_first_missing(rows: [FedRow], groups: Int, at: Int) -> Bool {
  0 <= at < rows.size and are_among(rows[..at], groups) and not (0 <= rows[at].group < groups)
}

spec fn all_fit(rows: [FedRow], source: DecimalType) -> Bool {
  every row in rows { size_of(row.outcome.value()) <= largest_of(source) }
}

spec fn are_counts(counts: [Int], rows: [FedRow]) -> Bool {
  are_among(rows, counts.size) and every group, count in counts { count == count_in(rows, group) }
}

spec fn are_sums(sums: Sums, rows: [FedRow]) -> Bool {
  every group, number in sums.numbers() { agree(number, sum_in(rows, group), sums.width()) }
}

spec fn are_reasons(reasons: [Reason?], rows: [FedRow]) -> Bool {
  every group, kept in reasons { kept == reason_in(rows, group) }
}

spec fn reason_in(rows: [FedRow], group: Int) -> Reason? {
  if rows.has(FedRow { group, outcome: :overflowed }) { return :overflowed }
  if rows.has(FedRow { group, outcome: :divided_by_zero }) { return :divided_by_zero }
  none
}

spec fn Answer.outcome(self) -> Outcome {
  match self {
    :units(units) => :units(units)
    :gap(:overflowed) => :overflowed
    :gap(:divided_by_zero) => :divided_by_zero
  }
}

spec fn is_batch(batch: [FedRow], column: Column) -> Bool {
  batch.size == column.values.size
    and every at, row in batch { row.outcome == column.outcomes()[at] }
}

spec fn is_numbered(batch: [FedRow], groups: [Int]) -> Bool {
  batch.size == groups.size and every at, row in batch { row.group == groups[at] }
}

spec fn has_values(batch: [FedRow], values: [i128]) -> Bool {
  batch.size == values.size and every at, row in batch { row.outcome.value() == values[at] }
}

spec fn has_gaps(batch: [FedRow], gaps: GapView) -> Bool {
  gaps.is_ordered(0)
    and gaps.ends_by(batch.size)
    and every at, row in batch { reason_for(row.outcome) == gaps.reason(at) }
}

proof fn batch_has_its_values(batch: [FedRow], column: Column) {
  require floats_follow_ieee(), is_batch(batch, column)
  claim has_values(batch, column.values) and has_gaps(batch, column.gaps)
  claim all_fit(batch, column.declared)
}

// What a group's reason becomes, if it's fed rows that overflowed or were divided by zero.
spec fn reason_after(kept: Reason?, overflowed: Bool, divided_by_zero: Bool) -> Reason? {
  if overflowed or kept is some(:overflowed) { return :overflowed }
  if divided_by_zero { :divided_by_zero } else { kept }
}

// Whether the row at one of these positions is in the group.
spec fn reaches(positions: [Int], first: Int, groups: [Int], group: Int) -> Bool {
  any at in positions { groups.get(at - first) == some(group) }
}

spec fn are_marked(
  reasons: [Reason?],
  before: [Reason?],
  positions: [Int],
  first: Int,
  groups: [Int],
  reason: Reason,
) -> Bool {
  reasons.size == before.size and every group, kept in reasons {
    is_reached = reaches(positions, first, groups, group)
    kept == reason_after(before[group], is_reached and reason is :overflowed, is_reached)
  }
}

spec fn are_all_marked(
  reasons: [Reason?],
  before: [Reason?],
  gaps: GapView,
  groups: [Int],
) -> Bool {
  reasons.size == before.size and every group, kept in reasons {
    kept == reason_after(
      before[group],
      reaches(gaps.overflowed, gaps.first, groups, group),
      reaches(gaps.divided_by_zero, gaps.first, groups, group),
    )
  }
}

proof fn rows_join(fed: [FedRow], batch: [FedRow], group: Int) {
  claim count_in(fed + batch, group) == count_in(fed, group) + count_in(batch, group)
  claim sum_in(fed + batch, group) == sum_in(fed, group) + sum_in(batch, group)
  claim reason_in(fed + batch, group) == reason_after(
    reason_in(fed, group),
    batch.has(FedRow { group, outcome: :overflowed }),
    batch.has(FedRow { group, outcome: :divided_by_zero }),
  )
}

proof fn each_count_grows(
  fed: [FedRow],
  batch: [FedRow],
  groups: [Int],
  before: [Int],
  after: [Int],
) {
  require are_counts(before, fed), are_among(batch, before.size), is_numbered(batch, groups)
  require after.size == before.size
  require every group, count in after { count == before[group] + groups.count_of(group) }
  claim are_counts(after, fed + batch)
}

proof fn one_sum_grows(
  fed: [FedRow],
  batch: [FedRow],
  values: [i128],
  group: Int,
  before: Sums,
  after: Sums,
) {
  spec (earlier, numbers, width) = (before.numbers(), after.numbers(), before.width())

  require are_sums(before, fed),
    has_values(batch, values),
    every row in batch { row.group == group }
  require after.width() == width, numbers.size == earlier.size, 0 <= group < numbers.size
  require every other, number in numbers { other == group or number == earlier[other] }
  require agree(numbers[group], earlier[group] + values.sum(), width)

  claim are_sums(after, fed + batch)

  prove every other, number in numbers { agree(number, sum_in(fed + batch, other), width) } by {
    rows_join(fed, batch, other)
    if other == group {
      agreements_add(number, earlier[group], sum_in(fed, group), values.sum(), values.sum(), width)
    }
  }
}

proof fn each_sum_grows(
  fed: [FedRow],
  batch: [FedRow],
  values: [i128],
  groups: [Int],
  before: Sums,
  after: Sums,
) {
  spec (earlier, numbers, width) = (before.numbers(), after.numbers(), before.width())

  require are_sums(before, fed), has_values(batch, values), is_numbered(batch, groups)
  require after.width() == width, numbers.size == earlier.size
  require every group, number in numbers {
    agree(number, earlier[group] + share_of(group, values, groups, groups.size), width)
  }

  claim are_sums(after, fed + batch)

  prove every group, number in numbers { agree(number, sum_in(fed + batch, group), width) } by {
    shares_add_up(batch, values, groups, group, batch.size)
    agreements_add(
      number,
      earlier[group],
      sum_in(fed, group),
      sum_in(batch, group),
      sum_in(batch, group),
      width,
    )
  }
}

proof fn shares_add_up(batch: [FedRow], values: [i128], groups: [Int], group: Int, end: Int) {
  require has_values(batch, values), is_numbered(batch, groups), 0 <= end <= batch.size
  decreases end
  claim sum_in(batch[..end], group) == share_of(group, values, groups, end)

  if end > 0 { shares_add_up(batch, values, groups, group, end - 1) }
}

proof fn one_reason_follows(
  fed: [FedRow],
  batch: [FedRow],
  gaps: GapView,
  group: Int,
  before: [Reason?],
  after: [Reason?],
) {
  require are_reasons(before, fed), has_gaps(batch, gaps), every row in batch { row.group == group }
  require 0 <= group < before.size
  require after == before.with_item_at(
    group,
    reason_after(before[group], gaps.overflowed.size > 0, gaps.divided_by_zero.size > 0),
  )
  claim are_reasons(after, fed + batch)

  groups = batch.map(row => row.group)
  prove every other, kept in after { kept == reason_in(fed + batch, other) } by {
    if gaps.overflowed.size > 0 { prove groups[gaps.overflowed[0] - gaps.first] == group }
    if gaps.divided_by_zero.size > 0 { prove groups[gaps.divided_by_zero[0] - gaps.first] == group }
  }
}

proof fn each_reason_follows(
  fed: [FedRow],
  batch: [FedRow],
  gaps: GapView,
  groups: [Int],
  before: [Reason?],
  after: [Reason?],
) {
  require are_reasons(before, fed), has_gaps(batch, gaps), is_numbered(batch, groups)
  require are_all_marked(after, before, gaps, groups)
  claim are_reasons(after, fed + batch)
}

// The limit keeps the true sum within the width, so its words are all of it.
proof fn sum_is_exact(recipe: TallyRecipe, fed: [FedRow], group: Int, sum: U256) {
  spec (number, exact) = (sum.signed_value(), sum_in(fed, group))

  require all_fit(fed, recipe.source), fed.size <= recipe.limit, agree(number, exact, recipe.width)
  require recipe.width is not :one_word or -(1 << 63) <= number < 1 << 63
  require recipe.width is not :two_words or -(1 << 127) <= number < 1 << 127

  claim number == exact and recipe.admits(exact, count_in(fed, group))

  sum_is_bounded(fed, recipe.source, group, fed.size)
  peak_bounds_every_group(recipe, exact, count_in(fed, group))
}

proof fn sum_is_bounded(rows: [FedRow], source: DecimalType, group: Int, end: Int) {
  require all_fit(rows, source), 0 <= end <= rows.size
  decreases end
  claim size_of(sum_in(rows[..end], group)) <= count_in(rows[..end], group) * largest_of(source)

  if end > 0 { sum_is_bounded(rows, source, group, end - 1) }
}

internal proof fn skipped_check_makes_no_gap(tally: Tally) {
  require floats_follow_ieee()

  spec (rows, outcomes) =
    (tally.accepted(), tally.plan.outcomes(tally.accepted(), tally.counts.size))
  claim tally.plan.checks_overflow() or every group, count in tally.counts {
    count == 0 or reason_in(rows, group) is not none or outcomes[group] is :units(_)
  }

  prove every group, count in tally.counts {
    tally.plan.checks_overflow()
      or count == 0
      or reason_in(rows, group) is not none
      or outcomes[group] is :units(_)
  } by {
    sum_is_bounded(rows, tally.plan.source(), group, rows.size)
    group_is_served(tally.plan.recipe, sum_in(rows, group), count_in(rows, group))
  }
}
