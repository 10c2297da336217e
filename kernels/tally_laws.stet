// What a tally must never do, in terms of the lists that its user reads. Nothing calls these.

import ../arithmetic/ieee { floats_follow_ieee }
import ../planning/outcome { FedRow, count_in, sum_in }
import ./aggregation { Aggregation }
import ./chain_laws { is_gap }
import ./results { Results }
import ./tally { Tally, skipped_check_makes_no_gap }

spec fn was_fed_a_gap(tally: Tally, group: Int) -> Bool {
  any row in tally.accepted() { row.group == group and row.outcome is not :units(_) }
}

pub fn read_any(tally: Tally) -> Results {
  // No total or average rests on a gap, however long ago that was fed.
  claim if floats_follow_ieee() {
    every group in 0..tally.counts.size {
      if was_fed_a_gap(tally, group) { is_gap(result, group) and result.values[group] == 0 }
    }
  }

  // If the plan has no overflow check, no other group that has rows is ever a gap.
  claim if floats_follow_ieee() and not tally.plan.checks_overflow() {
    every group, count in tally.counts {
      if count > 0 and not was_fed_a_gap(tally, group) { not is_gap(result, group) }
    }
  }

  proof if floats_follow_ieee() { skipped_check_makes_no_gap(tally) }
  tally.results()
}

// A bill that lacks a line never looks fine.
pub fn feed_lines(edit tally: Tally, lines: Results, groups: [Int]) -> Results {
  claim if succeeds and floats_follow_ieee() {
    every at, group in groups {
      if is_gap(lines, at) { is_gap(result, group) and result.values[group] == 0 }
    }
  }

  column = lines.column()
  tally.feed(column, groups)
  spec earlier = (old tally).accepted().size
  prove if floats_follow_ieee() {
    every at, group in groups {
      if is_gap(lines, at) {
        row = tally.accepted()[earlier + at]
        row.group == group and row.outcome is not :units(_)
      }
    }
  }

  read_any(tally)
}

// A tally's results depend only on its accepted rows, which don't say where a batch ended. Their
// order makes no difference either.
pub proof fn order_is_ignored(plan: Aggregation, rows: [FedRow], reordered: [FedRow], groups: Int) {
  require is_permutation(rows, reordered), groups >= 0
  claim plan.outcomes(rows, groups) == plan.outcomes(reordered, groups)
}

// No row, with a result or without one, has any effect on another group.
pub proof fn groups_are_apart(
  plan: Aggregation,
  rows: [FedRow],
  batch: [FedRow],
  groups: Int,
  group: Int,
) {
  require 0 <= group < groups, every row in batch { row.group != group }
  claim plan.outcomes(rows + batch, groups)[group] == plan.outcomes(rows, groups)[group]

  prove sum_in(batch, group) == 0 and count_in(batch, group) == 0
}
