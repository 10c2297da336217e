// The results of a plan, and how a run fills them.

part with_single, with_single_proofs

import parallel
import ../arithmetic/ieee { floats_follow_ieee }
import ../planning/outcome { Outcome }
import ../planning/recipe { Recipe }
import ../types/decimal_type { DecimalType }
import ./column { Column }
import ./gaps {
  GapView, Gaps, Inherited, positions_join, positions_of, reason_for, reasons_decide_the_lists,
  rise_from, unless_gap,
}
import ./goal { part_is_covered }
import ./kernel { Kernel }
import ./parts { Parts, most_parts }
import ./rows { Rows, none_listed_yet, part_is_stored }
import ./single { Single }
import ./stretch { stretch_size }

// There's a value for each row. A row that has no result is a gap. It holds 0, and its position is
// in one of the lists, which are in rising order.
pub type Results {
  pub readonly declared: DecimalType,
  pub readonly values: List<i128> = [],
  pub readonly overflowed: List<Int> = [],
  pub readonly divided_by_zero: List<Int> = [],
}
  claim if floats_follow_ieee() {
    every units in @values { @declared.holds(units) }
  }
  claim if floats_follow_ieee() { @gaps().is_ordered(0) }
  claim if floats_follow_ieee() { @gaps().is_blank_in(@values) }
  claim if floats_follow_ieee() {
    lists_each_once(@overflowed + @divided_by_zero, @values.size)
  }

// Whether the list names only rows that there are, and none of them twice.
spec fn lists_each_once(listed: [Int], rows: Int) -> Bool {
  opaque

  every j in 0..listed.size {
    0 <= listed[j] < rows and every i in 0..j { listed[i] != listed[j] }
  }
}

// Whether these are the results of rows with these outcomes, with each gap listed once and in
// order.
pub spec fn Results.are(self, outcomes: [Outcome]) -> Bool {
  @values.size == outcomes.size
    and (every at in 0..outcomes.size { @values[at] == outcomes[at].value() })
    and @overflowed == positions_of(outcomes, :overflowed, 0, outcomes.size)
    and @divided_by_zero == positions_of(outcomes, :divided_by_zero, 0, outcomes.size)
}

// Results with no rows yet, for `run_into` to fill.
pub fn Results.new(declared: DecimalType) -> Results { Results { declared } }

inline fn Results.gaps(self) -> GapView {
  GapView { overflowed: @overflowed, divided_by_zero: @divided_by_zero }
}

// For a tally, which has a row for each group.
internal fn of_groups(
  declared: DecimalType,
  take values: List<i128>,
  take gaps: Gaps,
  outcomes: ProofOnly<List<Outcome>>,
) -> Results {
  proved require if floats_follow_ieee() {
    are_gathered(values, gaps, outcomes, outcomes.size)
      and every units in values { declared.holds(units) }
  }

  claim result.declared == declared and result.values.size == values.size
  claim if floats_follow_ieee() { result.are(outcomes) }

  Results {
    declared,
    values,
    overflowed: take gaps.overflowed,
    divided_by_zero: take gaps.divided_by_zero,
  }
}

// Whether the rows before `end` have their outcomes, and the later ones are still 0.
internal spec fn are_gathered(values: [i128], gaps: Gaps, outcomes: [Outcome], end: Int) -> Bool {
  values.size == outcomes.size
    and (every at in 0..values.size {
      values[at] == if at < end { outcomes[at].value() } else { 0 }
    })
    and gaps.view().lists(outcomes, end)
}

// The values, as an operand of another plan. Each gap stays one in that plan's results.
pub fn Results.column(self) -> Column {
  claim result.declared == @declared and result.values == @values
  claim every outcomes: [Outcome] {
    if @are(outcomes) { result.outcomes() == outcomes }
  }

  column.of_results(@declared, @values, @gaps())
}

pub data MissingRow { position: Int, rows: Int }

pub MissingRow is Shown {
  fn text(self) -> Text {
    "there is no position {@position} in results of {@rows.with_noun("row", "rows")}"
  }
}

// One row, as an operand for every row of another plan. If it's a gap, they'll all be gaps.
pub fn Results.pick(self, position: Int) -> Single fails MissingRow {
  claim succeeds == (0 <= position < @values.size)
  claim if succeeds { result.declared == @declared }
  claim if succeeds and floats_follow_ieee() { result.outcome() == @column().outcomes()[position] }

  if not (0 <= position < @values.size) { fail MissingRow { position, rows: @values.size } }
  single.of_row(@declared, @values[position], @gaps().find(position))
}

// Replaces these results with what the kernel makes of the rows, in the memory that's left from the
// last run. The inherited gaps stay gaps, whatever it makes of those.
internal fn Results.fill(edit self, kernel: Kernel, rows: Rows, inherited: Inherited) {
  proved require if floats_follow_ieee() {
    kernel.given_goal().covers_all(rows) and inherited.is_ordered() and rows.first == 0
  }

  claim @declared == kernel.recipe.target
  claim if floats_follow_ieee() { @answer(rows, inherited, kernel.recipe) }

  @declared = kernel.recipe.target
  var gaps = make_room(rows.left.size, edit @values, @overflowed.take(), @divided_by_zero.take())
  spec empty = gaps
  match parts.split(rows.left.size) {
    none => fill_part(kernel, rows, inherited, edit @values, edit gaps)
    some(split) => fill_parts(split, kernel, rows, inherited, edit @values, edit gaps)
  }

  spec own = gaps
  inherited.add_to(rows.left.size, edit gaps)
  proof if floats_follow_ieee() {
    own_gaps_are_listed(rows, kernel.recipe, empty, own)
    values_fit(rows, inherited, kernel, @values)
  }

  @overflowed = take gaps.overflowed
  @divided_by_zero = take gaps.divided_by_zero
}

// Readies the memory of earlier results for a run of `size` rows, and returns its empty lists.
inline fn make_room(
  size: Size,
  edit values: List<i128>,
  take overflowed: List<Int>,
  take divided_by_zero: List<Int>,
) -> Gaps {
  values.truncate(size)
  values.grow_to(size, 0)
  overflowed.clear()
  divided_by_zero.clear()
  Gaps { overflowed, divided_by_zero }
}

spec fn outcome_at(rows: Rows, inherited: Inherited, recipe: Recipe, at: Int) -> Outcome {
  require 0 <= at < rows.left.size

  unless_gap(inherited.reason(at), rows.outcome(recipe, at))
}

// Whether the rows before `end` have their values, with 0 for those that an operand has none for.
spec fn are_filled(
  rows: Rows,
  inherited: Inherited,
  recipe: Recipe,
  end: Int,
  values: [i128],
) -> Bool {
  end <= rows.left.size and values.size == rows.left.size and every at in 0..end {
    values[at] == outcome_at(rows, inherited, recipe, at).value()
  }
}

internal spec fn Results.answer(self, rows: Rows, inherited: Inherited, recipe: Recipe) -> Bool {
  gaps = @gaps()
  are_filled(rows, inherited, recipe, rows.left.size, @values)
    and gaps.is_ordered(0)
    and gaps.ends_by(rows.left.size)
    and every at in 0..rows.left.size {
      gaps.reason(at) == reason_for(outcome_at(rows, inherited, recipe, at))
    }
}

proof fn own_gaps_are_listed(rows: Rows, recipe: Recipe, empty: Gaps, own: Gaps) {
  spec (size, found) = (rows.left.size, own.view())

  require rows.first == 0, rows.are_listed(recipe, size, empty, own)
  require empty.overflowed.size == 0, empty.divided_by_zero.size == 0

  claim found.is_ordered(0) and found.ends_by(size)
  claim every at in 0..size { found.reason(at) == reason_for(rows.outcome(recipe, at)) }
}

proof fn values_fit(rows: Rows, inherited: Inherited, kernel: Kernel, values: [i128]) {
  require kernel.given_goal().covers_all(rows)
  require are_filled(rows, inherited, kernel.recipe, rows.left.size, values)
  claim every at in 0..rows.left.size { kernel.recipe.target.holds(values[at]) }
}

internal proof fn answers_have_their_outcomes(
  results: Results,
  rows: Rows,
  inherited: Inherited,
  recipe: Recipe,
  outcomes: [Outcome],
) {
  require results.answer(rows, inherited, recipe), outcomes.size == rows.left.size
  require every at in 0..outcomes.size { outcomes[at] == outcome_at(rows, inherited, recipe, at) }
  claim results.are(outcomes)

  reasons_decide_the_lists(results.gaps(), outcomes)
}

// Whether these are just the gaps of one part.
spec fn are_gaps_of(rows: Rows, recipe: Recipe, split: Parts, part: Size, gaps: Gaps) -> Bool {
  opaque

  (start, end) = (split.start(part), split.end(part))
  if not (start <= end <= rows.left.size) { return false }
  (own, first) = (rows.outcomes(recipe)[start..end], rows.first + start)
  gaps.overflowed == positions_of(own, :overflowed, first, own.size)
    and gaps.divided_by_zero == positions_of(own, :divided_by_zero, first, own.size)
}

proof fn part_is_filled(
  rows: Rows,
  inherited: Inherited,
  kernel: Kernel,
  split: Parts,
  k: Size,
  part: Rows,
  share: Inherited,
  earlier: [i128],
  values: [i128],
  empty: Gaps,
  own: Gaps,
) {
  spec (recipe, start, end) = (kernel.recipe, split.start(k), split.end(k))

  require part.is_part_of(rows, start, end), kernel.given_goal().covers_all(part)
  require empty.overflowed.size == 0, empty.divided_by_zero.size == 0
  require every at in 0..end - start { share.reason(at) == inherited.reason(start + at) }
  require are_filled(rows, inherited, recipe, start, earlier), values.size == earlier.size
  require every at in 0..start { values[at] == earlier[at] }
  require are_filled(part, share, recipe, end - start, values[start..end])
  require part.are_listed(recipe, end - start, empty, own)

  claim are_filled(rows, inherited, recipe, end, values)
    and are_gaps_of(rows, recipe, split, k, own)

  prove part.outcomes(recipe) == rows.outcomes(recipe)[start..end]
}

proof fn gaps_join(
  rows: Rows,
  recipe: Recipe,
  split: Parts,
  k: Size,
  own: Gaps,
  first: Gaps,
  before: Gaps,
  after: Gaps,
) {
  require are_gaps_of(rows, recipe, split, k, own),
    rows.are_listed(recipe, split.start(k), first, before)
  require after.overflowed == before.overflowed + own.overflowed
  require after.divided_by_zero == before.divided_by_zero + own.divided_by_zero
  claim rows.are_listed(recipe, split.end(k), first, after)

  unfold are_gaps_of(rows, recipe, split, k, own)
  (start, end) = (split.start(k), split.end(k))
  whole = rows.outcomes(recipe)
  positions_join(whole, whole[start..end], :overflowed, rows.first, start, end - start)
  positions_join(whole, whole[start..end], :divided_by_zero, rows.first, start, end - start)
}

// Stores each row's value, and lists the gaps that the kernel finds. The inherited ones are blanked
// here, since that's slow once the values are in another core's cache or in none.
inline fn fill_part(
  kernel: Kernel,
  rows: Rows,
  inherited: Inherited,
  edit values: [i128],
  edit gaps: Gaps,
) {
  require values.size == rows.left.size
  claim if kernel.given_goal().covers_all(rows) {
    are_filled(rows, inherited, kernel.recipe, values.size, values)
      and rows.are_listed(kernel.recipe, values.size, old gaps, gaps)
  }

  kernel.run(rows, edit values, edit gaps)
  inherited.blank(edit values)
}

fn fill_parts(
  split: Parts,
  kernel: Kernel,
  rows: Rows,
  inherited: Inherited,
  edit values: [i128],
  edit gaps: Gaps,
) {
  require split.rows == rows.left.size, values.size == rows.left.size
  spec is_served = kernel.given_goal().covers_all(rows) and inherited.is_ordered()
  claim if is_served {
    are_filled(rows, inherited, kernel.recipe, values.size, values)
      and rows.are_listed(kernel.recipe, values.size, old gaps, gaps)
  }

  var found = List.filled(split.count(), Gaps {})
  parallel.each_index(found.size, k => {
    // The earlier parts have their values, and each has its own lists of gaps.
    invariant if is_served {
      are_filled(rows, inherited, kernel.recipe, split.start(k), values)
    }

    invariant if is_served {
      every j in 0..k { are_gaps_of(rows, kernel.recipe, split, j, found[j]) }
    }

    // The parts' lists share cache lines, so each is written once at most.
    var own = Gaps {}
    part = rows.between(split.start(k), split.end(k))
    share = inherited.between(split.start(k), split.end(k))
    spec (earlier, empty) = (values, own)
    fill_part(kernel, part, share, edit values.chunk_up_to(k, split.part_size), edit own)
    proof if is_served {
      part_is_filled(rows, inherited, kernel, split, k, part, share, earlier, values, empty, own)
    }

    if not (own.overflowed.is_empty() and own.divided_by_zero.is_empty()) { found[k] = own }
  })

  gaps.overflowed.reserve(found.sum(part => part.overflowed.size))
  gaps.divided_by_zero.reserve(found.sum(part => part.divided_by_zero.size))
  for k, part in found {
    // The earlier parts' gaps have been joined, in order.
    invariant if is_served {
      rows.are_listed(kernel.recipe, split.start(k), old gaps, gaps)
    }

    spec before = gaps
    gaps.overflowed.extend(part.overflowed)
    gaps.divided_by_zero.extend(part.divided_by_zero)
    proof if is_served {
      gaps_join(rows, kernel.recipe, split, k, part, old gaps, before, gaps)
    }
  }
}
