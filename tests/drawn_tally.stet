// Draws a plan for totals or averages, and what's then done to a tally of it. The model keeps every
// row of each group, so it knows nothing of widths, batches or cores.

import decimals { Aggregate, Aggregation, Column, DecimalType, Refusal, Tally }
import random { Rng }
import ./compare { answers_of, draw_limit, draw_type }
import ./drawn_chain { Operand, draw_operand, draw_start }
import ./model { Answer }

// A tally, beside the rows that each of its groups should have.
type Pair { tally: Tally, rounding: Round, groups: List<List<Answer>> }

// Describes the first thing that the model disputes. A batch has up to `size` rows.
pub fn tally_disagreement(edit rng: Rng, size: Size) -> Text? {
  lines = draw_start(edit rng, size)
  source = lines.found.declared
  extremes = List.filled(size, source.largest() * [1, -1][rng.below(2)])
  var pair = draw_pair(edit rng, source, size)
  for _ in 0..8 {
    rows = [size, rng.below(size + 1)][rng.below(2)]
    var problem: Text? = none
    match rng.below(12) {
      0 => pair.clear()
      1 | 2 => pair.add_groups(rng.below(4))
      3 | 4 => {
        column = Column(source, extremes[..rows])
        expected = column.values.map(units => Answer.units(units))
        problem = pair.feed(edit rng, Operand { column, expected })
      }
      else => problem = pair.feed(edit rng, draw_operand(edit rng, lines, rows))
    }

    if (problem else pair.disagreement()) is some(text) {
      plan = pair.tally.plan
      return "{plan.aggregate()} of {plan.limit()} rows of {source}, into {plan.result_type()} by "
        + "{pair.rounding} in {plan.width()}: {text}"
    }
  }

  none
}

// Half of the limits are low enough to be reached.
fn draw_pair(edit rng: Rng, source: DecimalType, size: Size) -> Pair {
  limit = if rng.below(2) == 0 { draw_limit(edit rng) } else { max(size * rng.below(5), 1) }
  into = if rng.below(2) == 0 { some(draw_type(edit rng)) } else { none }
  (aggregate, rounding) = (Aggregate.all[rng.below(2)], Round.all[rng.below(Round.all.size)])
  count = [0, 1, 2, 5, size / 3][rng.below(5)]
  Pair {
    tally: Tally(Aggregation(aggregate, source, rounding, limit, into), count),
    rounding,
    groups: List.filled(count, List<Answer>()),
  }
}

fn Pair.clear(edit self) {
  @tally.clear()
  for edit rows in @groups { rows.clear() }
}

fn Pair.add_groups(edit self, count: Size) {
  @tally.add_groups(count)
  @groups.grow_by(count, [])
}

fn Pair.feed(edit self, edit rng: Rng, batch: Operand) -> Text? {
  (rows, has_numbers) = (batch.expected.size, rng.below(4) > 0)
  numbers = if has_numbers {
    draw_numbers(edit rng, rows, @groups.size)
  } else {
    List.filled(rows, 0)
  }

  expected = @refusal(rows, numbers)
  @tally.feed(batch.column, if has_numbers { numbers[..] } else { none }) catch found {
    return if expected == found { none } else { "wrongly refused, as {found}" }
  }

  if expected is some(refusal) { return "accepted, though {refusal}" }
  for at, row in batch.expected { @groups[numbers[at]].push(row) }
  none
}

// Any groups, or just one. Now and then a row names another, which may not exist.
fn draw_numbers(edit rng: Rng, rows: Size, groups: Size) -> List<Int> {
  size = if rng.below(20) == 0 { rng.below(rows + 2) } else { rows }
  (only, is_mixed) = (rng.below(max(groups, 1)), rng.below(2) == 0)
  var numbers = List.filled_by(size, _ => if is_mixed { rng.below(max(groups, 1)) } else { only })
  for _ in 0..min(size, [0, 0, 0, 1, 2][rng.below(5)]) {
    numbers[[0, size - 1, rng.below(size)][rng.below(3)]] = rng.below(groups + 2) - 1
  }

  numbers
}

fn Pair.refusal(self, rows: Size, numbers: [Int]) -> Refusal? {
  if numbers.size != rows { return :different_sizes(rows, numbers.size) }
  for at, group in numbers {
    if @groups.get(group) is none { return :missing_group(at) }
  }

  fed = @groups.sum(group => group.size)
  if fed + rows > @tally.plan.limit() { :over_limit(@tally.plan.limit() - fed) } else { none }
}

fn Pair.disagreement(self) -> Text? {
  if @tally.counts != @groups.map(rows => rows.size) { return "the counts are wrong" }
  (plan, results) = (@tally.plan, @tally.results())
  found = answers_of(results)
  if found.size != @groups.size or results.declared != plan.result_type() {
    return "found {found.size} rows of {results.declared}"
  }

  for group, rows in @groups {
    expected = model.aggregated(plan.aggregate(), plan.source(), rows, results.declared, @rounding)
    is_unchecked = expected is :overflowed and not (rows.has(:overflowed) or plan.checks_overflow())
    if found[group] != expected or is_unchecked {
      return "group {group}: found {found[group]}, expected {expected}"
    }
  }

  none
}
