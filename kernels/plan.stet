// A plan is made once for a pair of types, and then runs over any number of rows.

import ../arithmetic/ieee { floats_follow_ieee }
import ../planning/outcome { Outcome, calculated, chained }
import ../planning/overflow { always_fits }
import ../planning/recipe { Width, is_narrowest, peak }
import ../planning/result_type { Operation, result_type }
import ../types/decimal_type { DecimalType }
import ./column { Column }
import ./goal { Shape }
import ./kernel { Kernel }
import ./mismatch {
  Mismatch, expect_column, expect_single, wrong_column, wrong_single, wrong_sizes,
}
import ./operands { Operands }
import ./results { Results }
import ./single { Single }

pub type Plan {
  pub readonly operation: Operation,
  pub readonly left: DecimalType,
  pub readonly right: DecimalType,
  kernel: Kernel,
}
  claim @kernel.recipe.calculates(@operation, @left, @right)
  claim @kernel.given_goal().shape == Shape { left: @left, right: @right }

// The results get the type that `result_type` derives, unless `into` declares another. Either way,
// each is rounded only once, straight from the exact answer.
pub fn Plan.new(
  operation: Operation,
  left: DecimalType,
  right: DecimalType,
  rounding: Round,
  into: DecimalType? = none,
) -> Plan {
  claim result.operation == operation and result.left == left and result.right == right
  claim result.rounding() == rounding
  claim result.result_type() == (into else result_type(operation, left, right))
  claim if not result.checks_overflow() {
    always_fits(operation, left, right, result.result_type())
  }

  claim is_narrowest(result.width(), peak(operation, left, right, result.kernel.recipe.steps))

  target = into else result_type(operation, left, right)
  Plan {
    operation,
    left,
    right,
    kernel: Kernel(
      Shape { left, right },
      recipe.for_operation(operation, left, right, target, rounding),
    ),
  }
}

pub fn Plan.result_type(self) -> DecimalType { @kernel.recipe.target }

pub spec fn Plan.rounding(self) -> Round { @kernel.recipe.rounding }

pub fn Plan.width(self) -> Width { @kernel.recipe.width }

// This is false only if no values of the operands' types can overflow the result's.
pub fn Plan.checks_overflow(self) -> Bool { @kernel.recipe.checks_overflow }

// What each row should get, given each operand's value or its reason for having none.
pub spec fn Plan.outcomes(self, left: [Outcome], right: [Outcome]) -> [Outcome] {
  range_list(0, min(left.size, right.size)).map(at => {
    (a, b) = (left[at].value(), right[at].value())
    own = calculated(@operation, @left, a, @right, b, @result_type(), @rounding())
    chained(left[at], right[at], own)
  })
}

// What a run fails with, or none if it accepts these operands. The left one is blamed first, and a
// type before the sizes.
spec fn Plan.refusal(self, operands: Operands) -> Mismatch? {
  match operands {
    :columns(a, b) => wrong_column(@left, a) else wrong_column(@right, b) else wrong_sizes(a, b)
    :single_left(a, b) => wrong_single(@left, a) else wrong_column(@right, b)
    :single_right(a, b) => wrong_column(@left, a) else wrong_single(@right, b)
  }
}

// Applies the operation to each pair of values that have the same position. A gap in either column
// stays one.
pub fn Plan.run(self, left: Column, right: Column) -> Results fails Mismatch {
  claim @refusal(:columns(left, right)) == if fails why { some(why) } else { none }
  claim if succeeds { result.declared == @result_type() }
  claim if succeeds and floats_follow_ieee() {
    result.are(@outcomes(left.outcomes(), right.outcomes()))
  }

  var out = Results(@kernel.recipe.target)
  @run_into(left, right, edit out)
  out
}

// Like `run`, but it replaces what's in `out` and reuses its memory. If it fails, `out` is as it
// was.
pub fn Plan.run_into(self, left: Column, right: Column, edit out: Results) fails Mismatch {
  claim @refusal(:columns(left, right)) == if fails why { some(why) } else { none }
  claim if fails { identical(out, old out) }
  claim if succeeds { out.declared == @result_type() }
  claim if succeeds and floats_follow_ieee() {
    out.are(@outcomes(left.outcomes(), right.outcomes()))
  }

  expect_column(@left, left)
  expect_column(@right, right)
  if left.values.size != right.values.size {
    fail :different_sizes(left.values.size, right.values.size)
  }

  out.fill(@kernel, :columns(left, right))
}

// Like `run`, with one value as the left operand of every row. If that's a gap, so is every row.
pub fn Plan.run_single_left(self, left: Single, right: Column) -> Results fails Mismatch {
  claim @refusal(:single_left(left, right)) == if fails why { some(why) } else { none }
  claim if succeeds { result.declared == @result_type() }
  claim if succeeds and floats_follow_ieee() {
    result.are(@outcomes(left.outcomes(right.values.size), right.outcomes()))
  }

  var out = Results(@kernel.recipe.target)
  @run_single_left_into(left, right, edit out)
  out
}

pub fn Plan.run_single_left_into(self, left: Single, right: Column, edit out: Results)
    fails Mismatch {
  spec outcomes = @outcomes(left.outcomes(right.values.size), right.outcomes())
  claim @refusal(:single_left(left, right)) == if fails why { some(why) } else { none }
  claim if fails { identical(out, old out) }
  claim if succeeds { out.declared == @result_type() }
  claim if succeeds and floats_follow_ieee() { out.are(outcomes) }

  expect_single(@left, left)
  expect_column(@right, right)
  out.fill(@kernel, :single_left(left, right))
}

// The same, with one value as the right operand.
pub fn Plan.run_single_right(self, left: Column, right: Single) -> Results fails Mismatch {
  claim @refusal(:single_right(left, right)) == if fails why { some(why) } else { none }
  claim if succeeds { result.declared == @result_type() }
  claim if succeeds and floats_follow_ieee() {
    result.are(@outcomes(left.outcomes(), right.outcomes(left.values.size)))
  }

  var out = Results(@kernel.recipe.target)
  @run_single_right_into(left, right, edit out)
  out
}

pub fn Plan.run_single_right_into(self, left: Column, right: Single, edit out: Results)
    fails Mismatch {
  spec outcomes = @outcomes(left.outcomes(), right.outcomes(left.values.size))
  claim @refusal(:single_right(left, right)) == if fails why { some(why) } else { none }
  claim if fails { identical(out, old out) }
  claim if succeeds { out.declared == @result_type() }
  claim if succeeds and floats_follow_ieee() { out.are(outcomes) }

  expect_column(@left, left)
  expect_single(@right, right)
  out.fill(@kernel, :single_right(left, right))
}
