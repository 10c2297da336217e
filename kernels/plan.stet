// A plan is made once for a pair of types, and then runs over any number of rows.

import ../arithmetic/ieee { floats_follow_ieee }
import ../planning/outcome { Outcome, calculated, chained, converted }
import ../planning/overflow { always_converts, always_fits }
import ../planning/recipe { Recipe, Width, conversion_peak, is_narrowest, peak }
import ../planning/result_type { Operation, result_type }
import ../types/decimal_type { DecimalType }
import ./column { Column }
import ./goal { Shape }
import ./kernel { Kernel }
import ./results { Results }
import ./single { Single }

pub type Plan {
  pub readonly operation: Operation,
  pub readonly left: DecimalType,
  pub readonly right: DecimalType,
  kernel: Kernel,
}
  claim @kernel.recipe.calculates(@operation, @left, @right)
  claim @kernel.given_goal().shape == Shape { left: @left, right: @right }

// Why a plan can't run on the operands that it was given.
pub type Mismatch =
  | wrong_type(DecimalType, DecimalType)  // The type that was planned for, and the column's.
  | different_sizes(Int, Int)
  | wrong_single_type(DecimalType, DecimalType)  // The type that was planned for, and the value's.

pub Mismatch is Shown {
  fn text(self) -> Text {
    match self {
      :wrong_type(planned, given) => "the plan is for a {planned}, but the column is a {given}"
      :different_sizes(left, right) => "the columns have different sizes, {left} and {right}"
      :wrong_single_type(planned, given) =>
        "the plan is for a {planned}, but the single value is a {given}"
    }
  }
}

// Whether it names this operand, as the kind that it is, and that really has the wrong type.
spec fn Mismatch.blames_column(self, planned: DecimalType, column: Column) -> Bool {
  self == :wrong_type(planned, column.declared) and column.declared != planned
}

spec fn Mismatch.blames_single(self, planned: DecimalType, single: Single) -> Bool {
  self == :wrong_single_type(planned, single.declared) and single.declared != planned
}

// The results get the type that `result_type` derives, unless `into` declares another. Either way,
// each is rounded only once, straight from the exact answer.
pub fn Plan.new(
  operation: Operation,
  left: DecimalType,
  right: DecimalType,
  rounding: Round,
  into: DecimalType? = none,
) -> Plan {
  claim result.operation == operation and result.left == left and result.right == right
  claim result.rounding() == rounding
  claim result.result_type() == (into else result_type(operation, left, right))
  claim if not result.checks_overflow() {
    always_fits(operation, left, right, result.result_type())
  }

  claim is_narrowest(result.width(), peak(operation, left, right, result.kernel.recipe.steps))

  target = into else result_type(operation, left, right)
  Plan {
    operation,
    left,
    right,
    kernel: Kernel(
      Shape { left, right },
      recipe.for_operation(operation, left, right, target, rounding),
    ),
  }
}

pub fn Plan.result_type(self) -> DecimalType { @kernel.recipe.target }

pub spec fn Plan.rounding(self) -> Round { @kernel.recipe.rounding }

pub fn Plan.width(self) -> Width { @kernel.recipe.width }

// This is false only if no values of the operands' types can overflow the result's.
pub fn Plan.checks_overflow(self) -> Bool { @kernel.recipe.checks_overflow }

// What each row should get, given each operand's value or its reason for having none.
pub spec fn Plan.outcomes(self, left: [Outcome], right: [Outcome]) -> [Outcome] {
  range_list(0, min(left.size, right.size)).map(at => {
    (a, b) = (left[at].value(), right[at].value())
    own = calculated(@operation, @left, a, @right, b, @result_type(), @rounding())
    chained(left[at], right[at], own)
  })
}

// Applies the operation to each pair of values that have the same position. A gap in either column
// stays one.
pub fn Plan.run(self, left: Column, right: Column) -> Results fails Mismatch {
  claim succeeds
    == (left.declared == @left
      and right.declared == @right
      and left.values.size == right.values.size)
  claim if fails why {
    why.blames_column(@left, left)
      or (left.declared == @left and why.blames_column(@right, right))
      or (left.declared == @left and right.declared == @right and why is :different_sizes(_, _))
  }

  claim if succeeds { result.declared == @result_type() }
  claim if succeeds and floats_follow_ieee() {
    result.are(@outcomes(left.outcomes(), right.outcomes()))
  }

  var out = Results(@kernel.recipe.target)
  @run_into(left, right, edit out)
  out
}

// Like `run`, but it replaces what's in `out` and reuses its memory. If it fails, `out` is as it
// was.
pub fn Plan.run_into(self, left: Column, right: Column, edit out: Results) fails Mismatch {
  claim succeeds
    == (left.declared == @left
      and right.declared == @right
      and left.values.size == right.values.size)
  claim if fails why {
    why.blames_column(@left, left)
      or (left.declared == @left and why.blames_column(@right, right))
      or (left.declared == @left and right.declared == @right and why is :different_sizes(_, _))
  }

  claim if fails { identical(out, old out) }
  claim if succeeds { out.declared == @result_type() }
  claim if succeeds and floats_follow_ieee() {
    out.are(@outcomes(left.outcomes(), right.outcomes()))
  }

  expect_column(@left, left)
  expect_column(@right, right)
  if left.values.size != right.values.size {
    fail :different_sizes(left.values.size, right.values.size)
  }

  out.fill(@kernel, :columns(left, right))
}

// Like `run`, with one value as the left operand of every row. If that's a gap, so is every row.
pub fn Plan.run_single_left(self, left: Single, right: Column) -> Results fails Mismatch {
  claim succeeds == (left.declared == @left and right.declared == @right)
  claim if fails why {
    why.blames_single(@left, left) or (left.declared == @left and why.blames_column(@right, right))
  }

  claim if succeeds { result.declared == @result_type() }
  claim if succeeds and floats_follow_ieee() {
    result.are(@outcomes(left.outcomes(right.values.size), right.outcomes()))
  }

  var out = Results(@kernel.recipe.target)
  @run_single_left_into(left, right, edit out)
  out
}

pub fn Plan.run_single_left_into(self, left: Single, right: Column, edit out: Results)
    fails Mismatch {
  spec outcomes = @outcomes(left.outcomes(right.values.size), right.outcomes())
  claim succeeds == (left.declared == @left and right.declared == @right)
  claim if fails why {
    why.blames_single(@left, left) or (left.declared == @left and why.blames_column(@right, right))
  }

  claim if fails { identical(out, old out) }
  claim if succeeds { out.declared == @result_type() }
  claim if succeeds and floats_follow_ieee() { out.are(outcomes) }

  expect_single(@left, left)
  expect_column(@right, right)
  out.fill(@kernel, :single_left(left, right))
}

// The same, with one value as the right operand.
pub fn Plan.run_single_right(self, left: Column, right: Single) -> Results fails Mismatch {
  claim succeeds == (left.declared == @left and right.declared == @right)
  claim if fails why {
    why.blames_column(@left, left) or (left.declared == @left and why.blames_single(@right, right))
  }

  claim if succeeds { result.declared == @result_type() }
  claim if succeeds and floats_follow_ieee() {
    result.are(@outcomes(left.outcomes(), right.outcomes(left.values.size)))
  }

  var out = Results(@kernel.recipe.target)
  @run_single_right_into(left, right, edit out)
  out
}

pub fn Plan.run_single_right_into(self, left: Column, right: Single, edit out: Results)
    fails Mismatch {
  spec outcomes = @outcomes(left.outcomes(), right.outcomes(left.values.size))
  claim succeeds == (left.declared == @left and right.declared == @right)
  claim if fails why {
    why.blames_column(@left, left) or (left.declared == @left and why.blames_single(@right, right))
  }

  claim if fails { identical(out, old out) }
  claim if succeeds { out.declared == @result_type() }
  claim if succeeds and floats_follow_ieee() { out.are(outcomes) }

  expect_column(@left, left)
  expect_single(@right, right)
  out.fill(@kernel, :single_right(left, right))
}

// A plan with one operand, which brings values of one type to another, like SQL's CAST.
pub type Conversion { pub readonly source: DecimalType, kernel: Kernel }
  claim @kernel.recipe.converts(@source)
  claim @kernel.given_goal().shape == Shape { left: @source, right: @source }

pub fn Conversion.new(source: DecimalType, into: DecimalType, rounding: Round) -> Conversion {
  claim result.source == source and result.result_type() == into and result.rounding() == rounding
  claim is_narrowest(result.width(), conversion_peak(source, result.kernel.recipe.steps))
  claim if not result.checks_overflow() { always_converts(source, into) }

  Conversion {
    source,
    kernel: Kernel(
      Shape { left: source, right: source },
      recipe.for_conversion(source, into, rounding),
    ),
  }
}

pub fn Conversion.result_type(self) -> DecimalType { @kernel.recipe.target }

pub spec fn Conversion.rounding(self) -> Round { @kernel.recipe.rounding }

pub fn Conversion.width(self) -> Width { @kernel.recipe.width }

// This is false only if no value of the source's type can overflow the result's.
pub fn Conversion.checks_overflow(self) -> Bool { @kernel.recipe.checks_overflow }

// What each row should get, given its value or its reason for having none.
pub spec fn Conversion.outcomes(self, source: [Outcome]) -> [Outcome] {
  source.map(row => if row is :units(units) {
    converted(@source, units, @result_type(), @rounding())
  } else {
    row
  })
}

pub fn Conversion.run(self, source: Column) -> Results fails Mismatch {
  claim succeeds == (source.declared == @source)
  claim if fails why { why.blames_column(@source, source) }
  claim if succeeds { result.declared == @result_type() }
  claim if succeeds and floats_follow_ieee() { result.are(@outcomes(source.outcomes())) }

  var out = Results(@kernel.recipe.target)
  @run_into(source, edit out)
  out
}

// Like `run`, but it replaces what's in `out` and reuses its memory. If it fails, `out` is as it
// was.
pub fn Conversion.run_into(self, source: Column, edit out: Results) fails Mismatch {
  claim succeeds == (source.declared == @source)
  claim if fails why { why.blames_column(@source, source) }
  claim if fails { identical(out, old out) }
  claim if succeeds { out.declared == @result_type() }
  claim if succeeds and floats_follow_ieee() { out.are(@outcomes(source.outcomes())) }

  expect_column(@source, source)
  out.fill(@kernel, :columns(source, source))
}

fn expect_column(planned: DecimalType, column: Column) fails Mismatch {
  if column.declared != planned { fail :wrong_type(planned, column.declared) }
}

fn expect_single(planned: DecimalType, single: Single) fails Mismatch {
  if single.declared != planned { fail :wrong_single_type(planned, single.declared) }
}
