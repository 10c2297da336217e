// A plan with one operand, which brings values of one type to another, like SQL's CAST.

import ../arithmetic/ieee { floats_follow_ieee }
import ../planning/outcome { Outcome, converted }
import ../planning/overflow { always_converts }
import ../planning/recipe { Width, conversion_peak, is_narrowest }
import ../types/decimal_type { DecimalType }
import ./column { Column }
import ./goal { Shape }
import ./kernel { Kernel }
import ./mismatch { Mismatch, expect_column, wrong_column }
import ./results { Results }

pub type Conversion { pub readonly source: DecimalType, kernel: Kernel }
  claim @kernel.recipe.converts(@source)
  claim @kernel.given_goal().shape == Shape { left: @source, right: @source }

pub fn Conversion.new(source: DecimalType, into: DecimalType, rounding: Round) -> Conversion {
  claim result.source == source and result.result_type() == into and result.rounding() == rounding
  claim is_narrowest(result.width(), conversion_peak(source, result.kernel.recipe.steps))
  claim if not result.checks_overflow() { always_converts(source, into) }

  Conversion {
    source,
    kernel: Kernel(
      Shape { left: source, right: source },
      recipe.for_conversion(source, into, rounding),
    ),
  }
}

pub fn Conversion.result_type(self) -> DecimalType { @kernel.recipe.target }

pub spec fn Conversion.rounding(self) -> Round { @kernel.recipe.rounding }

pub fn Conversion.width(self) -> Width { @kernel.recipe.width }

// This is false only if no value of the source's type can overflow the result's.
pub fn Conversion.checks_overflow(self) -> Bool { @kernel.recipe.checks_overflow }

// What each row should get, given its value or its reason for having none.
pub spec fn Conversion.outcomes(self, source: [Outcome]) -> [Outcome] {
  source.map(row => if row is :units(units) {
    converted(@source, units, @result_type(), @rounding())
  } else {
    row
  })
}

pub fn Conversion.run(self, source: Column) -> Results fails Mismatch {
  claim wrong_column(@source, source) == if fails why { some(why) } else { none }
  claim if succeeds { result.declared == @result_type() }
  claim if succeeds and floats_follow_ieee() { result.are(@outcomes(source.outcomes())) }

  var out = Results(@kernel.recipe.target)
  @run_into(source, edit out)
  out
}

// Like `run`, but it replaces what's in `out` and reuses its memory. If it fails, `out` is as it
// was.
pub fn Conversion.run_into(self, source: Column, edit out: Results) fails Mismatch {
  claim wrong_column(@source, source) == if fails why { some(why) } else { none }
  claim if fails { identical(out, old out) }
  claim if succeeds { out.declared == @result_type() }
  claim if succeeds and floats_follow_ieee() { out.are(@outcomes(source.outcomes())) }

  expect_column(@source, source)
  out.fill(@kernel, :columns(source, source))
}
