// Why a plan or a conversion can't run on the operands that it was given.

import ../types/decimal_type { DecimalType }
import ./column { Column }
import ./single { Single }

pub type Mismatch =
  | wrong_type(DecimalType, DecimalType)  // The type that was planned for, and the column's.
  | different_sizes(Int, Int)
  | wrong_single_type(DecimalType, DecimalType)  // The type that was planned for, and the value's.

pub Mismatch is Shown {
  fn text(self) -> Text {
    match self {
      :wrong_type(planned, given) => "the plan is for a {planned}, but the column is a {given}"
      :different_sizes(left, right) => "the columns have different sizes, {left} and {right}"
      :wrong_single_type(planned, given) =>
        "the plan is for a {planned}, but the single value is a {given}"
    }
  }
}

// An operand is blamed only if it really has the wrong type, and as the kind that it is.
internal spec fn wrong_column(planned: DecimalType, column: Column) -> Mismatch? {
  if column.declared == planned { none } else { :wrong_type(planned, column.declared) }
}

internal spec fn wrong_single(planned: DecimalType, single: Single) -> Mismatch? {
  if single.declared == planned { none } else { :wrong_single_type(planned, single.declared) }
}

internal spec fn wrong_sizes(left: Column, right: Column) -> Mismatch? {
  (a, b) = (left.values.size, right.values.size)
  if a == b { none } else { :different_sizes(a, b) }
}

internal fn expect_column(planned: DecimalType, column: Column) fails Mismatch {
  if column.declared != planned { fail :wrong_type(planned, column.declared) }
}

internal fn expect_single(planned: DecimalType, single: Single) fails Mismatch {
  if single.declared != planned { fail :wrong_single_type(planned, single.declared) }
}
