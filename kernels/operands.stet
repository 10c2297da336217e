// What a run is given to work on.

import ../arithmetic/ieee { floats_follow_ieee }
import ../planning/outcome { Outcome, chained }
import ../planning/recipe { Recipe }
import ./column { Column }
import ./kernel { Kernel }
import ./single { Single }

// A conversion's one column is on both sides.
internal type Operands =
  | columns(Column, Column)
  | single_left(Single, Column)
  | single_right(Column, Single)

internal inline fn Operands.size(self) -> Size {
  match self {
    :columns(column, _) | :single_left(_, column) | :single_right(column, _) => column.values.size
  }
}

// A single value counts as a column of copies.
spec fn Operands.left(self) -> [Outcome] {
  match self {
    :columns(left, _) | :single_right(left, _) => left.outcomes()
    :single_left(left, _) => left.outcomes(@size())
  }
}

spec fn Operands.right(self) -> [Outcome] {
  match self {
    :columns(_, right) | :single_left(_, right) => right.outcomes()
    :single_right(_, right) => right.outcomes(@size())
  }
}

// Whether the kernel was made for rows like these.
internal spec fn Operands.suit(self, kernel: Kernel) -> Bool {
  floats_follow_ieee() and @right().size == @size() and every at in 0..@size() {
    kernel.given_goal().covers(@left()[at].value(), @right()[at].value())
  }
}

// What each row should get.
internal spec fn Operands.outcomes(self, recipe: Recipe) -> [Outcome] {
  opaque

  claim result.size == min(@size(), @right().size)

  range_list(0, min(@size(), @right().size)).map(at => {
    (a, b) = (@left()[at], @right()[at])
    chained(a, b, recipe.outcome(a.value(), b.value()))
  })
}

internal spec fn Operands.is_part_of(self, whole: Operands, start: Int, end: Int) -> Bool {
  0 <= start <= end <= min(whole.size(), whole.right().size)
    and @left() == whole.left()[start..end]
    and @right() == whole.right()[start..end]
}

internal inline fn Operands.rows(self, start: Size, end: Size) -> Operands {
  claim result.size() == end - start
  claim if floats_follow_ieee() { result.is_part_of(self, start, end) }

  match self {
    :columns(left, right) => :columns(left.rows(start, end), right.rows(start, end))
    :single_left(left, right) => :single_left(left, right.rows(start, end))
    :single_right(left, right) => :single_right(left.rows(start, end), right)
  }
}
