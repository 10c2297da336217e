// A stretch of a plan's operands, and the loop that its kernels use to answer each row.

import ../planning/recipe { Recipe }
import ../types/range { Range }

// `first` is the position of these rows in their columns. A conversion's one column is on both
// sides.
internal data Rows { left: [i128], right: [i128], first: Size = 0 } where left.size == right.size

// The positions that have no result, in rising order.
internal data Gaps { overflowed: List<Int> = [], divided_by_zero: List<Int> = [] }

internal inline fn Rows.between(self, start: Size, end: Size) -> Rows {
  Rows { left: @left[start..end], right: @right[start..end], first: @first + start }
}

// Stores each row's answer. A kernel answers none for a divisor of 0, or a number that's too large
// to return. This is inlined, so that each kernel gets one loop with the overflow check and one
// without.
internal inline fn Rows.fill(
  self,
  recipe: Recipe,
  edit out: [i128],
  edit gaps: Gaps,
  answer: fn(i128, i128) -> i128?,
) {
  if recipe.checks_overflow {
    range = Range(recipe.target)
    @store_each(recipe, edit out, edit gaps, answer, units => range.has(units))
  } else {
    @store_each(recipe, edit out, edit gaps, answer, _ => true)
  }
}

inline fn Rows.store_each(
  self,
  recipe: Recipe,
  edit out: [i128],
  edit gaps: Gaps,
  answer: fn(i128, i128) -> i128?,
  fits: fn(i128) -> Bool,
) {
  var at = 0
  loop {
    at = store_run(@left, @right, edit out, at, answer, fits)
    if at == out.size { return }
    out[at] = 0
    if recipe.divides() and @right[at] == 0 {
      gaps.divided_by_zero.push(@first + at)
    } else {
      gaps.overflowed.push(@first + at)
    }

    at += 1
  }
}

// Stores rows until one has no result, and returns where it stopped. Noting that row is left to the
// caller, since a call in this loop would push its numbers out of registers.
inline fn store_run(
  left: [i128],
  right: [i128],
  edit out: [i128],
  start: Size,
  answer: fn(i128, i128) -> i128?,
  fits: fn(i128) -> Bool,
) -> Size {
  require left.size == right.size, out.size == left.size

  for at in start..left.size {
    units = answer(left[at], right[at]) else return at
    if not fits(units) { return at }
    out[at] = units
  }

  left.size
}

// Like `store_run`, for answers that are so cheap that the loop itself would count. It's unrolled
// by hand, since the compiler won't unroll one that can stop. Four rows fill a cache line.
internal inline fn Rows.store_by_fours(
  self,
  edit out: [i128],
  start: Size,
  answer: fn(i128, i128) -> i128?,
) -> Size {
  require out.size == @left.size, start <= out.size

  (left, right) = (@left, @right)
  var at = start
  while at + 4 <= out.size {
    out.prefetch(at + 32)
    left.prefetch(at + 32)
    right.prefetch(at + 32)
    out[at] = answer(left[at], right[at]) else break
    out[at + 1] = answer(left[at + 1], right[at + 1]) else break
    out[at + 2] = answer(left[at + 2], right[at + 2]) else break
    out[at + 3] = answer(left[at + 3], right[at + 3]) else break
    at += 4
  }

  // This does the last few rows, or finds which of four had no answer.
  store_run(left, right, edit out, at, answer, _ => true)
}
