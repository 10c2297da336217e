import random
import ../planning/recipe
import ../planning/result_type { Operation }
import ../tests/compare { draw_column, draw_type }
import ../types/decimal_type { DecimalType }

// A kernel with no shortcuts, so that every row is answered at the recipe's width.
pub fn without_shortcuts(shape: Shape, recipe: Recipe) -> Kernel {
  Kernel { recipe, shape: proof_only(shape) }
}

fn kernel_for(operation: Operation?, shape: Shape, target: DecimalType, rounding: Round) -> Kernel {
  Kernel(shape, match operation {
    some(known) => recipe.for_operation(known, shape.left, shape.right, target, rounding)
    none => recipe.for_conversion(shape.left, target, rounding)
  })
}

// Runs one shortcut without letting it give up, compares it with the plan's full width, and returns
// how many rows it missed.
fn count_misses(kernel: Kernel, method: Shortcut, rows: Rows) -> Int {
  size = rows.left.size
  var expected = List.filled(size, i128(0)), found = List.filled(size, i128(0))
  var gaps = Gaps {}, missed = Missed(), misses = List<Int>()
  full_width.run(kernel.recipe, rows, edit expected, edit gaps)
  expect method.run(rows, 0, 1, edit found, edit missed, proof_only(kernel.goal())) == size
  for row in 0..size {
    if missed.next(row, size) == row { misses.push(row) }
  }

  for row in misses { found[row] = expected[row] }
  expect found == expected
  expect (gaps.overflowed + gaps.divided_by_zero).all(row => misses.has(row))
  misses.size
}

test "each shortcut gives the full width's answer, or misses the row" (seed: u32, rounding: Round) {
  var rng = random.new(seed)
  types = [draw_type(edit rng), draw_type(edit rng)].sorted_by(declared => -declared.precision)
  (left, right) = (types[0], types[1])
  (a, b) = (draw_column(edit rng, left, 96), draw_column(edit rng, right, 96))
  for operation in Operation.all.map(known => some(known)) + [none] {
    kernel = kernel_for(operation, Shape { left, right }, draw_type(edit rng), rounding)
    for method in kernel.shortcuts { _ = count_misses(kernel, method, Rows { left: a, right: b }) }
  }
}

test "shortcuts answer short values themselves" {
  (long, short, cents) = (DecimalType(38, 10), DecimalType(18, 8), DecimalType(38, 2))
  (operation, left, right, target) = each<(Operation?, DecimalType, DecimalType, DecimalType)>(
    (none, long, long, cents),
    (none, cents, cents, long),
    (some(Operation.add), long, long, cents),
    (some(Operation.subtract), long, long, long),
    (some(Operation.add), long, cents, long),
    (some(Operation.multiply), short, short, long),
    (some(Operation.multiply), long, short, long),
    (some(Operation.multiply), long, long, long),
    (some(Operation.divide), short, short, long),
    (some(Operation.divide), long, long, cents),
    (some(Operation.divide), long, cents, cents),
  )

  a = List.filled_by(32, at => i128(at * 7919 - 100_000))
  b = List.filled_by(32, at => i128(at * 2 - 10_001))
  kernel = kernel_for(operation, Shape { left, right }, target, :half_even)
  expect not kernel.shortcuts.is_empty()
  for method in kernel.shortcuts {
    expect count_misses(kernel, method, Rows { left: a, right: b }) == 0
  }
}
