// Why a recipe's steps give the exact answer, and why its width and its check suit its types.

part of recipe

proof fn operation_is_served(
  recipe: Recipe,
  operation: Operation,
  left: DecimalType,
  a: Int,
  right: DecimalType,
  b: Int,
) {
  require recipe.operation == some(operation)
  require recipe.steps == steps_for(operation, left, right, recipe.target)
  require is_narrowest(recipe.width, peak(operation, left, right, recipe.steps))
  require recipe.checks_overflow or always_fits(operation, left, right, recipe.target)
  require size_of(a) <= largest_of(left), size_of(b) <= largest_of(right)
  claim recipe.admits(a, b)
  claim recipe.outcome(a, b)
    == calculated(operation, left, a, right, b, recipe.target, recipe.rounding)

  answer = exact_answer(operation, left, a, right, b)
  if has_answer(operation, b) {
    steps_are_exact(recipe, operation, left, a, right, b)
    if not recipe.checks_overflow { fits_however_rounded(answer, recipe.target, recipe.rounding) }
  }

  peak_bounds_every_step(operation, left, a, right, b, recipe.steps)
  has_38_digits_at_most(right)
}

proof fn conversion_is_served(recipe: Recipe, source: DecimalType, a: Int) {
  require recipe.operation is none, recipe.steps == rescaling(source.scale, recipe.target)
  require is_narrowest(recipe.width, conversion_peak(source, recipe.steps))
  require recipe.checks_overflow or always_converts(source, recipe.target)
  require size_of(a) <= largest_of(source)
  claim recipe.admits(a, a)
  claim recipe.outcome(a, a) == converted(source, a, recipe.target, recipe.rounding)

  rescaling_is_exact(recipe, a, source.scale, 0)
  if not recipe.checks_overflow {
    answer = Ratio { numerator: a, denominator: pow10(source.scale) }
    fits_however_rounded(answer, recipe.target, recipe.rounding)
  }

  padding = pow10(recipe.steps.padded)
  product_is_bounded(a, largest_of(source), padding, padding)
  has_38_digits_at_most(source)
}

internal proof fn fits_however_rounded(answer: Ratio, target: DecimalType, rounding: Round) {
  require answer.denominator != 0, is_within(answer, target)
  claim size_of(in_units(answer, target, rounding)) <= largest_of(target)
}

proof fn steps_are_exact(
  recipe: Recipe,
  operation: Operation,
  left: DecimalType,
  a: Int,
  right: DecimalType,
  b: Int,
) {
  require recipe.operation == some(operation), has_answer(operation, b)
  require recipe.steps == steps_for(operation, left, right, recipe.target)
  claim recipe.units(a, b)
    == in_units(exact_answer(operation, left, a, right, b), recipe.target, recipe.rounding)

  pow10_of_sum(left.scale, right.scale)
  match operation {
    :add | :subtract | :remainder => {
      (fewer, more) = (min(left.scale, right.scale), max(left.scale, right.scale))
      pow10_of_sum(fewer, recipe.steps.left_zeros)
      pow10_of_sum(fewer, recipe.steps.right_zeros)
      (x, y) = (recipe.left_term(a), recipe.right_term(b))
      if b != 0 { remainder_scales(x, y, pow10(fewer)) }
      prove exact_answer(operation, left, a, right, b).numerator
        == recipe.exact(a, b) * pow10(fewer)
      rescaling_is_exact(recipe, recipe.exact(a, b), more, fewer)
    }
    :multiply => rescaling_is_exact(recipe, a * b, left.scale + right.scale, 0)
    :divide => {
      shared_zeros = left.scale - recipe.steps.right_zeros
      pow10_of_sum(right.scale, recipe.target.scale)
      pow10_of_sum(shared_zeros, recipe.steps.left_zeros)
      pow10_of_sum(shared_zeros, recipe.steps.right_zeros)
      (x, y) = (recipe.left_term(a), recipe.right_term(b))
      prove b * pow10(left.scale) == y * pow10(shared_zeros)
      factors_cancel(x, y, pow10(shared_zeros), recipe.rounding)
    }
  }
}

// `n` has this scale, and is written in a fraction with some spare zeros above and below.
proof fn rescaling_is_exact(recipe: Recipe, n: Int, scale: Int, spare: Int) {
  require scale >= 0, spare >= 0
  require recipe.steps.padded == max(recipe.target.scale - scale, 0)
  require recipe.steps.dropped == max(scale - recipe.target.scale, 0)
  claim recipe.rescaled(n)
    == rounded(n * pow10(spare) * pow10(recipe.target.scale), pow10(scale + spare), recipe.rounding)

  (padded, dropped) = (recipe.steps.padded, recipe.steps.dropped)
  shared_zeros = min(scale, recipe.target.scale) + spare
  pow10_of_sum(spare, recipe.target.scale)
  pow10_of_sum(padded, shared_zeros)
  pow10_of_sum(dropped, shared_zeros)
  factors_cancel(n * pow10(padded), pow10(dropped), pow10(shared_zeros), recipe.rounding)
}

proof fn remainder_scales(x: Int, y: Int, factor: Int) {
  require y != 0, factor > 0
  claim (x * factor) % (y * factor) == x % y * factor
}

// No values of the declared types lead to a number that's larger than the one that set the width.
pub proof fn peak_bounds_every_step(
  operation: Operation,
  left: DecimalType,
  a: Int,
  right: DecimalType,
  b: Int,
  steps: Steps,
) {
  require size_of(a) <= largest_of(left), size_of(b) <= largest_of(right)

  spec limit = peak(operation, left, right, steps)
  spec x = a * pow10(steps.left_zeros)
  spec y = b * pow10(steps.right_zeros)
  claim size_of(x) <= limit and size_of(y) <= limit and pow10(steps.dropped) <= limit
  claim size_of(combined(operation, x, y) * pow10(steps.padded)) <= limit

  largest_x = largest_of(left) * pow10(steps.left_zeros)
  largest_y = largest_of(right) * pow10(steps.right_zeros)
  factor = pow10(steps.padded)
  product_is_bounded(x, largest_x, y, largest_y)
  bound = match operation {
    :add | :subtract => largest_x + largest_y
    :multiply => largest_x * largest_y
    :divide => largest_x
    :remainder => min(largest_x, largest_y)
  }

  // No answer is larger than its operation's bound, before it's padded.
  prove size_of(combined(operation, x, y)) <= bound by {
    if y != 0 { quotient_is_bounded(x, y) }
  }

  product_is_bounded(combined(operation, x, y), bound, factor, factor)
}

// What a kernel knows about a row. The prover uses this wherever a recipe admits one.
pub proof fn admitted_row(recipe: Recipe, a: Int, b: Int) {
  about recipe.admits(a, b)

  require recipe.admits(a, b)

  spec is_by_zero = recipe.divides() and b == 0
  claim recipe.has_plain_steps() and recipe.has_room_for(a, b)
  claim (recipe.outcome(a, b) is :divided_by_zero) == is_by_zero
  claim if size_of(recipe.units(a, b)) >= beyond_38_digits() {
    recipe.outcome(a, b) is not :units(_)
  }

  has_38_digits_at_most(recipe.target)
}

// Kernels divide magnitudes, and keep the sign apart.
pub proof fn terms_keep_their_signs(recipe: Recipe, a: Int, b: Int) {
  spec (x, y) = (recipe.left_term(a), recipe.right_term(b))
  claim (x < 0) == (a < 0) and (x == 0) == (a == 0) and (y < 0) == (b < 0) and (y == 0) == (b == 0)
  claim size_of(x) == size_of(a) * pow10(recipe.steps.left_zeros)
  claim size_of(y) == size_of(b) * pow10(recipe.steps.right_zeros)
  claim if b != 0 {
    x % y == (if a < 0 { -(size_of(x) % size_of(y)) } else { size_of(x) % size_of(y) })
      and rounded(x, y, recipe.rounding) == rounded(
        if (a < 0) != (b < 0) { -size_of(x) } else { size_of(x) },
        size_of(y),
        recipe.rounding,
      )
  }
}

proof fn quotient_is_bounded(x: Int, y: Int) {
  require y != 0
  claim size_of(x / y) <= size_of(x)
}
