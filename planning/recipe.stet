// Works out the steps that take two operands to a result, and how many words those steps need.

part recipe_proofs

import big { Integer }
import ../arithmetic/exact {
  factors_cancel, keeps_order, product_is_bounded, remainder_follows_the_dividend, rounded,
  rounding_keeps_bounds, signs_cancel, size_of, size_of_product,
}
import ../arithmetic/wide { SignMask }
import ../types/decimal_type { DecimalType, Digits, max_precision }
import ./outcome { Outcome, calculated, converted, fitted, in_units }
import ./overflow {
  Ratio, always_converts, always_fits, beyond_38_digits, big_largest, big_power, can_overflow,
  conversion_can_overflow, exact_answer, has_38_digits_at_most, has_answer, is_within, largest_of,
  remainder_is_bounded,
}
import ./result_type { Operation }

// The size of the signed integers that a plan computes with.
pub table Width | words: Int {
  one_word      | 1
  two_words     | 2
  four_words    | 4
}

// A power of ten, as its exponent. A product can have twice the places that any type has.
pub type Places = Int where 0 <= it <= 2 * max_precision

// Each operand gets zeros added, and the two are combined exactly. That answer then gets zeros
// added or digits dropped, to reach the target's scale. A quotient has no exact answer, so its
// operands are shifted to put it at the target's scale, and it's rounded as it's made.
pub data Steps {
  left_zeros: Places = 0,
  right_zeros: Digits = 0,
  padded: Digits = 0,
  dropped: Places = 0,
}

// A conversion has no operation.
pub data Recipe {
  operation: Operation?,
  steps: Steps,
  target: DecimalType,
  rounding: Round,
  width: Width,
  checks_overflow: Bool,
}

pub inline fn Recipe.divides(self) -> Bool { @operation is some(:divide | :remainder) }

// Whether it adds its right operand with this sign, which is how each width is told to subtract.
pub spec fn Recipe.is_sum(self, right_sign: SignMask) -> Bool {
  (@operation is some(:add) and right_sign == 0)
    or (@operation is some(:subtract) and right_sign == -1)
}

pub fn for_operation(
  operation: Operation,
  left: DecimalType,
  right: DecimalType,
  target: DecimalType,
  rounding: Round,
) -> Recipe {
  claim result.operation == some(operation)
  claim result.target == target and result.rounding == rounding
  claim if not result.checks_overflow { always_fits(operation, left, right, target) }
  claim is_narrowest(result.width, peak(operation, left, right, result.steps))
  claim result.calculates(operation, left, right)

  steps = steps_for(operation, left, right, target)
  recipe = Recipe {
    operation,
    steps,
    target,
    rounding,
    width: width_for(largest_number(operation, left, right, steps)),
    checks_overflow: can_overflow(operation, left, right, target),
  }

  prove every a in -largest_of(left)..=largest_of(left) {
    every b in -largest_of(right)..=largest_of(right) {
      recipe.admits(a, b)
        and recipe.outcome(a, b) == calculated(operation, left, a, right, b, target, rounding)
    }
  } by {
    operation_is_served(recipe, operation, left, a, right, b)
  }

  recipe
}

pub fn for_conversion(source: DecimalType, target: DecimalType, rounding: Round) -> Recipe {
  claim result.operation is none and result.target == target and result.rounding == rounding
  claim if not result.checks_overflow { always_converts(source, target) }
  claim is_narrowest(result.width, conversion_peak(source, result.steps))
  claim result.converts(source)

  steps = rescaling(source.scale, target)
  recipe = Recipe {
    operation: none,
    steps,
    target,
    rounding,
    width: width_for(
      larger(big_largest(source).mul(long_power(steps.padded)), long_power(steps.dropped))
    ),
    checks_overflow: conversion_can_overflow(source, target),
  }

  prove every a in -largest_of(source)..=largest_of(source) {
    recipe.admits(a, a) and recipe.outcome(a, a) == converted(source, a, target, rounding)
  } by {
    conversion_is_served(recipe, source, a)
  }

  recipe
}

// For any values of these types, a kernel can take the steps, and they lead to the right outcome.
pub spec fn Recipe.calculates(
  self,
  operation: Operation,
  left: DecimalType,
  right: DecimalType,
) -> Bool {
  every a in -largest_of(left)..=largest_of(left) {
    every b in -largest_of(right)..=largest_of(right) {
      @admits(a, b)
        and @outcome(a, b) == calculated(operation, left, a, right, b, @target, @rounding)
    }
  }
}

pub spec fn Recipe.converts(self, source: DecimalType) -> Bool {
  every a in -largest_of(source)..=largest_of(source) {
    @admits(a, a) and @outcome(a, a) == converted(source, a, @target, @rounding)
  }
}

// Where the steps lead, if they're taken with no limit on any number.
pub spec fn Recipe.outcome(self, a: Int, b: Int) -> Outcome {
  opaque

  if @divides() and b == 0 { :divided_by_zero } else { fitted(@units(a, b), @target) }
}

pub spec fn Recipe.units(self, a: Int, b: Int) -> Int {
  if @operation is some(:divide) {
    rounded(@left_term(a), @right_term(b), @rounding)
  } else {
    @rescaled(@exact(a, b))
  }
}

pub spec fn Recipe.left_term(self, a: Int) -> Int { a * pow10(@steps.left_zeros) }

pub spec fn Recipe.right_term(self, b: Int) -> Int { b * pow10(@steps.right_zeros) }

pub spec fn Recipe.scales_by(self, left_factor: Int, right_factor: Int) -> Bool {
  left_factor == pow10(@steps.left_zeros) and right_factor == pow10(@steps.right_zeros)
}

pub spec fn Recipe.exact(self, a: Int, b: Int) -> Int {
  match @operation {
    some(operation) => combined(operation, @left_term(a), @right_term(b))
    none => a
  }
}

pub spec fn Recipe.rescaled(self, exact: Int) -> Int {
  rounded(exact * pow10(@steps.padded), pow10(@steps.dropped), @rounding)
}

pub spec fn combined(operation: Operation, x: Int, y: Int) -> Int {
  match operation {
    :add => x + y
    :subtract => x - y
    :multiply => x * y
    :divide => if y == 0 { 0 } else { x / y }
    :remainder => if y == 0 { 0 } else { x % y }
  }
}

// All that a kernel may take for granted about a row.
pub spec fn Recipe.admits(self, a: Int, b: Int) -> Bool {
  opaque

  @has_plain_steps()
    and @has_room_for(a, b)
    and (@checks_overflow or @outcome(a, b) is not :overflowed)
}

// No step undoes another, and an operation only has the steps that it needs.
pub spec fn Recipe.has_plain_steps(self) -> Bool {
  Steps { left_zeros, right_zeros, padded, dropped } = @steps
  (left_zeros == 0 or right_zeros == 0) and (padded == 0 or dropped == 0) and match @operation {
    none => left_zeros == 0 and right_zeros == 0 and dropped <= max_precision
    some(:multiply) => left_zeros == 0 and right_zeros == 0
    some(:divide) => padded == 0 and dropped == 0
    some(:add | :subtract | :remainder) => left_zeros <= max_precision and dropped <= max_precision
  }
}

// The kernels of four words test for the numbers that they can't hold, so they ask for no more
// than operands of 38 digits.
pub spec fn Recipe.has_room_for(self, a: Int, b: Int) -> Bool {
  size_of(a) < beyond_38_digits() and size_of(b) < beyond_38_digits() and match @width {
    :one_word => @stays_below(1 << 63, a, b)
    :two_words => @stays_below(1 << 127, a, b)
    :four_words => true
  }
}

pub spec fn Recipe.has_room_to_rescale(self, exact: Int) -> Bool {
  largest = max(max(size_of(exact), size_of(exact * pow10(@steps.padded))), pow10(@steps.dropped))
  match @width {
    :one_word => largest < 1 << 63
    :two_words => largest < 1 << 127
    :four_words => true
  }
}

pub spec fn Recipe.stays_below(self, limit: Int, a: Int, b: Int) -> Bool {
  size_of(@left_term(a)) < limit
    and size_of(@right_term(b)) < limit
    and size_of(@exact(a, b) * pow10(@steps.padded)) < limit
    and pow10(@steps.dropped) < limit
}

fn steps_for(
  operation: Operation,
  left: DecimalType,
  right: DecimalType,
  target: DecimalType,
) -> Steps {
  match operation {
    :add | :subtract | :remainder => {
      scale = max(left.scale, right.scale)
      Steps {
        ..rescaling(scale, target),
        left_zeros: scale - left.scale,
        right_zeros: scale - right.scale,
      }
    }
    :multiply => rescaling(left.scale + right.scale, target)
    :divide => {
      zeros = target.scale + right.scale - left.scale
      if zeros >= 0 { Steps { left_zeros: zeros } } else { Steps { right_zeros: -zeros } }
    }
  }
}

internal fn rescaling(scale: Places, target: DecimalType) -> Steps {
  if target.scale >= scale {
    Steps { padded: target.scale - scale }
  } else {
    Steps { dropped: scale - target.scale }
  }
}

// The largest magnitude that the steps meet, which they do with the largest operands.
pub spec fn peak(operation: Operation, left: DecimalType, right: DecimalType, steps: Steps) -> Int {
  x = largest_of(left) * pow10(steps.left_zeros)
  y = largest_of(right) * pow10(steps.right_zeros)
  combined = match operation {
    :add | :subtract => x + y
    :multiply => x * y
    :divide => x
    :remainder => min(x, y)
  }

  max(max(x, y), max(combined * pow10(steps.padded), pow10(steps.dropped)))
}

pub spec fn conversion_peak(source: DecimalType, steps: Steps) -> Int {
  max(largest_of(source) * pow10(steps.padded), pow10(steps.dropped))
}

fn largest_number(
  operation: Operation,
  left: DecimalType,
  right: DecimalType,
  steps: Steps,
) -> Integer {
  claim result.value() == peak(operation, left, right, steps)

  x = big_largest(left).mul(long_power(steps.left_zeros))
  y = big_largest(right).mul(long_power(steps.right_zeros))
  combined = match operation {
    :add | :subtract => x.add(y)
    :multiply => x.mul(y)
    :divide => x
    :remainder => if x.compare(y) < 0 { x } else { y }
  }

  larger(larger(x, y), larger(combined.mul(long_power(steps.padded)), long_power(steps.dropped)))
}

// Four words have no upper limit here. See `four_words_hold_every_result` for that.
pub spec fn is_narrowest(width: Width, magnitude: Int) -> Bool {
  match width {
    :one_word => magnitude < 1 << 63
    :two_words => 1 << 63 <= magnitude < 1 << 127
    :four_words => 1 << 127 <= magnitude
  }
}

internal fn width_for(magnitude: Integer) -> Width {
  claim is_narrowest(result, magnitude.value())

  if magnitude.compare(Integer.from_i128(Int.max_value())) <= 0 { return :one_word }
  if magnitude.compare(Integer.from_i128(i128.max_value())) <= 0 { return :two_words }
  :four_words
}

internal fn larger(take a: Integer, take b: Integer) -> Integer {
  claim result.value() == max(a.value(), b.value())

  if a.compare(b) > 0 { a } else { b }
}

internal fn long_power(exponent: Places) -> Integer {
  claim result.value() == pow10(exponent)

  half = exponent / 2
  proof pow10_of_sum(half, exponent - half)
  big_power(half).mul(big_power(exponent - half))
}
