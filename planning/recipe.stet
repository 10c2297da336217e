// Works out the steps that take two operands to a result, and how many words those steps need.

import big { Integer }
import ../types/decimal_type { DecimalType, Digits, max_precision }
import ./overflow {
  always_converts, always_fits, big_largest, big_power, can_overflow, conversion_can_overflow,
  largest_of,
}
import ./result_type { Operation }

// The size of the signed integers that a plan computes with.
pub table Width | words: Int {
  one_word      | 1
  two_words     | 2
  four_words    | 4
}

// A power of ten, as its exponent. A product can have twice the places that any type has.
pub type Places = Int where 0 <= it <= 2 * max_precision

// Each operand gets zeros added, and the two are combined exactly. That answer then gets zeros
// added or digits dropped, to reach the target's scale. A quotient has no exact answer, so its
// operands are shifted to put it at the target's scale, and it's rounded as it's made.
pub data Steps {
  left_zeros: Places = 0,
  right_zeros: Digits = 0,
  padded: Digits = 0,
  dropped: Places = 0,
}

pub data Recipe {
  steps: Steps,
  target: DecimalType,
  rounding: Round,
  width: Width,
  checks_overflow: Bool,
  divides: Bool = false,
}

pub fn for_operation(
  operation: Operation,
  left: DecimalType,
  right: DecimalType,
  target: DecimalType,
  rounding: Round,
) -> Recipe {
  claim result.target == target and result.rounding == rounding
  claim if not result.checks_overflow { always_fits(operation, left, right, target) }
  claim is_narrowest(result.width, peak(operation, left, right, result.steps))

  steps = steps_for(operation, left, right, target)
  Recipe {
    steps,
    target,
    rounding,
    width: width_for(largest_number(operation, left, right, steps)),
    checks_overflow: can_overflow(operation, left, right, target),
    divides: operation is :divide | :remainder,
  }
}

pub fn for_conversion(source: DecimalType, target: DecimalType, rounding: Round) -> Recipe {
  claim result.target == target and result.rounding == rounding
  claim if not result.checks_overflow { always_converts(source, target) }
  claim is_narrowest(
    result.width,
    max(largest_of(source) * pow10(result.steps.padded), pow10(result.steps.dropped)),
  )

  steps = rescaling(source.scale, target)
  Recipe {
    steps,
    target,
    rounding,
    width: width_for(
      larger(big_largest(source).mul(long_power(steps.padded)), long_power(steps.dropped))
    ),
    checks_overflow: conversion_can_overflow(source, target),
  }
}

fn steps_for(
  operation: Operation,
  left: DecimalType,
  right: DecimalType,
  target: DecimalType,
) -> Steps {
  match operation {
    :add | :subtract | :remainder => {
      scale = max(left.scale, right.scale)
      Steps {
        ..rescaling(scale, target),
        left_zeros: scale - left.scale,
        right_zeros: scale - right.scale,
      }
    }
    :multiply => rescaling(left.scale + right.scale, target)
    :divide => {
      zeros = target.scale + right.scale - left.scale
      if zeros >= 0 { Steps { left_zeros: zeros } } else { Steps { right_zeros: -zeros } }
    }
  }
}

fn rescaling(scale: Places, target: DecimalType) -> Steps {
  if target.scale >= scale {
    Steps { padded: target.scale - scale }
  } else {
    Steps { dropped: scale - target.scale }
  }
}

// The largest magnitude that the steps meet, which they do with the largest operands.
pub spec fn peak(operation: Operation, left: DecimalType, right: DecimalType, steps: Steps) -> Int {
  x = largest_of(left) * pow10(steps.left_zeros)
  y = largest_of(right) * pow10(steps.right_zeros)
  combined = match operation {
    :add | :subtract => x + y
    :multiply => x * y
    :divide => x
    :remainder => min(x, y)
  }

  max(max(x, y), max(combined * pow10(steps.padded), pow10(steps.dropped)))
}

fn largest_number(
  operation: Operation,
  left: DecimalType,
  right: DecimalType,
  steps: Steps,
) -> Integer {
  claim result.value() == peak(operation, left, right, steps)

  x = big_largest(left).mul(long_power(steps.left_zeros))
  y = big_largest(right).mul(long_power(steps.right_zeros))
  combined = match operation {
    :add | :subtract => x.add(y)
    :multiply => x.mul(y)
    :divide => x
    :remainder => if x.compare(y) < 0 { x } else { y }
  }

  larger(larger(x, y), larger(combined.mul(long_power(steps.padded)), long_power(steps.dropped)))
}

pub spec fn is_narrowest(width: Width, magnitude: Int) -> Bool {
  match width {
    :one_word => magnitude < 1 << 63
    :two_words => 1 << 63 <= magnitude < 1 << 127
    :four_words => 1 << 127 <= magnitude
  }
}

fn width_for(magnitude: Integer) -> Width {
  claim is_narrowest(result, magnitude.value())

  if magnitude.compare(Integer.from_i128(Int.max_value())) <= 0 { return :one_word }
  if magnitude.compare(Integer.from_i128(i128.max_value())) <= 0 { return :two_words }
  :four_words
}

fn larger(take a: Integer, take b: Integer) -> Integer {
  claim result.value() == max(a.value(), b.value())

  if a.compare(b) > 0 { a } else { b }
}

fn long_power(exponent: Places) -> Integer {
  claim result.value() == pow10(exponent)

  half = exponent / 2
  proof pow10_of_sum(half, exponent - half)
  big_power(half).mul(big_power(exponent - half))
}
