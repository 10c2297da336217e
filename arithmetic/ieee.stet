// What IEEE 754 says about floats, in whole numbers. The prover can bound a float's error, but it
// can't see that a rounding is exact or read a float's bits, and the vector code relies on both. So
// the claims about that code are conditional on `floats_follow_ieee`, which ieee.tests tries.

part ieee_proofs

import ./exact {
  keeps_order, factors_cancel, product_is_bounded, rounded, rounded_follows_the_mode, rounds_to,
  signs_cancel, size_of, size_of_product, whole_stays_whole,
}

// The one thing that the proofs assume.
pub spec fn floats_follow_ieee() -> Bool {
  opaque

  (every x: F64 {
    every y: F64 {
      every z: F64 { follows_ieee(x, y, z) }
    }
  }) and every bits: u64 { keeps_its_bits(bits) }
}

// Each operation gives the float that's nearest to its exact answer.
pub spec fn follows_ieee(x: F64, y: F64, z: F64) -> Bool {
  opaque

  if not is_number(x) {
    return not is_number(y * x) and not (is_number(y) and x.abs() <= y)
  }

  if not is_number(y) { return true }
  (a, b, c) = (value_of(x), value_of(y), value_of(z))
  is_nearest(x + y, a + b, 1)
    and is_nearest(x - y, a - b, 1)
    and is_nearest(x * y, a * b, one())
    and (not is_number(z) or is_nearest(x.mul_add(y, z), a * b + c * one(), one()))
    and (if b == 0 { not is_number(x / y) } else { is_nearest(x / y, a * one(), b) })
    and has_value(-x, -a)
    and has_value(x.abs(), size_of(a))
    and (x < y) == (a < b)
    and (x <= y) == (a <= b)
    and (x == y) == (a == b)
}

pub spec fn keeps_its_bits(bits: u64) -> Bool {
  exponent_of(bits) == 2047 or F64.from_bits(bits).bits() == bits
}

// Every float is a whole number of the smallest one, so values are counted in those. This is 1.0.
pub inline spec fn one() -> Int { 1 << 1074 }

// Nothing is assumed about an answer beyond this, which is 2^926.
pub inline spec fn huge() -> Int { 1 << 2000 }

spec fn exponent_of(bits: u64) -> Int { bits / (1 << 52) % 2048 }

// It's neither infinite nor NaN.
pub spec fn is_number(x: F64) -> Bool {
  opaque

  exponent_of(x.bits()) != 2047
}

pub spec fn value_of(x: F64) -> Int {
  opaque

  significand_of(x.bits()) * (1 << max(exponent_of(x.bits()) - 1, 0))
}

spec fn significand_of(bits: u64) -> Int {
  size = Int(bits % (1 << 52)) + if exponent_of(bits) == 0 { 0 } else { 1 << 52 }
  if bits < 1 << 63 { size } else { -size }
}

pub spec fn has_value(x: F64, value: Int) -> Bool { is_number(x) and value_of(x) == value }

spec fn is_nearest(x: F64, dividend: Int, divisor: Int) -> Bool {
  size_of(dividend) > huge() * size_of(divisor) or has_value(x, nearest(dividend, divisor))
}

// The fraction, rounded to 53 bits with a tie going to the even one.
spec fn nearest(dividend: Int, divisor: Int) -> Int {
  opaque

  if divisor == 0 { return 0 }
  step = 1 << excess_bits(size_of(dividend) / size_of(divisor))
  rounded(dividend, divisor * step, :half_even) * step
}

spec fn excess_bits(n: Int) -> Int {
  decreases max(n, 0)
  claim result >= 0

  if n < 1 << 53 { 0 } else { 1 + excess_bits(n / 2) }
}
