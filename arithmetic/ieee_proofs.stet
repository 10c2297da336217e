// What follows from IEEE 754, in the forms that the proofs about vectors use.

part of ieee

// A whole number, rounded to 53 bits.
pub spec fn in_53_bits(n: Int) -> Int {
  opaque

  nearest(n, 1)
}

// The prover uses this wherever a number is rounded.
pub proof fn rounding_errs_little(n: Int) {
  about in_53_bits(n)
  claim size_of(in_53_bits(n) - n) * (1 << 53) <= size_of(n)
  claim if size_of(n) <= 1 << 53 { in_53_bits(n) == n }

  nearest_errs_little(n, 1)
}

proof fn excess_is_least(n: Int) {
  decreases max(n, 0)
  claim n < (1 << 53) * (1 << excess_bits(n))
  claim excess_bits(n) == 0 or (1 << 52) * (1 << excess_bits(n)) <= n

  if n >= 1 << 53 { excess_is_least(n / 2) }
}

proof fn higher_power_is_double(low: Int, high: Int) {
  require 0 <= low < high
  claim 2 * (1 << low) <= 1 << high
}

// A number of `53 + excess` bits is rounded to a multiple of 2^excess.
pub proof fn step_is_known(n: Int, excess: Int) {
  require excess >= 0, size_of(n) < (1 << 53) * (1 << excess)
  require excess == 0 or (1 << 52) * (1 << excess) <= size_of(n)
  claim in_53_bits(n) == rounded(n, 1 << excess, :half_even) * (1 << excess)

  excess_is_least(size_of(n))
}

proof fn nearest_errs_little(dividend: Int, divisor: Int) {
  require divisor > 0

  spec error = size_of(nearest(dividend, divisor) * divisor - dividend)
  claim error * (1 << 53) <= size_of(dividend)
    or (2 * error <= divisor and size_of(dividend) < (1 << 53) * divisor)
  claim if size_of(dividend) < (1 << 53) * divisor { 2 * error <= divisor }

  whole = size_of(dividend) / divisor
  step = 1 << excess_bits(whole)
  excess_is_least(whole)
  quotient_bound(size_of(dividend), divisor, (1 << 52) * step)
  rounded_follows_the_mode(dividend, divisor * step, :half_even)
}

proof fn divisor_cancels(n: Int, divisor: Int) {
  require divisor > 0
  claim nearest(n * divisor, divisor) == in_53_bits(n)

  size_of_product(n, divisor)
  division_is_unique(size_of(n) * divisor, divisor, size_of(n), 0)
  factors_cancel(n, 1 << excess_bits(size_of(n)), divisor, :half_even)
}

// Rounding looks only at a number's leading bits.
pub proof fn rounding_scales(n: Int, zeros: Int) {
  require zeros >= 0
  decreases zeros
  claim in_53_bits(n * (1 << zeros)) == in_53_bits(n) * (1 << zeros)

  if zeros > 0 {
    rounding_scales(n, zeros - 1)
    rounding_doubles(n * (1 << (zeros - 1)))
  }
}

proof fn rounding_doubles(n: Int) {
  claim in_53_bits(2 * n) == 2 * in_53_bits(n)

  if size_of(n) > 1 << 52 {
    excess = excess_bits(size_of(n))
    excess_is_least(size_of(n))
    step_is_known(2 * n, excess + 1)
    factors_cancel(n, 1 << excess, 2, :half_even)
  }
}

pub proof fn float_needs_no_rounding(x: F64) {
  claim in_53_bits(value_of(x)) == value_of(x)
  claim if size_of(value_of(x)) >= (1 << 52) * one() { value_of(x) % one() == 0 }

  (significand, zeros) = (significand_of(x.bits()), max(exponent_of(x.bits()) - 1, 0))
  rounding_scales(significand, zeros)
  if zeros < 1074 {
    higher_power_is_double(zeros, 1074)
    product_is_bounded(significand, (1 << 53) - 1, 1 << zeros, 1 << 1073)
  } else {
    shift_of_sum(zeros - 1074, 1074)
  }
}

// The positive floats that have one exponent are evenly spaced, and their bits count the steps.
pub proof fn bits_count_steps(x: F64, exponent: Int) {
  require 1 <= exponent < 2047

  spec (step, steps) = (1 << (exponent - 1), x.bits() - (exponent - 1) * (1 << 52))
  claim if 1 << 52 <= steps < 1 << 53 { has_value(x, steps * step) }
  claim if (1 << 52) * step <= value_of(x) < (1 << 53) * step { 1 << 52 <= steps < 1 << 53 }
}

pub proof fn bits_are_kept(bits: u64) {
  require floats_follow_ieee(), bits < 2047 << 52
  claim F64.from_bits(bits).bits() == bits
}

proof fn ieee_holds(x: F64, y: F64, z: F64) {
  require floats_follow_ieee()
  claim follows_ieee(x, y, z)

  unfold floats_follow_ieee()
}

pub proof fn sums_round(x: F64, y: F64) {
  require floats_follow_ieee(), is_number(x), is_number(y)
  require size_of(value_of(x)) + size_of(value_of(y)) <= huge()
  claim has_value(x + y, in_53_bits(value_of(x) + value_of(y)))
  claim has_value(x - y, in_53_bits(value_of(x) - value_of(y)))

  ieee_holds(x, y, y)
  unfold in_53_bits(value_of(x) + value_of(y))
  unfold in_53_bits(value_of(x) - value_of(y))
}

pub proof fn signs_are_exact(x: F64) {
  require floats_follow_ieee(), is_number(x)
  claim has_value(-x, -value_of(x)) and has_value(x.abs(), size_of(value_of(x)))
}

pub proof fn comparisons_are_exact(x: F64, y: F64) {
  require floats_follow_ieee(), is_number(x), is_number(y)
  claim (x < y) == (value_of(x) < value_of(y)) and (x <= y) == (value_of(x) <= value_of(y))
  claim (x == y) == (value_of(x) == value_of(y))

  ieee_holds(x, y, y)
}

// A division by zero spoils any product of it, and neither is within a limit.
pub proof fn zero_divisor_spoils(x: F64, zero: F64, factor: F64, limit: F64) {
  require floats_follow_ieee(), is_number(x), has_value(zero, 0), is_number(limit)
  claim not ((x / zero).abs() <= limit) and not ((factor * (x / zero)).abs() <= limit)

  ieee_holds(x, zero, zero)
  ieee_holds(x / zero, factor, factor)
  ieee_holds(x / zero, limit, limit)
}

// Whether `x` is the exact answer `scaled / one()`, apart from one rounding.
pub spec fn is_about(x: F64, scaled: Int) -> Bool {
  is_number(x)
    and size_of(value_of(x) * one() - scaled) * (1 << 53) <= size_of(scaled) + (1 << 52) * one()
}

pub proof fn products_round(x: F64, y: F64, z: F64) {
  require floats_follow_ieee(), is_number(x), is_number(y), is_number(z)

  spec (product, added) = (value_of(x) * value_of(y), value_of(z) * one())

  require size_of(product) + size_of(added) <= huge() * one()

  claim is_about(x * y, product) and is_about(x.mul_add(y, z), product + added)

  ieee_holds(x, y, z)
  unfold follows_ieee(x, y, z)
  nearest_errs_little(product, one())
  nearest_errs_little(product + added, one())
}

pub spec fn is_whole(x: F64, n: Int) -> Bool { has_value(x, n * one()) }

pub proof fn multiples_round(x: F64, n: Int, y: F64, z: F64) {
  require floats_follow_ieee(), is_whole(x, n), is_number(y), is_number(z)
  require size_of(n * value_of(y)) + size_of(value_of(z)) <= huge()
  claim has_value(x * y, in_53_bits(n * value_of(y)))
  claim has_value(x.mul_add(y, z), in_53_bits(n * value_of(y) + value_of(z)))

  ieee_holds(x, y, z)
  prove value_of(x) * value_of(y) == n * value_of(y) * one()
  divisor_cancels(n * value_of(y), one())
  divisor_cancels(n * value_of(y) + value_of(z), one())
}

pub proof fn whole_sums_round(x: F64, a: Int, y: F64, b: Int) {
  require floats_follow_ieee(), is_whole(x, a), is_whole(y, b), size_of(a) + size_of(b) <= 1 << 900
  claim is_whole(x + y, in_53_bits(a + b)) and is_whole(x - y, in_53_bits(a - b))

  sums_round(x, y)
  rounding_scales(a + b, 1074)
  rounding_scales(a - b, 1074)
}

pub proof fn whole_products_round(x: F64, a: Int, y: F64, b: Int, z: F64, c: Int) {
  require floats_follow_ieee(), is_whole(x, a), is_whole(y, b), is_whole(z, c)
  require size_of(a * b) + size_of(c) <= 1 << 900
  claim is_whole(x * y, in_53_bits(a * b)) and is_whole(x.mul_add(y, z), in_53_bits(a * b + c))

  prove a * value_of(y) == a * b * one()

  multiples_round(x, a, y, z)
  rounding_scales(a * b, 1074)
  rounding_scales(a * b + c, 1074)
}

// The dividend is 0 or far from it, so the quotient keeps all of its 53 bits.
pub proof fn quotients_round(x: F64, y: F64, n: Int) {
  require floats_follow_ieee(), is_number(x), is_whole(y, n), 1 <= size_of(n) <= 1 << 300
  require value_of(x) == 0 or 1 << 400 <= size_of(value_of(x)) <= huge()
  claim is_number(x / y)
  claim size_of(value_of(x / y) * n - value_of(x)) * (1 << 53) <= size_of(value_of(x))

  (dividend, divisor) = (value_of(x) * one(), n * one())
  ieee_holds(x, y, y)
  prove has_value(x / y, nearest(dividend, divisor))
  if n > 0 {
    nearest_errs_little(dividend, divisor)
  } else {
    nearest_ignores_signs(dividend, divisor)
    nearest_errs_little(-dividend, -divisor)
  }

  if value_of(x) == 0 { keeps_order(size_of(value_of(x / y)), 1, size_of(n)) }
}

proof fn nearest_ignores_signs(dividend: Int, divisor: Int) {
  require divisor != 0
  claim nearest(-dividend, -divisor) == nearest(dividend, divisor)
}

pub proof fn constants_are_known() {
  claim has_value(0.0, 0) and has_value(1.0, one()) and has_value(-1.0, -one())
  claim has_value(0.5, one() / 2) and has_value(0.25, one() / 4) and has_value(-0.25, -one() / 4)
}

pub proof fn sign_is_applied(x: F64, sign: F64, n: Int) {
  require floats_follow_ieee(), is_number(x), size_of(value_of(x)) <= huge()
  require is_whole(sign, n), size_of(n) <= 1
  claim has_value(x * sign, if n == 0 { 0 } else if n > 0 { value_of(x) } else { -value_of(x) })

  ieee_holds(x, sign, sign)
  product = value_of(x) * value_of(sign)
  prove product == (value_of(x) * n) * one()
  prove size_of(value_of(x) * n) <= huge()
  prove has_value(x * sign, nearest(product, one()))
  divisor_cancels(value_of(x) * n, one())
  signs_are_exact(x)
  float_needs_no_rounding(x)
  float_needs_no_rounding(-x)
}
