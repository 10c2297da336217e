// Integers held in floats, because vectors can multiply and divide those, and not i128s. Nothing
// here has a branch, so that each function can be one lane of a vector.

part floats_proofs

import ../types/decimal_type { Digits, power_of_ten }
import ./exact { product_is_bounded, size_of, size_of_product }
import ./ieee {
  bits_are_kept, bits_count_steps, constants_are_known, float_needs_no_rounding, floats_follow_ieee,
  in_53_bits, is_whole, one, rounding_scales, signs_are_exact, value_of, whole_products_round,
  whole_sums_round,
}

// Adding this rounds a float of up to 2^51 to an integer, and leaves that in the sum's low bits.
internal const units = F64(3 << 51)
internal const units_bits = units.bits()

// The same, for rounding a float of up to 2^99 to a count of limbs.
internal const limb = F64(1 << 48)
internal const limbs = units * limb
internal const limbs_bits = limbs.bits()

// The two words of an i128.
pub data Words { high: Int, low: Int }

// An integer as the sum of two, of which `low` is at most 2^-51 of `high`.
pub data Pair { high: F64, low: F64 = 0.0 }

pub spec fn Words.value(self) -> Int { @high * (1 << 64) + u64.wrap(@low) }

pub spec fn Pair.high_part(self) -> Int {
  opaque

  value_of(@high) / one()
}

pub spec fn Pair.low_part(self) -> Int {
  opaque

  value_of(@low) / one()
}

// The parts add up to `n` exactly, and the high one is the float that's nearest to it.
pub spec fn Pair.is_exactly(self, n: Int) -> Bool {
  is_whole(@high, in_53_bits(n)) and is_whole(@low, n - in_53_bits(n)) and size_of(n) <= 1 << 128
}

// The parts add up to within 2^-103 of `n`.
pub spec fn Pair.is_near(self, n: Int) -> Bool {
  is_whole(@high, @high_part())
    and is_whole(@low, @low_part())
    and are_near(@high_part(), @low_part(), n)
}

pub spec fn are_near(high: Int, low: Int, n: Int) -> Bool {
  size_of(low) * (1 << 51) <= size_of(high)
    and size_of(high + low - n) * (1 << 103) <= size_of(n)
    and size_of(n) <= 1 << 256
}

pub inline fn Words.new(n: i128) -> Words {
  claim result.value() == n

  Words { high: Int.wrap(n >> 64), low: Int.wrap(n) }
}

pub inline fn Words.plus(self, other: Words) -> Words {
  claim if @fits_pair() and other.fits_pair() { result.value() == @value() + other.value() }

  low = @low +% other.low
  Words { high: @high +% other.high +% Int(u64.wrap(low) < u64.wrap(@low)), low }
}

pub inline fn Words.minus(self, other: Words) -> Words {
  claim if @fits_pair() and other.fits_pair() { result.value() == @value() - other.value() }

  borrow = Int(u64.wrap(@low) < u64.wrap(other.low))
  Words { high: @high -% other.high -% borrow, low: @low -% other.low }
}

// Whether a number that's known to fit in one word is within 2^51.
pub inline fn Words.fits_float(self) -> Bool {
  claim result == (-(1 << 51) <= @low < 1 << 51)

  u64.wrap(@low +% (1 << 51)) < 1 << 52
}

// For a number that `fits_float`.
pub inline fn Words.float(self) -> F64 {
  claim if floats_follow_ieee() and @fits_float() { is_whole(result, @low) }

  proof if floats_follow_ieee() and @fits_float() {
    units_are_read(u64.wrap(@low) +% units_bits, @low)
  }

  F64.from_bits(u64.wrap(@low) +% units_bits) - units
}

// Whether a number is within 2^98.
pub inline fn Words.fits_pair(self) -> Bool {
  claim result == (-(1 << 98) <= @value() < 1 << 98)

  u64.wrap(@high +% (1 << 34)) < 1 << 35
}

// For a number within 2^99, such as the sum of two for which `fits_pair` holds.
pub inline fn Words.pair(self) -> Pair {
  spec is_served = floats_follow_ieee() and -(1 << 99) <= @value() < 1 << 99
  claim if is_served { result.is_exactly(@value()) }

  limb_count = (u64.wrap(@high) <<% 16) | (u64.wrap(@low) >> 48)
  upper = F64.from_bits(limb_count +% limbs_bits) - limbs
  lower = F64.from_bits((u64.wrap(@low) & ((1 << 48) - 1)) | units_bits) - units
  sum = upper + lower
  proof if is_served {
    (count, rest) = (@high * (1 << 16) + (u64.wrap(@low) >> 48), u64.wrap(@low) & ((1 << 48) - 1))
    limbs_are_read(limb_count +% limbs_bits, count)
    units_are_read(rest | units_bits, rest)
    sum_leaves_its_error(upper, count * (1 << 48), lower, rest)
  }

  Pair { high: sum, low: lower - (sum - upper) }
}

// This is exact, since the odd part of 10^38 has only 89 bits.
pub fn power_as_pair(zeros: Digits) -> Pair {
  claim if floats_follow_ieee() { result.is_exactly(pow10(zeros)) }

  odd = Words(power_of_ten(zeros) >> zeros).pair()
  proof if floats_follow_ieee() {
    power_splits(zeros)
    pair_scales(odd, power_of_ten(zeros) >> zeros, zeros)
  }

  Pair { high: odd.high * F64(1 << zeros), low: odd.low * F64(1 << zeros) }
}

// A product is within 2^-103 of the truth, by `product_is_near`.
pub inline fn Pair.times(self, by: Pair) -> Pair {
  product = @times_float(by.high)
  Pair { ..product, low: @high.mul_add(by.low, product.low) }
}

pub inline fn Pair.times_float(self, by: F64) -> Pair {
  high = @high * by
  Pair { high, low: @low.mul_add(by, @high.mul_add(by, -high)) }
}
