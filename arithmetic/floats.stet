// Integers held in floats, because vectors can multiply and divide those, and not i128s. Nothing
// here has a branch, so that each function can be one lane of a vector.

import ../types/decimal_type { Digits, power_of_ten }

// Adding this rounds a float of up to 2^51 to an integer, and leaves that in the sum's low bits.
internal const units = F64(3 << 51)
internal const units_bits = units.bits()

// The same, for rounding a float of up to 2^99 to a count of limbs.
internal const limb = F64(1 << 48)
internal const limbs = units * limb
internal const limbs_bits = limbs.bits()

// The two words of an i128.
pub data Words { high: Int, low: Int }

// An integer as the sum of two, of which `low` is at most 2^-51 of `high`.
pub data Pair { high: F64, low: F64 = 0.0 }

pub inline fn Words.new(n: i128) -> Words { Words { high: Int.wrap(n >> 64), low: Int.wrap(n) } }

pub inline fn Words.plus(self, other: Words) -> Words {
  low = @low +% other.low
  Words { high: @high +% other.high +% Int(u64.wrap(low) < u64.wrap(@low)), low }
}

pub inline fn Words.minus(self, other: Words) -> Words {
  borrow = Int(u64.wrap(@low) < u64.wrap(other.low))
  Words { high: @high -% other.high -% borrow, low: @low -% other.low }
}

// Whether a number that's known to fit in one word is within 2^51.
pub inline fn Words.fits_float(self) -> Bool { u64.wrap(@low +% (1 << 51)) < 1 << 52 }

// For a number that `fits_float`.
pub inline fn Words.float(self) -> F64 { F64.from_bits(u64.wrap(@low) +% units_bits) - units }

// Whether a number is within 2^98.
pub inline fn Words.fits_pair(self) -> Bool { u64.wrap(@high +% (1 << 34)) < 1 << 35 }

// For a number within 2^99, such as the sum of two for which `fits_pair` holds.
pub inline fn Words.pair(self) -> Pair {
  limb_count = (u64.wrap(@high) <<% 16) | (u64.wrap(@low) >> 48)
  upper = F64.from_bits(limb_count +% limbs_bits) - limbs
  lower = F64.from_bits((u64.wrap(@low) & ((1 << 48) - 1)) | units_bits) - units
  sum = upper + lower
  Pair { high: sum, low: lower - (sum - upper) }
}

// This is exact, since the odd part of 10^38 has only 89 bits.
pub fn power_as_pair(zeros: Digits) -> Pair {
  odd = Words(power_of_ten(zeros) >> zeros).pair()
  Pair { high: odd.high * F64(1 << zeros), low: odd.low * F64(1 << zeros) }
}

// A product is exact up to 2^100, and within 2^-103 of the truth beyond that.
pub inline fn Pair.times(self, by: Pair) -> Pair {
  product = @times_float(by.high)
  Pair { ..product, low: @high.mul_add(by.low, product.low) }
}

pub inline fn Pair.times_float(self, by: F64) -> Pair {
  high = @high * by
  Pair { high, low: @low.mul_add(by, @high.mul_add(by, -high)) }
}
