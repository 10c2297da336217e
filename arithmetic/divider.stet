// Divides integers that are held in floats, and rounds each quotient exactly as integer division
// would. Where a float's own rounding could have changed an answer, it says that it isn't sure.

part divider_proofs, guess_proofs

import ./exact {
  is_rounded, keeps_order, product_is_bounded, remainder_follows_the_dividend, rounded,
  rounded_follows_the_mode, rounding_keeps_bounds, rounds_to, signs_cancel, size_of,
  size_of_product,
}
import ./floats {
  Pair, Words, are_near, limb, limbs, limbs_bits, magic_numbers_are_known, share_is_kept, units,
  units_bits,
}
import ./ieee {
  bits_count_steps, comparisons_are_exact, constants_are_known, float_needs_no_rounding,
  floats_follow_ieee, has_value, in_53_bits, is_number, is_whole, multiples_round, one,
  products_round, quotients_round, rounding_scales, sign_is_applied, signs_are_exact, step_is_known,
  sums_round, value_of, whole_products_round, whole_sums_round, zero_divisor_spoils,
}

// If it's sure, the words are the exact answer, rounded once, and that's within the divider's
// range.
pub data Answer { words: Words, is_sure: Bool }

// Whether it's unsure, or else is the fraction rounded once, and no larger than `largest`.
pub spec fn Answer.is_right(
  self,
  dividend: Int,
  divisor: Int,
  rounding: Round,
  largest: Int,
) -> Bool {
  not @is_sure
    or (divisor != 0
      and @words.value() == rounded(dividend, divisor, rounding)
      and size_of(@words.value()) <= largest)
}

// The inverse is that of the high part.
pub type Divisor { pair: Pair, inverse: F64 }

pub inline fn Divisor.new(pair: Pair) -> Divisor { Divisor { pair, inverse: 1.0 / pair.high } }

pub spec fn Divisor.is_near(self, n: Int) -> Bool {
  @pair.is_near(n) and identical(self, Divisor(@pair))
}

// Each mode pushes a quotient one way, and then takes the nearest integer. The push is `lean` plus
// `nudge` grains, where a grain is one over the divisor. A quotient is a whole number of grains, so
// a nudge of a quarter moves it off any boundary, and can't take it across one.
data Mode { if_positive: F64, if_negative: F64, lean: F64, nudge: F64, tie: F64 = 0.0 }

table mode_for(rounding: Round) -> Mode {
  :floor     => Mode { if_positive: -1.0, if_negative: -1.0, lean: 0.5, nudge: -0.25 }
  :ceiling   => Mode { if_positive: 1.0, if_negative: 1.0, lean: 0.5, nudge: -0.25 }
  :down      => Mode { if_positive: -1.0, if_negative: 1.0, lean: 0.5, nudge: -0.25 }
  :up        => Mode { if_positive: 1.0, if_negative: -1.0, lean: 0.5, nudge: -0.25 }
  :half_up   => Mode { if_positive: 1.0, if_negative: -1.0, lean: 0.0, nudge: 0.25 }
  :half_down => Mode { if_positive: -1.0, if_negative: 1.0, lean: 0.0, nudge: 0.25 }
  // A tie is nudged both ways, and the even one of the two answers is taken.
  :half_even => Mode { if_positive: 0.0, if_negative: 0.0, lean: 0.0, nudge: 0.0, tie: 0.25 }
}

inline fn Mode.directed(self, push: F64, quotient: F64) -> F64 {
  if quotient < 0.0 { push * @if_negative } else { push * @if_positive }
}

// A guess is within 2^-49 of its quotient, so one that's no larger than `limit` can't overflow.
pub type Divider { mode: Mode, limit: F64 }

pub spec fn Divider.is_for(self, rounding: Round, largest: Int) -> Bool {
  identical(@mode, mode_for(rounding))
    and is_number(@limit)
    and value_of(@limit) * (1 << 53) <= min(largest, 1 << 96) * one() * ((1 << 53) - 29)
}

pub fn Divider.new(rounding: Round, largest: i128) -> Divider {
  claim if floats_follow_ieee() and largest >= 1 { result.is_for(rounding, largest) }

  reach = Words(min(largest, 1 << 96)).pair().high
  proof if floats_follow_ieee() and largest >= 1 {
    limit_leaves_room(reach, in_53_bits(min(largest, 1 << 96)))
  }

  Divider { mode: mode_for(rounding), limit: reach * (1.0 - 1.0 / limb) }
}

const twice_units_bits = (2.0 * units).bits()

// A guess that's rounded to the integer `whole`, whose limbs and units are left in two floats'
// bits.
data Split { upper: F64, lower: F64, whole: F64 }

inline fn Split.new(guess: F64) -> Split {
  upper = guess + limbs
  shift = (limbs + units) - upper
  lower = guess + shift
  Split { upper, lower, whole: lower - shift }
}

// What's left of the dividend, once the divisor has been taken from it `whole` times.
inline fn rest_of(dividend: Pair, divisor: Pair, whole: F64) -> F64 {
  rough_rest = (-whole).mul_add(divisor.high, dividend.high) + dividend.low
  (-whole).mul_add(divisor.low, rough_rest)
}

inline fn doubt_of(guess: F64) -> F64 { guess.abs().mul_add(1.0 / (limb * limb), 2.0 / limb) }

// Joins a count of limbs to the mean of two counts of units.
inline fn joined(upper: F64, above: F64, below: F64) -> Words {
  // This sum has no bit for a half, so it's their mean, with a tie rounded to even.
  (unit_bits, limb_bits) = ((above + below).bits(), upper.bits())
  limb_count = limb_bits +% (unit_bits >> 48) -% (limbs_bits + (twice_units_bits >> 48))
  Words {
    high: Int.wrap(limb_count) >> 16,
    low: Int.wrap((limb_bits <<% 48) +% unit_bits -% twice_units_bits),
  }
}

// Makes a guess, works out what that leaves of the dividend, and divides the rest. A divisor of 0
// makes the guess infinite or NaN, and so is never within the limit. `division_is_right` proves it.
pub inline fn Divider.divide(self, dividend: Pair, by: Divisor) -> Answer {
  guess = dividend.high * by.inverse
  Split { upper, lower, whole } = Split(guess)
  grain = by.inverse.abs()
  push = @mode.directed(grain.mul_add(@mode.nudge, @mode.lean), guess)
  fraction = rest_of(dividend, by.pair, whole).mul_add(by.inverse, push)

  // The fraction's errors add up to less than a fifth of `doubt`. If that's at most a grain, the
  // nudge outweighs them. Otherwise the answer has to be the same at both ends of the doubt.
  doubt = doubt_of(guess)
  is_nudged = doubt <= grain
  margin = if is_nudged { grain * @mode.tie } else { doubt }
  (above, below) = (fraction + margin + lower, fraction - margin + lower)
  Answer {
    words: joined(upper, above, below),
    is_sure: (guess.abs() <= @limit) & (is_nudged | (above == below)),
  }
}

// Rounds a guess that's within 2^-50 of the quotient, at half the cost of `divide`. It's never sure
// of a quotient on a boundary, such as a tie, and seldom of one that has over 14 digits.
// `guessed_quotient_is_right` proves it.
pub inline fn Divider.round_guess(self, guess: F64) -> Answer {
  pushed = guess + @mode.directed(@mode.lean, guess)
  doubt = guess.abs().mul_add(0.5 / limb, 0.5 / limb)
  (above, below) = (pushed + doubt + units, pushed - doubt + units)
  low = Int.wrap(above.bits() -% units_bits)
  Answer {
    words: Words { high: low >> 63, low },
    is_sure: (guess.abs() <= @limit) & (above == below),
  }
}
