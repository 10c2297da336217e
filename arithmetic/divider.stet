// Divides integers that are held in floats, and rounds each quotient exactly as integer division
// would. Where a float's own rounding could have changed an answer, it says that it isn't sure.

import ./floats { Pair, Words, limb, limbs, limbs_bits, units, units_bits }

// If it's sure, the words are the exact answer, rounded once, and that's within the divider's
// range.
pub data Answer { words: Words, is_sure: Bool }

// The inverse is that of the high part.
pub type Divisor { pair: Pair, inverse: F64 }

pub inline fn Divisor.new(pair: Pair) -> Divisor { Divisor { pair, inverse: 1.0 / pair.high } }

// Each mode pushes a quotient one way, and then takes the nearest integer. The push is `lean` plus
// `nudge` grains, where a grain is one over the divisor. A quotient is a whole number of grains, so
// a nudge of a quarter moves it off any boundary, and can't take it across one.
data Mode { if_positive: F64, if_negative: F64, lean: F64, nudge: F64, tie: F64 = 0.0 }

table mode_for(rounding: Round) -> Mode {
  :floor     => Mode { if_positive: -1.0, if_negative: -1.0, lean: 0.5, nudge: -0.25 }
  :ceiling   => Mode { if_positive: 1.0, if_negative: 1.0, lean: 0.5, nudge: -0.25 }
  :down      => Mode { if_positive: -1.0, if_negative: 1.0, lean: 0.5, nudge: -0.25 }
  :up        => Mode { if_positive: 1.0, if_negative: -1.0, lean: 0.5, nudge: -0.25 }
  :half_up   => Mode { if_positive: 1.0, if_negative: -1.0, lean: 0.0, nudge: 0.25 }
  :half_down => Mode { if_positive: -1.0, if_negative: 1.0, lean: 0.0, nudge: 0.25 }
  // A tie is nudged both ways, and the even one of the two answers is taken.
  :half_even => Mode { if_positive: 0.0, if_negative: 0.0, lean: 0.0, nudge: 0.0, tie: 0.25 }
}

inline fn Mode.directed(self, push: F64, quotient: F64) -> F64 {
  if quotient < 0.0 { push * @if_negative } else { push * @if_positive }
}

// A guess is within 2^-50 of its quotient, so one that's no larger than `limit` can't overflow.
pub type Divider { mode: Mode, limit: F64 }

pub fn Divider.new(rounding: Round, largest: i128) -> Divider {
  reach = Words(min(largest, 1 << 96)).pair().high
  Divider { mode: mode_for(rounding), limit: reach * (1.0 - 1.0 / limb) }
}

const twice_units_bits = (2.0 * units).bits()

// Makes a guess, works out what that leaves of the dividend, and divides the rest. A divisor of 0
// makes the guess infinite or NaN, and so is never within the limit.
pub inline fn Divider.divide(self, dividend: Pair, by: Divisor) -> Answer {
  // The guess is rounded to the integer `whole`, whose limbs and units are left in two floats'
  // bits.
  guess = dividend.high * by.inverse
  upper = guess + limbs
  shift = (limbs + units) - upper
  lower = guess + shift
  whole = lower - shift
  rough_rest = (-whole).mul_add(by.pair.high, dividend.high) + dividend.low
  rest = (-whole).mul_add(by.pair.low, rough_rest)

  grain = by.inverse.abs()
  push = @mode.directed(grain.mul_add(@mode.nudge, @mode.lean), guess)
  fraction = rest.mul_add(by.inverse, push)

  // The fraction's errors add up to less than a fifth of `doubt`. If that's at most a grain, the
  // nudge outweighs them. Otherwise the answer has to be the same at both ends of the doubt.
  doubt = guess.abs().mul_add(1.0 / (limb * limb), 2.0 / limb)
  is_nudged = doubt <= grain
  margin = if is_nudged { grain * @mode.tie } else { doubt }
  (above, below) = (fraction + margin + lower, fraction - margin + lower)

  // This sum has no bit for a half, so it's their mean, with a tie rounded to even.
  (unit_bits, limb_bits) = ((above + below).bits(), upper.bits())
  limb_count = limb_bits +% (unit_bits >> 48) -% (limbs_bits + (twice_units_bits >> 48))
  Answer {
    words: Words {
      high: Int.wrap(limb_count) >> 16,
      low: Int.wrap((limb_bits <<% 48) +% unit_bits -% twice_units_bits),
    },
    is_sure: (guess.abs() <= @limit) & (is_nudged | (above == below)),
  }
}

// Rounds a guess that's within 2^-50 of the quotient, at half the cost of `divide`. It's never sure
// of a quotient on a boundary, such as a tie, and seldom of one that has over 14 digits.
pub inline fn Divider.round_guess(self, guess: F64) -> Answer {
  pushed = guess + @mode.directed(@mode.lean, guess)
  doubt = guess.abs().mul_add(0.5 / limb, 0.5 / limb)
  (above, below) = (pushed + doubt + units, pushed - doubt + units)
  low = Int.wrap(above.bits() -% units_bits)
  Answer {
    words: Words { high: low >> 63, low },
    is_sure: (guess.abs() <= @limit) & (above == below),
  }
}
