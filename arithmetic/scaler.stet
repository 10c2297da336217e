// Drops up to 18 digits from a number of one word, rounds it and checks its range, without ever
// taking its magnitude. An offset makes the number positive, so that a plain division floors it.
// The same offset does the rounding, and leaves one comparison to test both ends of the range.

import ../types/decimal_type { power_of_ten }
import ./shortener { Dropped, Shortener }

// Its power of ten fits in an Int.
pub type FewDropped = Dropped where it <= 18

type Bit = Int where 0 <= it <= 63

// Every mode is a floor, once `base` has been added, and `step` too if the number has `bit` set.
data Bias { base: Int, step: Int = 0, bit: Bit = 63 }

fn bias_for(rounding: Round, digits: FewDropped) -> Bias {
  divisor = Int(power_of_ten(digits))
  match rounding {
    :floor => Bias { base: 0 }
    :ceiling => Bias { base: divisor - 1 }
    :down => Bias { base: 0, step: divisor - 1 }
    :up => Bias { base: divisor - 1, step: 1 - divisor }
    :half_up => Bias { base: divisor / 2, step: -1 }
    :half_down => Bias { base: divisor / 2 - 1, step: 1 }
    // A tie above q is 2^(digits - 1) * 5^digits * (2q + 1). Every power of 5 is 1 more than a
    // multiple of 4, so the tie's bit `digits` is set just when q is odd.
    :half_even => Bias { base: divisor / 2 - 1, step: 1, bit: digits }
  }
}

// It gives answers from `-reach` to `reach`, whose numbers the offset takes to `0..=span`.
pub type Scaler {
  reach: Int,
  offset: Int,
  span: u64,
  step: Int,
  bit: Bit,
  reciprocal: u64,
  shift: Bit,
}

pub fn Scaler.new(digits: FewDropped, rounding: Round, largest: i128) -> Scaler {
  require largest >= 0

  divisor = Int(power_of_ten(digits))
  bias = bias_for(rounding, digits)
  shortener = Shortener(digits, rounding)

  // The span has a bit to spare, so a reciprocal that's rounded up gives the exact quotient.
  reach = Int(min(largest, i128((1 << 62) / divisor - 1)))
  Scaler {
    reach,
    offset: reach * divisor + bias.base,
    span: u64((2 * reach + 1) * divisor - 1),
    step: bias.step,
    bit: bias.bit,
    reciprocal: shortener.reciprocal.high + 1,
    shift: shortener.shift,
  }
}

// Returns none if the answer is beyond `largest`, or the number is close to 2^62 or beyond it. A
// sum that wraps here is beyond the span too.
pub inline fn Scaler.round(self, n: Int) -> Int? {
  raised = u64.wrap(n +% @offset +% ((n >> @bit) & @step))
  if raised > @span { return none }
  Int.wrap(raised.mul_high(@reciprocal) >> @shift) -% @reach
}
