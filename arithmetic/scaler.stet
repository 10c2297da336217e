// Drops up to 18 digits from a number of one word, rounds it and checks its range, without ever
// taking its magnitude. An offset makes the number positive, so that a plain division floors it.
// The same offset does the rounding, and leaves one comparison to test both ends of the range.

import ../types/decimal_type { power_of_ten }
import ./exact { is_rounded, keeps_order, rounded, rounds_to, size_of }
import ./shortener { Dropped, Shortener, one_word_divides }

// Its power of ten fits in an Int.
pub type FewDropped = Dropped where it <= 18

type Bit = Int where 0 <= it <= 63

// Every mode is a floor, once `base` has been added, and `step` too if the number has `bit` set.
data Bias { base: Int, step: Int = 0, bit: Bit = 63 }

fn bias_for(rounding: Round, digits: FewDropped) -> Bias {
  divisor = Int(power_of_ten(digits))
  match rounding {
    :floor => Bias { base: 0 }
    :ceiling => Bias { base: divisor - 1 }
    :down => Bias { base: 0, step: divisor - 1 }
    :up => Bias { base: divisor - 1, step: 1 - divisor }
    :half_up => Bias { base: divisor / 2, step: -1 }
    :half_down => Bias { base: divisor / 2 - 1, step: 1 }
    // A tie above q is 2^(digits - 1) * 5^digits * (2q + 1). Every power of 5 is 1 more than a
    // multiple of 4, so the tie's bit `digits` is set just when q is odd.
    :half_even => Bias { base: divisor / 2 - 1, step: 1, bit: digits }
  }
}

// It gives answers from `-reach` to `reach`, whose numbers the offset takes to `0..=span`.
pub type Scaler {
  reach: Int,
  offset: Int,
  span: u64,
  step: Int,
  bit: Bit,
  reciprocal: u64,
  shift: Bit,
  digits: ProofOnly<FewDropped>,
  rounding: ProofOnly<Round>,
}
  claim @reach >= 0 and @span == (2 * @reach + 1) * pow10(@digits) - 1 and @span < 1 << 63
  claim @offset == @reach * pow10(@digits) + bias_for(@rounding, @digits).base
  claim @step == bias_for(@rounding, @digits).step and @bit == bias_for(@rounding, @digits).bit
  claim divides_by(@reciprocal, @shift, pow10(@digits))

spec fn divides_by(reciprocal: u64, shift: Bit, divisor: Int) -> Bool {
  every n: u64 {
    if n < 1 << 63 {
      0 <= n - (n.mul_high(reciprocal) >> shift) * divisor < divisor
    }
  }
}

pub spec fn Scaler.power(self) -> Int { pow10(@digits) }

pub spec fn Scaler.mode(self) -> Round { @rounding }

pub spec fn Scaler.largest(self) -> Int { @reach }

pub fn Scaler.new(digits: FewDropped, rounding: Round, largest: i128) -> Scaler {
  require largest >= 0
  claim result.power() == pow10(digits)
    and result.mode() == rounding
    and result.largest() <= largest

  divisor = Int(power_of_ten(digits))
  bias = bias_for(rounding, digits)
  shortener = Shortener(digits, rounding)

  // The span has a bit to spare, so a reciprocal that's rounded up gives the exact quotient.
  reach = Int(min(largest, i128((1 << 62) / divisor - 1)))
  proof {
    prove every n: u64 {
      if n < 1 << 63 {
        0 <= n - (n.mul_high(shortener.reciprocal.high + 1) >> shortener.shift) * divisor < divisor
      }
    } by {
      one_word_divides(n, shortener.reciprocal, shortener.shift, divisor)
    }
  }

  Scaler {
    reach,
    offset: reach * divisor + bias.base,
    span: u64((2 * reach + 1) * divisor - 1),
    step: bias.step,
    bit: bias.bit,
    reciprocal: shortener.reciprocal.high + 1,
    shift: shortener.shift,
    digits: proof_only(digits),
    rounding: proof_only(rounding),
  }
}

// Returns none if the answer is beyond `largest`, or the number is close to 2^62 or beyond it. A
// sum that wraps here is beyond the span too.
pub inline fn Scaler.round(self, n: Int) -> Int? {
  claim if result is some(units) {
    units == rounded(n, @power(), @mode()) and size_of(units) <= @largest()
  }

  raised = u64.wrap(n +% @offset +% ((n >> @bit) & @step))
  if raised > @span { return none }
  proof {
    (bias, divisor) = (bias_for(@rounding, @digits), pow10(@digits))
    push_is_short(n, @rounding, @digits)
    prove raised == n + @reach * divisor + bias.push(n)
    quotient = raised.mul_high(@reciprocal) >> @shift
    pushed_floor_rounds(n, quotient - @reach, @rounding, @digits)
  }

  Int.wrap(raised.mul_high(@reciprocal) >> @shift) -% @reach
}

spec fn Bias.push(self, n: Int) -> Int { @base + ((n >> @bit) & @step) }

proof fn push_is_short(n: Int, rounding: Round, digits: FewDropped) {
  require Int.min_value() <= n <= Int.max_value()
  claim 0 <= bias_for(rounding, digits).push(n) < pow10(digits)
}

proof fn pushed_floor_rounds(n: Int, floor: Int, rounding: Round, digits: FewDropped) {
  require Int.min_value() <= n <= Int.max_value()
  require 0 <= n + bias_for(rounding, digits).push(n) - floor * pow10(digits) < pow10(digits)
  claim floor == rounded(n, pow10(digits), rounding)

  divisor = pow10(digits)
  prove divisor == 10 * pow10(digits - 1)
  if 2 * (n - floor * divisor) == divisor { tie_shows_its_parity(n, floor, digits) }
  if 2 * (floor * divisor - n) == divisor { tie_shows_its_parity(n, floor - 1, digits) }
  prove is_rounded(floor, n, divisor, rounding)
  rounds_to(floor, n, divisor, rounding)
}

proof fn tie_shows_its_parity(n: Int, below: Int, digits: FewDropped) {
  require Int.min_value() <= n <= Int.max_value(), 2 * n == (2 * below + 1) * pow10(digits)
  claim (n >> digits) & 1 == if below % 2 == 0 { 0 } else { 1 }

  cases digits
}
