// Arithmetic on numbers of two and four words. The wrapping operators here work on the parts of a
// longer number, and each carry is passed on by hand.

part wide_proofs

import u128 { U128, mul_wide }
import ./exact { keeps_order, size_of }

pub data U256 { high: U128 = u128.zero, low: U128 = u128.zero }

pub spec fn U256.value(self) -> Int { @high.value() * (1 << 128) + @low.value() }

// The number that it stands for in two's complement.
pub spec fn U256.signed_value(self) -> Int {
  if @value() < 1 << 255 { @value() } else { @value() - (1 << 256) }
}

// All ones for a negative number and 0 for any other, so that a sign needs no branch.
pub type SignMask = Int

pub spec fn is_sign(sign: Int) -> Bool { sign == 0 or sign == -1 }

pub spec fn signed_by(sign: Int, n: Int) -> Int {
  if sign < 0 { -n } else { n }
}

pub inline fn sign_of(n: i128) -> SignMask {
  claim result == if n < 0 { -1 } else { 0 }

  Int.wrap(n >> 127)
}

pub inline fn with_sign(n: i128, sign: SignMask) -> i128 {
  claim if is_sign(sign) {
    result == if n == i128.min_value() { n } else { signed_by(sign, n) }
  }

  proof if is_sign(sign) { flips_all_or_none(u128.wrap(n), u128.wrap(sign)) }

  // The bits are flipped a word at a time, since the prover can't follow an i128's `^`.
  u128.wrap(n).bit_xor(u128.wrap(sign)).wrap_to_i128() -% sign
}

// The sign of a product or a quotient.
pub inline fn joint_sign(a: i128, b: i128) -> SignMask {
  claim result == if (a < 0) != (b < 0) { -1 } else { 0 }

  sign_of(a) ^ sign_of(b)
}

pub inline fn magnitude_of(n: i128) -> U128 {
  claim result.value() == size_of(n)

  u128.wrap(with_sign(n, sign_of(n)))
}

pub inline fn word(n: u64) -> U128 { U128 { low: n } }

pub inline fn is_zero(n: U128) -> Bool {
  claim result == (n.value() == 0)

  (n.high | n.low) == 0
}

pub inline fn multiply(a: U128, b: U128) -> U256 {
  claim result.value() == a.value() * b.value()

  lowest = mul_wide(a.low, b.low)

  // A product of two words leaves room to add two more.
  first = mul_wide(a.high, b.low).wrapping_add(word(lowest.high))
  second = mul_wide(a.low, b.high).wrapping_add(word(first.low))

  // Neither sum wraps, so the four products add up to the whole.
  proof {
    words_multiply(a, b)
    prove first.value() == a.high * b.low + lowest.high
    prove second.value() == a.low * b.high + first.low
  }

  U256 {
    high: mul_wide(a.high, b.high).wrapping_add(word(first.high)).wrapping_add(word(second.high)),
    low: U128 { high: second.low, low: lowest.low },
  }
}

pub inline fn U256.wrapping_add(self, other: U256) -> U256 {
  spec sum = @value() + other.value()
  claim result.value() == if sum < 1 << 256 { sum } else { sum - (1 << 256) }

  low = @low.wrapping_add(other.low)
  U256 { high: @high.wrapping_add(other.high).wrapping_add(word(u64(low.less(@low)))), low }
}

// The sign of a number in two's complement.
pub inline fn U256.sign(self) -> SignMask {
  claim result == if @signed_value() < 0 { -1 } else { 0 }

  Int.wrap(@high.high) >> 63
}

// Negates the number in two's complement, if the sign is negative.
pub inline fn U256.with_sign(self, sign: SignMask) -> U256 {
  claim if sign == 0 { result.value() == @value() }
  claim if sign == -1 and @value() > 0 { result.value() == (1 << 256) - @value() }

  mask = u128.wrap(sign)
  lowered = @wrapping_add(U256 { high: mask, low: mask })
  U256 { high: lowered.high.bit_xor(mask), low: lowered.low.bit_xor(mask) }
}

pub spec fn is_division(dividend: Int, divisor: Int, quotient: Int, remainder: Int) -> Bool {
  dividend == quotient * divisor + remainder and 0 <= remainder < divisor
}

// Returns the quotient and the remainder. The high half has to be less than the divisor, so that
// the quotient fits in two words.
pub inline fn U256.divide(self, divisor: U128) -> (U128, U128) {
  require @high.less(divisor)
  claim never panics
  claim terminates
  claim is_division(@value(), divisor.value(), result.0.value(), result.1.value())

  if divisor.high == 0 { return divide_by_word(@high.low, @low, divisor.low) }

  // Knuth's long division, which needs the divisor's top bit to be set.
  shift = divisor.high.leading_zeros()
  by = U128 { high: shift_in(divisor.high, divisor.low, shift), low: divisor.low <<% shift }
  top = U128 {
    high: shift_in(@high.high, @high.low, shift),
    low: shift_in(@high.low, @low.high, shift),
  }

  next = shift_in(@low.high, @low.low, shift)
  proof shifting_scales_both(self, divisor, shift)
  (high, carried) = if top.high == 0 and top.low < by.high {
    (u64(0), U128 { high: top.low, low: next })
  } else {
    divide_step(top, next, by)
  }

  (low, rest) = divide_step(carried, @low.low <<% shift, by)
  proof {
    quotient = U128 { high, low }.value()
    powers_of_two_agree(shift)
    shifting_back(@value(), divisor.value(), quotient, rest.value(), shift, rest.shr(shift).value())
  }

  (U128 { high, low }, rest.shr(shift))
}

// The high word of a two-word number, after it's shifted left by less than a word.
inline fn shift_in(high: u64, low: u64, shift: Int) -> u64 {
  (high <<% shift) | ((low >> 1) >> (63 - shift))
}

inline fn divide_by_word(top: u64, rest: U128, divisor: u64) -> (U128, U128) {
  claim is_division(top * (1 << 128) + rest.value(), divisor, result.0.value(), result.1.value())

  // A division instruction is slow, and most quotients have only one word.
  (high, carried) = if top == 0 and rest.high < divisor {
    (u64(0), rest.high)
  } else {
    top.div_wide(rest.high, divisor)
  }

  (low, remainder) = carried.div_wide(rest.low, divisor)
  (U128 { high, low }, word(remainder))
}

// Divides three words by two. The divisor's top bit is set, and `top` is less than it.
inline fn divide_step(top: U128, next: u64, divisor: U128) -> (u64, U128) {
  spec dividend = top.value() * (1 << 64) + next
  proved require top.value() < divisor.value(), divisor.high != 0
  claim never panics
  claim terminates
  claim is_division(dividend, divisor.value(), result.0, result.1.value())

  // A guess from the leading words is never too small, and at most 2 too large.
  var guess = if top.high < divisor.high {
    top.high.div_wide(top.low, divisor.high).0
  } else {
    u64.max_value()
  }

  prove guess * divisor.high <= top.value() and dividend - guess * divisor.value() < divisor.value()
  taken = mul_wide(guess, divisor.low)
  var upper = top
    .wrapping_sub(mul_wide(guess, divisor.high))
    .wrapping_sub(word(taken.high))
    .wrapping_sub(word(u64(next < taken.low)))
  var lower = next -% taken.low

  // What's left is `upper` followed by `lower`, in two's complement.
  while upper.high != 0 {
    spec rest = dividend - guess * divisor.value()

    invariant -(1 << 128) <= rest < divisor.value()
    invariant upper.value() * (1 << 64) + lower == if rest < 0 { rest + (1 << 192) } else { rest }
    decreases guess

    guess -= 1
    lower = lower +% divisor.low
    upper = upper.wrapping_add(word(divisor.high)).wrapping_add(word(u64(lower < divisor.low)))
  }

  (guess, U128 { high: upper.low, low: lower })
}

// The number, if it fits in one word.
pub inline fn as_word(n: i128) -> Int? {
  claim if result is some(found) { found == n }

  low = Int.wrap(n)
  if Int.wrap(n >> 64) == low >> 63 { low } else { none }
}

pub inline fn from_words(high: Int, low: Int) -> i128 {
  claim result == high * (1 << 64) + u64.wrap(low)

  U128 { high: u64.wrap(high), low: u64.wrap(low) }.wrap_to_i128()
}

// For a number of up to 38 digits. It returns none if the product doesn't fit in two words, and may
// if it's beyond 2^126.
pub inline fn times_word(n: i128, by: Int) -> i128? {
  claim if size_of(n) < (1 << 127) - (1 << 64) and result is some(product) { product == n * by }

  // Reading the low word as signed borrows from the high one.
  low = Int.wrap(n)

  upper = try (Int.wrap(n >> 64) -% (low >> 63)).checked_mul(by)
  lower = i128(low) * by
  from_words(try upper.checked_add(Int.wrap(lower >> 64)), Int.wrap(lower))
}
