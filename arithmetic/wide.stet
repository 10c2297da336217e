// Arithmetic on numbers of two and four words. The wrapping operators here work on the parts of a
// longer number, and each carry is passed on by hand.

import u128 { U128, mul_wide }

pub data U256 { high: U128 = u128.zero, low: U128 = u128.zero }

// All ones for a negative number and 0 for any other, so that a sign needs no branch.
pub type SignMask = Int

pub inline fn sign_of(n: i128) -> SignMask { Int.wrap(n >> 127) }

pub inline fn with_sign(n: i128, sign: SignMask) -> i128 { (n ^ sign) -% sign }

pub inline fn magnitude_of(n: i128) -> U128 { u128.wrap(with_sign(n, sign_of(n))) }

pub inline fn word(n: u64) -> U128 { U128 { low: n } }

pub inline fn is_zero(n: U128) -> Bool { (n.high | n.low) == 0 }

pub inline fn multiply(a: U128, b: U128) -> U256 {
  lowest = mul_wide(a.low, b.low)

  // A product of two words leaves room to add two more.
  first = mul_wide(a.high, b.low).wrapping_add(word(lowest.high))
  second = mul_wide(a.low, b.high).wrapping_add(word(first.low))
  U256 {
    high: mul_wide(a.high, b.high).wrapping_add(word(first.high)).wrapping_add(word(second.high)),
    low: U128 { high: second.low, low: lowest.low },
  }
}

pub inline fn U256.wrapping_add(self, other: U256) -> U256 {
  low = @low.wrapping_add(other.low)
  U256 { high: @high.wrapping_add(other.high).wrapping_add(word(u64(low.less(@low)))), low }
}

// The sign of a number in two's complement.
pub inline fn U256.sign(self) -> SignMask { Int.wrap(@high.high) >> 63 }

// Negates the number in two's complement, if the sign is negative.
pub inline fn U256.with_sign(self, sign: SignMask) -> U256 {
  mask = u128.wrap(sign)
  lowered = @wrapping_add(U256 { high: mask, low: mask })
  U256 { high: lowered.high.bit_xor(mask), low: lowered.low.bit_xor(mask) }
}

// Returns the quotient and the remainder. The high half has to be less than the divisor, so that
// the quotient fits in two words.
pub inline fn U256.divide(self, divisor: U128) -> (U128, U128) {
  if divisor.high == 0 { return divide_by_word(@high.low, @low, divisor.low) }

  // Knuth's long division, which needs the divisor's top bit to be set.
  shift = divisor.high.leading_zeros()
  by = U128 { high: shift_in(divisor.high, divisor.low, shift), low: divisor.low <<% shift }
  top = U128 {
    high: shift_in(@high.high, @high.low, shift),
    low: shift_in(@high.low, @low.high, shift),
  }

  next = shift_in(@low.high, @low.low, shift)
  (high, carried) = if top.high == 0 and top.low < by.high {
    (u64(0), U128 { high: top.low, low: next })
  } else {
    divide_step(top, next, by)
  }

  (low, rest) = divide_step(carried, @low.low <<% shift, by)
  (U128 { high, low }, rest.shr(shift))
}

// The high word of a two-word number, after it's shifted left by less than a word.
inline fn shift_in(high: u64, low: u64, shift: Int) -> u64 {
  (high <<% shift) | ((low >> 1) >> (63 - shift))
}

inline fn divide_by_word(top: u64, rest: U128, divisor: u64) -> (U128, U128) {
  // A division instruction is slow, and most quotients have only one word.
  (high, carried) = if top == 0 and rest.high < divisor {
    (u64(0), rest.high)
  } else {
    top.div_wide(rest.high, divisor)
  }

  (low, remainder) = carried.div_wide(rest.low, divisor)
  (U128 { high, low }, word(remainder))
}

// Divides three words by two. The divisor's top bit is set, and `top` is less than it.
inline fn divide_step(top: U128, next: u64, divisor: U128) -> (u64, U128) {
  // A guess from the leading words is never too small, and at most 2 too large.
  var guess = if top.high < divisor.high {
    top.high.div_wide(top.low, divisor.high).0
  } else {
    u64.max_value()
  }

  taken = mul_wide(guess, divisor.low)
  var upper = top
    .wrapping_sub(mul_wide(guess, divisor.high))
    .wrapping_sub(word(taken.high))
    .wrapping_sub(word(u64(next < taken.low)))
  var lower = next -% taken.low

  // What's left is `upper` followed by `lower`, in two's complement.
  while upper.high != 0 {
    guess -= 1
    lower = lower +% divisor.low
    upper = upper.wrapping_add(word(divisor.high)).wrapping_add(word(u64(lower < divisor.low)))
  }

  (guess, U128 { high: upper.low, low: lower })
}

// The number, if it fits in one word.
pub inline fn as_word(n: i128) -> Int? {
  low = Int.wrap(n)
  if Int.wrap(n >> 64) == low >> 63 { low } else { none }
}

pub inline fn from_words(high: Int, low: Int) -> i128 {
  U128 { high: u64.wrap(high), low: u64.wrap(low) }.wrap_to_i128()
}

// For a number of up to 38 digits. It returns none if the product doesn't fit in two words, and may
// if it's beyond 2^126.
pub inline fn times_word(n: i128, by: Int) -> i128? {
  // Reading the low word as signed borrows from the high one.
  low = Int.wrap(n)
  upper = try (Int.wrap(n >> 64) -% (low >> 63)).checked_mul(by)
  lower = i128(low) * by
  from_words(try upper.checked_add(Int.wrap(lower >> 64)), Int.wrap(lower))
}
