// The arithmetic of whole numbers with no limit, in which the claims are stated. None of it is ever
// built.

pub spec fn size_of(n: Int) -> Int {
  if n < 0 { -n } else { n }
}

// What each mode means, for a positive divisor. `error` is how far the quotient is from the truth,
// times the divisor.
pub spec fn is_rounded(quotient: Int, dividend: Int, divisor: Int, rounding: Round) -> Bool {
  error = quotient * divisor - dividend
  outward = if dividend < 0 { -error } else { error }
  match rounding {
    :up => 0 <= outward < divisor
    :down => -divisor < outward <= 0
    :ceiling => 0 <= error < divisor
    :floor => -divisor < error <= 0
    :half_up => -divisor < 2 * outward <= divisor
    :half_down => -divisor <= 2 * outward < divisor
    :half_even =>
      2 * size_of(error) < divisor or (2 * size_of(error) == divisor and quotient % 2 == 0)
  }
}

// The fraction, rounded once to a whole number.
pub spec fn rounded(dividend: Int, divisor: Int, rounding: Round) -> Int {
  opaque

  if divisor == 0 { return 0 }
  top = if divisor < 0 { -dividend } else { dividend }
  toward_zero = top / size_of(divisor)
  if is_rounded(toward_zero, top, size_of(divisor), rounding) { return toward_zero }
  if top < 0 { toward_zero - 1 } else { toward_zero + 1 }
}

// `rounded` gives the one number that its mode allows.
pub proof fn rounded_follows_the_mode(dividend: Int, divisor: Int, rounding: Round) {
  require divisor > 0
  claim is_rounded(rounded(dividend, divisor, rounding), dividend, divisor, rounding)
}

pub proof fn rounds_to(quotient: Int, dividend: Int, divisor: Int, rounding: Round) {
  require divisor > 0, is_rounded(quotient, dividend, divisor, rounding)
  claim rounded(dividend, divisor, rounding) == quotient
}

pub proof fn signs_cancel(dividend: Int, divisor: Int, rounding: Round) {
  claim rounded(-dividend, -divisor, rounding) == rounded(dividend, divisor, rounding)
}

pub proof fn whole_stays_whole(n: Int, rounding: Round) { claim rounded(n, 1, rounding) == n }

pub proof fn factors_cancel(dividend: Int, divisor: Int, factor: Int, rounding: Round) {
  require divisor != 0, factor > 0
  claim rounded(dividend * factor, divisor * factor, rounding)
    == rounded(dividend, divisor, rounding)

  if divisor > 0 {
    // This is the real case. The other turns into it, once both signs are flipped.
    factors_cancel_if_positive(dividend, divisor, factor, rounding)
  } else {
    factors_cancel_if_positive(-dividend, -divisor, factor, rounding)
  }
}

proof fn factors_cancel_if_positive(dividend: Int, divisor: Int, factor: Int, rounding: Round) {
  require divisor > 0, factor > 0
  claim rounded(dividend * factor, divisor * factor, rounding)
    == rounded(dividend, divisor, rounding)

  quotient = rounded(dividend, divisor, rounding)
  rounded_follows_the_mode(dividend, divisor, rounding)
  rounds_to(quotient, dividend * factor, divisor * factor, rounding)
}

// Rounding never takes a fraction past a whole number, in either direction.
pub proof fn rounding_keeps_bounds(dividend: Int, divisor: Int, rounding: Round, limit: Int) {
  require divisor != 0

  spec size = size_of(rounded(dividend, divisor, rounding))
  claim if size_of(dividend) <= limit * size_of(divisor) { size <= limit }
  claim if size_of(dividend) >= limit * size_of(divisor) { size >= limit }
}

pub proof fn keeps_order(a: Int, b: Int, factor: Int) {
  require factor > 0
  claim (a < b) == (a * factor < b * factor) and (b < a) == (b * factor < a * factor)
}

pub proof fn size_of_product(a: Int, b: Int) { claim size_of(a * b) == size_of(a) * size_of(b) }

pub proof fn product_is_bounded(a: Int, a_limit: Int, b: Int, b_limit: Int) {
  require size_of(a) <= a_limit, size_of(b) <= b_limit
  claim size_of(a * b) <= a_limit * b_limit
}

pub proof fn remainder_follows_the_dividend(x: Int, y: Int) {
  require y != 0
  claim x % y == if x < 0 { -(size_of(x) % size_of(y)) } else { size_of(x) % size_of(y) }
}
