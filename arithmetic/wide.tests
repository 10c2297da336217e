import ./numbers { edge_pairs, nat, wide_nat }

fn expect_division(dividend: U256, divisor: U128) {
  (quotient, remainder) = dividend.divide(divisor)
  expect remainder < divisor
  expect nat(quotient).mul(nat(divisor)).add(nat(remainder)) == wide_nat(dividend)
}

test "a product keeps every carry" {
  for a in edge_pairs() {
    for b in edge_pairs() { expect wide_nat(multiply(a, b)) == nat(a).mul(nat(b)) }
  }
}

test "a sum keeps every carry, and negating undoes it" (a: U256, b: U256) {
  expect wide_nat(a.wrapping_add(b)) == wide_nat(a).add(wide_nat(b)).low_bits(256)
  expect a.wrapping_add(b).wrapping_add(b.with_sign(-1)) == a
  expect a.with_sign(0) == a
}

test "a sign and a magnitude give the number back" (n: i128) {
  expect (sign_of(n) == -1) == (n < 0)
  expect "{magnitude_of(n)}" == n.text().trim_prefix("-")
  expect with_sign(magnitude_of(n).wrap_to_i128(), sign_of(n)) == n
}

test "long division is right at the edges of its words" {
  pairs = edge_pairs()
  for divisor in pairs {
    for high in pairs.filter(pair => pair < divisor) {
      for low in pairs { expect_division(U256 { high, low }, divisor) }
    }
  }
}

test "long division is right for divisors of any length" (dividend: U256, bits: U128) {
  for shift in 0..128 {
    divisor = bits.bit_or(U128 { high: 1 << 63 }).shr(shift)
    expect_division(U256 { high: dividend.high.shr(shift + 1), low: dividend.low }, divisor)
  }
}

test "a product with a word is exact, or else is too long" (drawn: i128, drawn_word: Int) {
  for shift in 1..128 by 9 {
    n = drawn >> shift
    for by in [drawn_word, drawn_word >> 31, Int.min_value(), Int.max_value(), -1] {
      exact = n.checked_mul(by)
      match times_word(n, by) {
        some(found) => expect found == exact
        none => expect exact is none or (exact is some(long) and long >> 126 != long >> 127)
      }
    }

    expect as_word(n) == Int.of(n)
  }
}
