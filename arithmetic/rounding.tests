test "every mode rounds small quotients as std does" {
  rounding = each(Round.all)
  for divisor in 1..=12 {
    for dividend in -40..=40 {
      sign = dividend >> 63
      (quotient, remainder) = (u64(dividend.abs() / divisor), u64(dividend.abs() % divisor))
      carry = rule_for(rounding).cutoff(u64(divisor)).carry(quotient, remainder, sign)
      expect dividend.sign() * Int(quotient + carry) == dividend.mul_div(1, divisor, rounding)
    }
  }
}

test "a long remainder is none, under half, half or over half" {
  divisor = U128 { high: 3 }
  expect quarters(U128 {}, divisor) == 0
  expect quarters(U128 { high: 1, low: (1 << 63) - 1 }, divisor) == 1
  expect quarters(U128 { high: 1, low: 1 << 63 }, divisor) == 2
  expect quarters(U128 { high: 1, low: (1 << 63) + 1 }, divisor) == 3
}
