import big { Integer }
import ./numbers { edge_pairs, nat, wide_nat }

// A reciprocal is furthest out just below a multiple of the divisor, near the top of the range.
// Rounding changes at the multiples, and halfway between them.
fn near_multiples(divisor: i128, limit: i128) -> List<i128> {
  top = limit - limit % divisor
  var found: List<i128> = [0, 1, limit]
  for base in [divisor / 2, divisor, top - divisor / 2, top] {
    for offset in -1..=1 { found.push(base + offset) }
  }

  found + found.map(n => -n)
}

test "one word is rounded exactly, for every power that fits" {
  mode = each(Round.all)
  for digits in 1..=18 {
    shortener = Shortener(digits, mode)
    for n in near_multiples(power_of_ten(digits), Int.max_value()) {
      expect shortener.one_word(Int(n)) == n.div_round(power_of_ten(digits), mode)
    }
  }
}

test "two words are rounded exactly, for every power" {
  mode = each(Round.all)
  for digits in 1..=38 {
    shortener = Shortener(digits, mode)
    for n in near_multiples(power_of_ten(digits), i128.max_value()) {
      expect shortener.two_words(n) == n.div_round(power_of_ten(digits), mode)
    }
  }
}

test "four words divide exactly, for every power" (drawn: U128) {
  for digits in 1..=38 {
    shortener = Shortener(digits, :down)
    divisor = shortener.divisor
    for quotient in edge_pairs() + [drawn, drawn.shr(1)] {
      for remainder in [word(0), divisor.shr(1), divisor.wrapping_sub(word(1))] {
        found = shortener.divide(multiply(quotient, divisor).wrapping_add(U256 { low: remainder }))
        expect found == (quotient, remainder) or (found is none and quotient.high >= 1 << 63)
      }
    }
  }
}

test "four words are rounded exactly by each method, around its limits" {
  (mode, is_negative) = (each(Round.all), each(false, true))
  for digits in 1..=38 {
    shortener = Shortener(digits, mode)
    divisor = shortener.divisor
    for quotient in edge_pairs() {
      for remainder in [word(0), divisor.shr(1), divisor.wrapping_sub(word(1))] {
        n = multiply(quotient, divisor).wrapping_add(U256 { low: remainder })
        exact = Integer.from_sign_and_magnitude(is_negative, wide_nat(n))
        expected = try exact.div_rounded(nat(divisor).to_integer(), mode)
        match shortener.four_words(n, -Int(is_negative)) {
          some(found) => expect nat(found) == expected.magnitude
          none => expect quotient.high >= 1 << 63
        }
      }
    }
  }
}

test "four words are rounded exactly" (n: U256, digits: Dropped, mode: Round, is_negative: Bool) {
  shortener = Shortener(digits, mode)
  magnitude = U256 { high: n.high.shr(128 - shortener.shift), low: n.low }
  exact = Integer.from_sign_and_magnitude(is_negative, wide_nat(magnitude))
  expected = try exact.div_rounded(Integer.from_int(10).pow(digits), mode)
  expect nat(try shortener.four_words(magnitude, -Int(is_negative))) == expected.magnitude
}
