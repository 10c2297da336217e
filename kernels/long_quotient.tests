import big { Integer }

fn ten_to(exponent: Size) -> Integer { Integer.from_int(10).pow(exponent) }

fn in_four_words(n: Integer) -> U256 {
  limbs = n.magnitude.low_limbs(4)
  magnitude = U256 {
    high: U128 { high: limbs[3], low: limbs[2] },
    low: U128 { high: limbs[1], low: limbs[0] },
  }

  magnitude.with_sign(if n.negative { -1 } else { 0 })
}

fn expect_quotient(magnitude: Integer, count: Int, steps: Steps, rounding: Round) {
  for sum in [magnitude, magnitude.neg()] {
    exact = sum.mul(ten_to(steps.padded))
        .div_rounded(ten_to(steps.dropped).mul_int(count), rounding)
      else panic("the count isn't 0")
    match long_quotient(in_four_words(sum), count, steps, rounding) {
      some(found) => expect Integer.from_i128(found) == exact
      none => expect exact.abs().compare(ten_to(38)) >= 0
    }
  }
}

const counts: List<Int> = [1, 2, 3, 4, 1000, 1 << 32, Int.max_value()]

test "a sum that's one unit from a tie or a whole number is rounded the right way" {
  (rounding, dropped) = (each(Round.all), each(1, 19, 20, 30, 37, 38))
  for count in counts {
    for tenths in [0, 5, 10, 15, 25].filter(tenths => tenths < 10 or dropped < 38) {
      for nudge in [-1, 0, 1] {
        sum = ten_to(dropped - 1).mul_int(tenths).mul_int(count).add_int(nudge)
        expect_quotient(sum, count, Steps { dropped }, rounding)
      }
    }
  }
}

test "the largest sums are right at every scale, or else are too large" {
  (rounding, count) = (each(Round.up, :half_even), each(counts))
  for zeros in 0..=38 {
    sum = ten_to(38).sub_int(1).mul_int(count)
    for steps in [Steps { padded: zeros }, Steps { dropped: zeros }] {
      expect_quotient(sum, count, steps, rounding)
      expect_quotient(sum, 1, steps, rounding)
    }
  }
}

test "a quotient that rounds up to 2^127 or 2^128 doesn't wrap" {
  sum = Integer.from_int(10).shl(each(127, 128)).sub_int(1)
  expect_quotient(sum, 1, Steps { dropped: 1 }, :up)
}

test "sums of any length are right" (mean: i128, rest: u32, rounding: Round, zeros: u8) {
  for count in counts {
    for shift in 2..128 by 25 {
      sum = Integer.from_i128(mean >> shift).mul_int(count).add_int(rest % count)
      expect_quotient(sum, count, Steps { padded: zeros % 39 }, rounding)
      expect_quotient(sum, count, Steps { dropped: zeros % 39 }, rounding)
      expect_quotient(sum, 1, Steps { dropped: zeros % 39 }, rounding)
    }
  }
}
