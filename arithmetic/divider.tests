import big { Integer }
import random { Rng }
import ../types/decimal_type { power_of_ten }
import ./floats { power_as_pair }
import ./wide { from_words }

fn draw_bits(edit rng: Rng, bits: Int) -> i128 {
  var n: i128 = 1
  for _ in 1..bits { n = 2 * n + [0, 1, 1][rng.below(3)] }
  n
}

// Divides a * b by the divisor in both ways, and returns whether `divide` was sure.
fn expect_exact(mode: Round, largest: i128, a: i128, b: i128, divisor: i128) -> Bool {
  divider = Divider(mode, largest)
  (x, y, by) = (Words(a).pair(), Words(b).pair(), Words(divisor).pair())
  answers = [
    divider.divide(x.times(y), Divisor(by)),
    divider.round_guess(x.high * y.high / by.high),
  ]
  exact =
    Integer.from_i128(a).mul(Integer.from_i128(b)).div_rounded(Integer.from_i128(divisor), mode)
  for answer in answers.filter(found => found.is_sure) {
    found = from_words(answer.words.high, answer.words.low)
    expect found == exact?.to_i128() and found.abs() <= largest
  }

  answers[0].is_sure
}

test "small quotients are always sure, in every mode" {
  mode = each(Round.all)
  for divisor in -8..=8 {
    for dividend in -20..=20 {
      expect expect_exact(mode, 99, dividend, 1, divisor) == (divisor != 0)
    }
  }
}

// The quotient is a number of halves, and moving the dividend or the divisor by one takes it just
// off that boundary.
test "quotients of any length are exact or unsure, on and beside a boundary" (
  seed: u32,
  mode: Round,
) {
  var rng = random.new(seed)
  shared_bits = 1 + rng.below(90)
  common = draw_bits(edit rng, shared_bits)
  halves = draw_bits(edit rng, 1 + rng.below(98 - shared_bits))
  b = draw_bits(edit rng, 1 + rng.below(97 - shared_bits))
  (a, divisor) = (halves * common * [1, -1][rng.below(2)], 2 * common * b * [1, -1][rng.below(2)])
  for a_step in -1..=1 {
    for divisor_step in -1..=1 {
      is_sure = expect_exact(mode, power_of_ten(38) - 1, a + a_step, b, divisor + divisor_step)
      is_modest = divisor.abs() < 1 << 45 and a.abs() < (1 << 94) / b
      expect is_sure or not is_modest
    }
  }
}

test "a quotient that rounds past its type's limit is never sure" {
  mode = each(Round.all)
  for precision in 1..=27 {
    largest = power_of_ten(precision) - 1
    for tenths in [1, 5, 9, 10] {
      for sign in [1, -1] {
        expect not expect_exact(mode, largest, largest * 10 + tenths, sign, 10)
      }
    }
  }
}

test "a power of ten is exactly its pair" {
  for zeros in 0..=38 {
    pair = power_as_pair(zeros)
    expect i128.parse(pair.high.to_fixed(0)) + i128.parse(pair.low.to_fixed(0))
      == power_of_ten(zeros)
  }
}
