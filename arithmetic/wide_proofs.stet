// Why long division may shift both of its numbers, and then go a word at a time.

part of wide

// The bits that a shift to the left pushes out of a word.
spec fn spilled(n: u64, shift: Int) -> Int {
  require 0 <= shift < 64

  (n >> 1) >> (63 - shift)
}

proof fn word_splits(n: u64, shift: Int) {
  require 0 <= shift < 64
  claim n * pow2(shift) == spilled(n, shift) * (1 << 64) + (n <<% shift)

  pow2_is_shift(shift)
}

proof fn shifted_words_add(high: u64, low: u64, shift: Int) {
  require 0 <= shift < 64
  claim shift_in(high, low, shift) == (high <<% shift) + spilled(low, shift) by bits
}

proof fn shifting_scales_both(n: U256, divisor: U128, shift: Int) {
  require divisor.high != 0, shift == divisor.high.leading_zeros(), n.high.value() < divisor.value()

  spec by = shift_in(divisor.high, divisor.low, shift) * (1 << 64) + (divisor.low <<% shift)
  spec top =
    shift_in(n.high.high, n.high.low, shift) * (1 << 64) + shift_in(n.high.low, n.low.high, shift)
  spec rest = shift_in(n.low.high, n.low.low, shift) * (1 << 64) + (n.low.low <<% shift)
  claim by == divisor.value() * pow2(shift)
  claim top * (1 << 128) + rest == n.value() * pow2(shift)
  claim top < by

  word_splits(divisor.high, shift)
  word_splits(divisor.low, shift)
  word_splits(n.high.high, shift)
  word_splits(n.high.low, shift)
  word_splits(n.low.high, shift)
  word_splits(n.low.low, shift)
  shifted_words_add(divisor.high, divisor.low, shift)
  shifted_words_add(n.high.high, n.high.low, shift)
  shifted_words_add(n.high.low, n.low.high, shift)
  shifted_words_add(n.low.high, n.low.low, shift)
  keeps_order(n.value(), divisor.value() * (1 << 128), pow2(shift))
}

proof fn shifting_back(n: Int, divisor: Int, quotient: Int, rest: Int, shift: Int, back: Int) {
  require is_division(n * pow2(shift), divisor * pow2(shift), quotient, rest)
  require back * pow2(shift) <= rest < back * pow2(shift) + pow2(shift)
  claim is_division(n, divisor, quotient, back)
}

// The claims of u128's shifts use a power of their own.
pub proof fn powers_of_two_agree(n: Int) {
  require 0 <= n < 128
  claim u128.pow2(n) == pow2(n)
}

proof fn flips_all_or_none(n: U128, mask: U128) {
  claim if mask.value() == 0 { n.bit_xor(mask).value() == n.value() }
  claim if mask.value() == (1 << 128) - 1 { n.bit_xor(mask).value() == mask.value() - n.value() }
}

// Long multiplication, in which no product of two words is too large to take two more.
proof fn words_multiply(a: U128, b: U128) {
  spec largest = u64.max_value() * u64.max_value()

  claim a.value() * b.value()
    == a.high * b.high * (1 << 128) + (a.high * b.low + a.low * b.high) * (1 << 64) + a.low * b.low
  claim a.high * b.high <= largest and a.high * b.low <= largest and a.low * b.high <= largest
}
