// Why a pair holds an integer exactly, and how far a product of two can be from the truth.

part of floats

internal proof fn magic_numbers_are_known() {
  claim is_whole(units, 3 << 51) and units_bits == (1075 << 52) + (1 << 51)
  claim is_whole(limbs, 3 << 99) and limbs_bits == (1123 << 52) + (1 << 51)
}

proof fn units_are_read(bits: u64, count: Int) {
  require floats_follow_ieee(), -(1 << 51) <= count < 1 << 51, bits == units_bits + count
  claim is_whole(F64.from_bits(bits) - units, count)

  bits_count_steps(F64.from_bits(bits), 1075)
  whole_sums_round(F64.from_bits(bits), (3 << 51) + count, units, 3 << 51)
}

proof fn limbs_are_read(bits: u64, count: Int) {
  require floats_follow_ieee(), -(1 << 51) <= count < 1 << 51, bits == limbs_bits + count
  claim is_whole(F64.from_bits(bits) - limbs, count * (1 << 48))

  bits_count_steps(F64.from_bits(bits), 1123)
  whole_sums_round(F64.from_bits(bits), (3 << 99) + count * (1 << 48), limbs, 3 << 99)
  rounding_scales(count, 48)
}

// Both subtractions have answers of under 53 bits, so they're exact.
proof fn sum_leaves_its_error(upper: F64, a: Int, lower: F64, b: Int) {
  require floats_follow_ieee(), is_whole(upper, a), is_whole(lower, b)
  require size_of(a) <= 1 << 99, 0 <= b < 1 << 48
  claim is_whole(upper + lower, in_53_bits(a + b))
  claim is_whole(lower - (upper + lower - upper), a + b - in_53_bits(a + b))

  whole_sums_round(upper, a, lower, b)
  whole_sums_round(upper + lower, in_53_bits(a + b), upper, a)
  whole_sums_round(lower, b, upper + lower - upper, in_53_bits(a + b) - a)
}

proof fn power_splits(zeros: Digits) {
  spec odd = power_of_ten(zeros) >> zeros
  claim 0 < odd < 1 << 89 and odd * (1 << zeros) == power_of_ten(zeros)
}

proof fn pair_scales(pair: Pair, n: Int, zeros: Digits) {
  require floats_follow_ieee(), pair.is_exactly(n), 0 < n < 1 << 89

  spec factor = F64(Int(1 << zeros))
  claim is_whole(pair.high * factor, in_53_bits(n * (1 << zeros)))
  claim is_whole(pair.low * factor, n * (1 << zeros) - in_53_bits(n * (1 << zeros)))

  (high, low) = (in_53_bits(n), n - in_53_bits(n))
  product_is_bounded(high, 1 << 90, 1 << zeros, 1 << 38)
  whole_products_round(pair.high, high, factor, 1 << zeros, factor, 1 << zeros)
  whole_products_round(pair.low, low, factor, 1 << zeros, factor, 1 << zeros)
  rounding_scales(n, zeros)
  rounding_scales(high, zeros)
  rounding_scales(low, zeros)
  float_needs_no_rounding(pair.high)
  rounding_scales(high, 1074)
  prove in_53_bits(high) == high and in_53_bits(low) == low
}

proof fn parts_are_known(pair: Pair, high: Int, low: Int) {
  require is_whole(pair.high, high), is_whole(pair.low, low)
  claim pair.high_part() == high and pair.low_part() == low
}

pub proof fn exact_pair_is_near(pair: Pair, n: Int) {
  require pair.is_exactly(n)
  claim pair.is_near(n)

  parts_are_known(pair, in_53_bits(n), n - in_53_bits(n))
}

pub proof fn float_is_a_pair(x: F64, n: Int) {
  require is_whole(x, n), size_of(n) <= 1 << 53
  claim Pair { high: x }.is_exactly(n)
}

// The low part of a product with one float, before it's rounded.
spec fn carried(high: Int, low: Int, by: Int) -> Int {
  low * by + in_53_bits(high * by - in_53_bits(high * by))
}

proof fn times_float_rounds(pair: Pair, n: Int, by: F64, factor: Int) {
  require floats_follow_ieee(),
    pair.is_exactly(n),
    is_whole(by, factor),
    size_of(factor) <= 1 << 129

  spec (high, low) = (in_53_bits(n), n - in_53_bits(n))
  claim is_whole(pair.times_float(by).high, in_53_bits(high * factor))
  claim is_whole(pair.times_float(by).low, in_53_bits(carried(high, low, factor)))

  (product, rounded_product) = (pair.high * by, in_53_bits(high * factor))
  product_is_bounded(high, 1 << 129, factor, 1 << 129)
  product_is_bounded(low, 1 << 129, factor, 1 << 129)
  whole_products_round(pair.high, high, by, factor, by, factor)
  signs_are_exact(product)
  whole_products_round(pair.high, high, by, factor, -product, -rounded_product)
  error = in_53_bits(high * factor - rounded_product)
  whole_products_round(pair.low, low, by, factor, pair.high.mul_add(by, -product), error)
}

// A small part of one factor makes as small a part of the product.
pub proof fn share_is_kept(part: Int, whole: Int, times: Int, by: Int) {
  require size_of(part) * times <= size_of(whole)
  claim size_of(part * by) * times <= size_of(whole * by)

  size_of_product(part, by)
}

pub proof fn product_with_float_is_near(pair: Pair, n: Int, by: F64, factor: Int) {
  require floats_follow_ieee(),
    pair.is_exactly(n),
    is_whole(by, factor),
    size_of(factor) <= 1 << 128
  claim pair.times_float(by).is_near(n * factor)

  (high, low) = (in_53_bits(n), n - in_53_bits(n))
  times_float_rounds(pair, n, by, factor)
  (upper, lower) = (in_53_bits(high * factor), in_53_bits(carried(high, low, factor)))
  parts_are_known(pair.times_float(by), upper, lower)
  share_is_kept(low, n, 1 << 53, factor)
  product_is_bounded(n, 1 << 128, factor, 1 << 128)
  errors_add_up(n * factor, high * factor, low * factor, 0, 0)
}

pub proof fn product_is_near(pair: Pair, n: Int, by: Pair, factor: Int) {
  require floats_follow_ieee(), pair.is_exactly(n), by.is_exactly(factor)
  claim pair.times(by).is_near(n * factor)

  (high, low) = (in_53_bits(n), n - in_53_bits(n))
  (by_high, by_low) = (in_53_bits(factor), factor - in_53_bits(factor))
  times_float_rounds(pair, n, by.high, by_high)
  share_is_kept(low, high, (1 << 53) - 1, by_high)
  share_is_kept(by_low, by_high, (1 << 53) - 1, high)
  share_is_kept(by_low, by_high, (1 << 53) - 1, low)
  product_is_bounded(n, 1 << 128, factor, 1 << 128)
  product_is_bounded(high, 1 << 129, by_high, 1 << 129)
  errors_add_up(n * factor, high * by_high, low * by_high, high * by_low, low * by_low)
  first = in_53_bits(carried(high, low, by_high))
  whole_products_round(pair.high, high, by.low, by_low, pair.times_float(by.high).low, first)
  parts_are_known(pair.times(by), in_53_bits(high * by_high), in_53_bits(high * by_low + first))
}

// A product of pairs has four terms, of which the smallest is left out.
proof fn errors_add_up(n: Int, largest: Int, second: Int, third: Int, smallest: Int) {
  require n == largest + second + third + smallest, size_of(n) <= 1 << 256
  require max(size_of(second), size_of(third)) * ((1 << 53) - 1) <= size_of(largest)
  require size_of(smallest) * ((1 << 53) - 1) <= size_of(second)

  spec high = in_53_bits(largest)
  spec first = in_53_bits(second + in_53_bits(largest - high))
  claim are_near(high, in_53_bits(third + first), n)
  claim if third == 0 { are_near(high, first, n) }
  claim size_of(first) <= size_of(largest)

  (size, error) = (size_of(largest), in_53_bits(largest - high))
  prove size_of(error - (largest - high)) * (1 << 106) <= size
  prove size_of(second + error) * (1 << 53) * 100 <= 201 * size
  prove size_of(first - (second + error)) * (1 << 106) * 100 <= 201 * size
  prove size_of(third + first) * (1 << 53) * 100 <= 303 * size
  prove size_of(in_53_bits(third + first) - (third + first)) * (1 << 106) * 100 <= 303 * size
  prove size_of(smallest) * (1 << 106) * 100 <= 101 * size
  prove size * 100 <= 101 * size_of(n) and size * 100 <= 101 * size_of(high)
  prove size_of(high + in_53_bits(third + first) - n) * (1 << 103) <= size_of(n)
}
