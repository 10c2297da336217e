// Tries the one thing that the proofs assume. If it were false, they'd say nothing.

import random { Rng }

fn try_floats(x: F64, y: F64, z: F64) {
  tested claim follows_ieee(x, y, z)
}

fn try_bits(bits: u64) {
  tested claim keeps_its_bits(bits)
}

// Few set bits, or few clear ones, make exact answers and ties common.
fn draw_float(edit rng: Rng, exponent: Int) -> F64 {
  var fraction = u64(rng.below(1 << 52))
  if rng.below(2) == 0 {
    fraction = (u64(1) << rng.below(52)) | (u64(rng.below(2)) << rng.below(52))
  }

  if rng.below(4) == 0 { fraction ^= (1 << 52) - 1 }
  bits = (u64(rng.below(2)) << 63) | (u64(exponent.clamp(0, 2046)) << 52) | fraction
  try_bits(bits)
  F64.from_bits(bits)
}

test "floats follow IEEE 754 at zeros, ties, the ends of their range and beyond" {
  tiny = F64.from_bits(1)
  sizes = [
    0.0,
    tiny,
    3.0 * tiny,
    F64.smallest_normal(),
    F64.epsilon() / 2.0,
    0.5,
    1.0,
    1.0 + F64.epsilon(),
    3.0,
    F64(3 << 51),
    F64((1 << 53) - 1),
    1e270,
    F64.max_value(),
    F64.infinity(),
    F64.nan(),
  ]
  floats = sizes.flat_map(size => [size, -size])
  x = each(floats)
  for y in floats {
    for z in [0.0, -1.0, tiny, -(x * y), F64.nan()] { try_floats(x, y, z) }
  }
}

test "floats of like and unlike sizes follow IEEE 754" (seed: u32) {
  set_time_limit(120s)
  var rng = random.new(seed)
  for _ in 0..3 {
    exponent = [rng.below(2047), 923 + rng.below(200)][rng.below(2)]
    x = draw_float(edit rng, exponent)
    y = draw_float(edit rng, exponent + rng.below(111) - 55)
    z = draw_float(edit rng, 2 * exponent - 1023 + rng.below(221) - 110)
    try_floats(x, y, [z, -(x * y)][rng.below(2)])
  }
}
