// Helpers that the tests of wide arithmetic share.

import big { Nat }
import u128 { U128 }
import ./wide { U256 }

// The words at which carries, borrows and bad guesses of a quotient happen.
pub const edge_words: [u64; 7] = [
  0,
  1,
  2,
  (1 << 63) - 1,
  1 << 63,
  u64.max_value() - 1,
  u64.max_value(),
]

pub fn edge_pairs() -> List<U128> {
  edge_words.flat_map(high => edge_words.map(low => U128 { high, low }))
}

pub fn nat(n: U128) -> Nat { Nat.from_limbs([n.low, n.high]) }

pub fn wide_nat(n: U256) -> Nat {
  Nat.from_limbs([n.low.low, n.low.high, n.high.low, n.high.high])
}
