// Compares the built program's vector code with the model, on columns of several parts whose
// values have mixed lengths, and then on chains of plans, on tallies and on single values. An
// argument says how many plans to try.

import decimals { Conversion, Operation, Plan }
import random
import ../tests/drawn_chain { chain_disagreement }
import ../tests/drawn_single { single_disagreement }
import ../tests/drawn_tally { tally_disagreement }
import ../tests/compare { conversion_disagreement, draw_column, draw_type, row_disagreement }

fn main() -> u8 {
  plans = Env.args().first()?.to_int() else 2500
  var rng = random.new(1)
  for _ in 0..plans {
    rounding = Round.all[rng.below(Round.all.size)]
    operation = Operation.all[rng.below(Operation.all.size)]
    (left, right, target) = (draw_type(edit rng), draw_type(edit rng), draw_type(edit rng))
    into = if rng.below(3) > 0 { some(target) } else { none }
    size = rng.below(6000)
    (a, b) = (draw_column(edit rng, left, size), draw_column(edit rng, right, size))
    problem = row_disagreement(Plan(operation, left, right, rounding, into), rounding, a, b)
      else conversion_disagreement(Conversion(left, target, rounding), rounding, a)
    if problem is some(text) {
      Console.print(text)
      return 1
    }
  }

  for _ in 0..plans / 10 {
    if chain_disagreement(edit rng, rng.below(6000)) is some(text) {
      Console.print(text)
      return 1
    }
  }

  for _ in 0..plans / 2 {
    if tally_disagreement(edit rng, rng.below(6000)) is some(text) {
      Console.print(text)
      return 1
    }
  }

  for _ in 0..plans / 2 {
    if single_disagreement(edit rng, rng.below(6000)) is some(text) {
      Console.print(text)
      return 1
    }
  }

  0
}
