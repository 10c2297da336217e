// Compares the built program's vector code with the model, on drawn plans, chains, tallies and
// single values. Their columns can have several parts, and values of mixed lengths. An argument
// says how many plans to try.

import decimals { Conversion, Operation, Plan }
import random { Rng }
import ../tests/compare { conversion_disagreement, draw_column, draw_type, row_disagreement }
import ../tests/drawn_chain { chain_disagreement }
import ../tests/drawn_single { single_disagreement }
import ../tests/drawn_tally { tally_disagreement }

const most_rows = 6000

fn plan_disagreement(edit rng: Rng) -> Text? {
  rounding = Round.all[rng.below(Round.all.size)]
  operation = Operation.all[rng.below(Operation.all.size)]
  (left, right, target) = (draw_type(edit rng), draw_type(edit rng), draw_type(edit rng))
  into = if rng.below(3) > 0 { some(target) } else { none }
  size = rng.below(most_rows)
  (a, b) = (draw_column(edit rng, left, size), draw_column(edit rng, right, size))
  row_disagreement(Plan(operation, left, right, rounding, into), rounding, a, b)
    else conversion_disagreement(Conversion(left, target, rounding), rounding, a)
}

fn first_disagreement<E>(tries: Int, compare: fn() -> Text? fails E) -> Text? fails E {
  for _ in 0..tries {
    if compare() is some(text) { return text }
  }

  none
}

fn main() -> u8 {
  plans = Env.args().first()?.to_int() else 2500
  var rng = random.new(1)
  problem = first_disagreement(plans, () => plan_disagreement(edit rng))
    else first_disagreement(plans / 10, () => chain_disagreement(edit rng, rng.below(most_rows)))
    else first_disagreement(plans / 2, () => tally_disagreement(edit rng, rng.below(most_rows)))
    else first_disagreement(plans / 2, () => single_disagreement(edit rng, rng.below(most_rows)))
    else return 0

  Console.print(problem)
  1
}
