// Compares a conversion and one drawn plan with the model, for each of the 606,841 pairs of types.

import decimals { Conversion, DecimalType, Operation, Plan }
import random
import ../tests/compare {
  conversion_disagreement, disagreement, draw_type, draw_value, draw_values,
}

fn main() -> u8 {
  var rng = random.new(1), types = List<DecimalType>()
  for precision in 1..=decimals.max_precision {
    for scale in 0..=precision { types.push(DecimalType(precision, scale)) }
  }

  for left in types {
    for right in types {
      rounding = Round.all[rng.below(Round.all.size)]
      operation = Operation.all[rng.below(Operation.all.size)]
      into = if rng.below(2) == 0 { some(draw_type(edit rng)) } else { none }
      lefts = draw_values(edit rng, left, 1)
      rights = [right.largest(), 1, draw_value(edit rng, right)]
      problem = disagreement(Plan(operation, left, right, rounding, into), rounding, lefts, rights)
        else conversion_disagreement(Conversion(left, right, rounding), rounding, lefts)
      if problem is some(text) {
        Console.print(text)
        return 1
      }
    }
  }

  0
}
