// Works out the type of an operation's result from the types of its operands.

import ../types/decimal_type { DecimalType, Digits, max_precision, power_of_ten }

// A remainder has the sign of the dividend, as in SQL.
pub type Operation = add | subtract | multiply | divide | remainder

// What a tally makes of each group's rows.
pub type Aggregate = total | average

// The most rows that a tally takes, in all of its groups together.
pub type RowLimit = Int where it >= 1

// No scale makes every quotient exact, so this and the rule that uses it follow SQL Server.
const least_quotient_scale = 6

const added_average_places = 6

// How many digits an answer would get on each side of the point, if precision had no limit.
data Wanted { whole: Int, fractional: Int }

fn wanted_digits(operation: Operation, left: DecimalType, right: DecimalType) -> Wanted {
  match operation {
    :add | :subtract => Wanted {
      whole: max(left.whole_digits(), right.whole_digits()) + 1,
      fractional: max(left.scale, right.scale),
    }
    :multiply => Wanted {
      whole: left.whole_digits() + right.whole_digits(),
      fractional: left.scale + right.scale,
    }
    // Dividing by the smallest divisor moves the point right by that divisor's scale.
    :divide => Wanted {
      whole: left.whole_digits() + right.scale,
      fractional: max(least_quotient_scale, left.scale + right.precision + 1),
    }
    :remainder => Wanted {
      whole: min(left.whole_digits(), right.whole_digits()),
      fractional: max(left.scale, right.scale),
    }
  }
}

// Gives the answer all the whole digits that it could need, as far as 38 allow, and then as many
// of its fractional digits as there is room for.
pub fn result_type(operation: Operation, left: DecimalType, right: DecimalType) -> DecimalType {
  spec wanted = wanted_digits(operation, left, right)

  claim never panics
  claim result.whole_digits() <= wanted.whole and result.scale <= wanted.fractional
  claim if result.scale < wanted.fractional { result.precision == 38 }
  claim if result.whole_digits() < wanted.whole { result.precision == 38 and result.scale == 0 }

  wanted_digits(operation, left, right).granted()
}

// The same, for a total or an average.
pub fn aggregate_type(aggregate: Aggregate, source: DecimalType, limit: RowLimit) -> DecimalType {
  spec wanted = wanted_by(aggregate, source, limit)

  claim result.whole_digits() <= wanted.whole and result.scale <= wanted.fractional
  claim if result.scale < wanted.fractional { result.precision == 38 }
  claim if result.whole_digits() < wanted.whole { result.precision == 38 and result.scale == 0 }

  wanted_by(aggregate, source, limit).granted()
}

fn wanted_by(aggregate: Aggregate, source: DecimalType, limit: RowLimit) -> Wanted {
  match aggregate {
    :total => Wanted { whole: source.whole_digits() + digits_for(limit), fractional: source.scale }
    :average => Wanted {
      whole: source.whole_digits(),
      fractional: source.scale + added_average_places,
    }
  }
}

// The exponent of the smallest power of ten that's at least the limit.
internal fn digits_for(limit: RowLimit) -> Digits {
  claim never panics
  claim terminates
  claim limit <= pow10(result) and (result == 0 or pow10(result - 1) < limit)

  var digits: Digits = 0
  while power_of_ten(digits) < limit {
    decreases max_precision - digits

    digits += 1
  }

  digits
}

fn Wanted.granted(self) -> DecimalType {
  whole = min(@whole, max_precision)
  scale = min(@fractional, max_precision - whole)
  DecimalType { precision: whole + scale, scale }
}
