// The declared type of an amount. A value is an i128 that counts units of the last place, so 12.50
// is 1250 in a type whose scale is 2.

part text

// An i128 holds every number of 38 digits, but not every number of 39.
pub const max_precision = 38

pub type Digits = Int where 0 <= it <= max_precision

// The precision is the total number of digits, and the scale is how many come after the point.
pub data DecimalType { precision: Digits, scale: Digits }
  where 1 <= precision and scale <= precision

pub data InvalidType { precision: Int, scale: Int }

pub DecimalType is Shown {
  fn text(self) -> Text { "decimal({@precision}, {@scale})" }
}

pub InvalidType is Shown {
  fn text(self) -> Text {
    "there is no decimal({@precision}, {@scale}): the precision must be from 1 to "
      + "{max_precision}, and the scale from 0 to the precision"
  }
}

pub fn DecimalType.new(precision: Int, scale: Int) -> DecimalType fails InvalidType {
  claim succeeds == (1 <= precision <= 38 and 0 <= scale <= precision)
  claim if succeeds { result.precision == precision and result.scale == scale }

  if not (1 <= precision <= max_precision and 0 <= scale <= precision) {
    fail InvalidType { precision, scale }
  }

  DecimalType { precision, scale }
}

// The number of digits before the point.
pub fn DecimalType.whole_digits(self) -> Digits { @precision - @scale }

// The largest value of this type, in units. The smallest is its negation.
pub fn DecimalType.largest(self) -> i128 {
  claim result == pow10(@precision) - 1

  power_of_ten(@precision) - 1
}

pub fn DecimalType.holds(self, units: i128) -> Bool {
  claim result == (-pow10(@precision) < units < pow10(@precision))

  -@largest() <= units <= @largest()
}

const powers_of_ten: [i128; max_precision + 1] = list_powers_of_ten()

fn list_powers_of_ten() -> [i128; max_precision + 1] {
  var powers = [i128(1); max_precision + 1]
  for exponent in 1..=max_precision { powers[exponent] = powers[exponent - 1] * 10 }
  powers
}

pub fn power_of_ten(exponent: Digits) -> i128 {
  claim result == pow10(exponent) and result >= 1

  powers_of_ten[exponent]
}
