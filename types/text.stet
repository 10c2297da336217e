// Reads and writes values as text.

part of decimal_type

import decimal

pub type InvalidText = not_a_number | too_many_places | too_large

pub InvalidText is Shown {
  fn text(self) -> Text {
    match self {
      :not_a_number => "that isn't a number"
      :too_many_places => "that number has more places than its type's scale"
      :too_large => "that number has more whole digits than its type allows"
    }
  }
}

// Reads a number such as "-12.5" or "1.2e3" as units of this type. It never rounds.
pub fn DecimalType.parse(self, text: Str) -> i128 fails InvalidText {
  written = decimal.split(text) else fail :not_a_number
  (digits, exponent) = written.significant()
  if digits.is_empty() { return 0 }

  zeros = exponent + @scale
  if zeros < 0 { fail :too_many_places }
  if digits.size + zeros > @precision { fail :too_large }

  var units: i128 = 0
  for digit in digits.bytes { units = units * 10 + i128(digit - '0') }
  units *= power_of_ten(zeros)
  if written.is_negative { -units } else { units }
}

// Writes a count of units with exactly `scale` places, as in "-12.50".
pub fn DecimalType.format(self, units: i128) -> Text {
  sign = if units < 0 { "-" } else { "" }
  digits = units.text().trim_prefix("-").pad_start(@scale + 1, '0')
  point = digits.size - @scale
  if @scale == 0 { "{sign}{digits}" } else { "{sign}{digits[..point]}.{digits[point..]}" }
}
