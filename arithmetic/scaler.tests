test "a word is rounded exactly, up to its type's limit or the scaler's" {
  (mode, precision) = (each(Round.all), each(1, 9, 38))
  largest = power_of_ten(precision) - 1
  for digits in 1..=18 {
    scaler = Scaler(digits, mode, largest)
    divisor = power_of_ten(digits)
    expect scaler.reach == min(largest, (1 << 62) / divisor - 1)
    for quotient in [0, 1, 2, 3, scaler.reach - 1, scaler.reach, scaler.reach + 1] {
      for rest in [0, 1, divisor / 2 - 1, divisor / 2, divisor / 2 + 1, divisor - 1] {
        for n in [quotient * divisor + rest, -(quotient * divisor + rest)] {
          exact = try n.div_round(divisor, mode)
          expect scaler.round(Int(n)) == if exact.abs() <= scaler.reach { Int(exact) } else { none }
        }
      }
    }

    expect scaler.round(Int.max_value()) is none and scaler.round(Int.min_value()) is none
  }
}
