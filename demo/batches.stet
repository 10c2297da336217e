// README.md's loop over batches, whose last one is short.

import decimals { Column, DecimalType }

const batch_size = 2

fn main() {
  money = DecimalType(6, 2)
  amounts: List<i128> = [100, 200, 300, 400, 500]
  column = Column(money, amounts)

  for start in 0..column.values.size by batch_size {
    end = min(start + batch_size, column.values.size)  // The last batch may be short.
    batch = column.rows(start, end)
    Console.print(batch.values.map(units => money.format(units)).join(", "))
  }
}
