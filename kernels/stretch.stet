// Shortcuts work on a stretch of rows at a time, so the choice among them follows the values as
// they change. They mark the rows that they miss, and leave those for the plan's full width.

internal const stretch_size = 1024

// One shortcut hands over to the next at the start of a group.
internal const group_size = 16

// A bit for each row of a stretch.
internal type Missed { bits: [u8; stretch_size / 8] = [0; stretch_size / 8] }

internal spec fn Missed.has(self, row: Int) -> Bool {
  opaque

  0 <= row < stretch_size and has_bit(@bits[row / 8], row % 8)
}

internal inline fn Missed.new() -> Missed { Missed {} }

internal inline fn Missed.add(edit self, row: Size) {
  claim every other in 0..stretch_size { @has(other) == (other == row or (old self).has(other)) }
  claim row < stretch_size

  @bits[row / 8] |= u8(1) << (row % 8)
}

internal inline fn Missed.set_group(edit self, group: Size, rows: u16) {
  claim every row in 0..stretch_size {
    @has(row)
      == if row / group_size == group {
        has_bit(rows, row % group_size)
      } else {
        (old self).has(row)
      }
  }

  claim group < stretch_size / group_size

  @bits.store_le16(group * 2, rows)
}

// Visits the missed rows before `end`, in order.
internal inline fn Missed.each(self, end: Size, visit: fn(Size)) {
  for first in 0..end by 64 {
    var bits = @bits.load_le64(first / 8)
    while bits != 0 {
      row = first + bits.trailing_zeros()
      if row >= end { return }
      visit(row)
      bits &= bits - 1
    }
  }
}

// A shortcut gives up once it's missing more than one row in this many, apart from a few at first.
internal type Patience = Int where 1 <= it <= stretch_size

internal inline fn has_run_out(patience: Patience, misses: Int, rows: Int) -> Bool {
  (misses - 3) * patience > rows
}
