// Shortcuts work on a stretch of rows at a time, so the choice among them follows the values as
// they change. They mark the rows that they miss, and leave those for the plan's full width.

internal const stretch_size = 1024

// One shortcut hands over to the next at the start of a group.
internal const group_size = 16

// A bit for each row of a stretch.
internal type Missed { bits: [u8; stretch_size / 8] = [0; stretch_size / 8] }

internal spec fn Missed.has(self, row: Int) -> Bool {
  opaque

  0 <= row < stretch_size and has_bit(@bits[row / 8], row % 8)
}

internal inline fn Missed.new() -> Missed { Missed {} }

internal inline fn Missed.add(edit self, row: Size) {
  claim every other in 0..stretch_size { @has(other) == (other == row or (old self).has(other)) }
  claim row < stretch_size

  @bits[row / 8] |= u8(1) << (row % 8)
}

internal inline fn Missed.set_group(edit self, group: Size, rows: u16) {
  claim every row in 0..stretch_size {
    @has(row)
      == if row / group_size == group {
        has_bit(rows, row % group_size)
      } else {
        (old self).has(row)
      }
  }

  claim group < stretch_size / group_size

  @bits.store_le16(group * 2, rows)
}

// The first missed row from `start` on, or `end` if there's none before that.
internal inline fn Missed.next(self, start: Size, end: Size) -> Size {
  require start <= end <= stretch_size
  claim start <= result <= end and (result == end or @has(result))
  claim every row in start..result { not @has(row) }

  var at = start
  while at < end {
    invariant start <= at and every row in start..at { not @has(row) }

    first = at - at % 64
    bits = @bits.load_le64(first / 8) >> (at % 64)
    prove every row in at..first + 64 { @has(row) == has_bit(bits, row - at) } by {
      word_has_the_row(self, at, row)
    }

    if bits != 0 { return min(at + bits.trailing_zeros(), end) }
    at = first + 64
  }

  end
}

proof fn word_has_the_row(missed: Missed, at: Size, row: Size) {
  spec first = at - at % 64

  require at <= row < first + 64, at < stretch_size

  spec word = missed.bits.load_le64(first / 8)
  claim missed.has(row) == has_bit(word >> (at % 64), row - at)

  bytes_make_a_word(missed.bits, first / 8, row - first)
  shift_moves_bits(word, at % 64, row - at)
}

proof fn bytes_make_a_word(bytes: [u8; stretch_size / 8], at: Size, bit: Size) {
  require at + 8 <= bytes.size, bit < 64
  claim has_bit(bytes.load_le64(at), bit) == has_bit(bytes[at + bit / 8], bit % 8)
}

proof fn shift_moves_bits(word: u64, shift: Size, bit: Size) {
  require shift + bit < 64
  claim has_bit(word >> shift, bit) == has_bit(word, shift + bit) by bits
}

// A shortcut gives up once it's missing more than one row in this many, apart from a few at first.
internal type Patience = Int where 1 <= it <= stretch_size

internal inline fn has_run_out(patience: Patience, misses: Int, rows: Int) -> Bool {
  (misses - 3) * patience > rows
}
