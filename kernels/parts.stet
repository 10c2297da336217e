// Cuts a column into parts for the cores to share. Checks, totals and runs on two columns all cut a
// column of one size in the same places, so that a core tends to find its part in its own cache.

import ./stretch { stretch_size }

// This is enough to keep any number of cores evenly busy.
internal const most_parts = 512

// A part is a whole number of stretches, apart from the last.
internal data Parts { rows: Size, part_size: Size } where part_size > 0

// Returns none if there are too few rows to be worth sharing.
internal fn split(rows: Size) -> Parts? {
  if rows < 2 * stretch_size { return none }
  Parts { rows, part_size: rows.ceil_div(most_parts * stretch_size) * stretch_size }
}

internal fn Parts.count(self) -> Size { @rows.ceil_div(@part_size) }

internal fn Parts.start(self, part: Size) -> Size { min(part * @part_size, @rows) }

internal fn Parts.end(self, part: Size) -> Size { @start(part + 1) }
