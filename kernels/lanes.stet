// Shortcuts that divide and round a group of rows at once, in vectors of floats.

import ../arithmetic/divider { Answer, Divider, Divisor }
import ../arithmetic/floats { Pair, Words, power_as_pair }
import ../arithmetic/wide { from_words }
import ../planning/recipe { Recipe }
import ./rows { Rows }
import ./stretch { Missed, Patience, group_size, has_run_out, stretch_size }

// A short operand has a type that fits in one word, and is read as one float. A long one is a pair.
// A quotient's formula gives zeros to the dividend, unless its name says otherwise.
internal type Formula =
  | itself
  | plain_sum
  | plain_difference
  | long_times_short
  | long_times_long
  | short_over_short
  | guessed_quotient  // This gives zeros to either side.
  | long_over_long
  | long_over_scaled

// How many of an operand's words are read.
type Length = unused | short | long

internal type Lanes {
  formula: Formula,
  divider: Divider,
  left_factor: Pair,
  right_factor: Pair,
  dropped: Divisor,
}

// For a recipe that adds or drops no more than 38 digits in any step.
internal fn Lanes.new(formula: Formula, recipe: Recipe) -> Lanes {
  Lanes {
    formula,
    divider: Divider(recipe.rounding, recipe.target.largest()),
    left_factor: power_as_pair(recipe.steps.left_zeros),
    right_factor: power_as_pair(recipe.steps.right_zeros),
    dropped: Divisor(power_as_pair(recipe.steps.dropped)),
  }
}

// Answers whole groups from the row `start` on, and returns the row where it stopped.
internal simd fn Lanes.run(
  self,
  rows: Rows,
  start: Size,
  patience: Patience,
  edit out: [i128],
  edit missed: Missed,
) -> Size {
  Lanes { formula, divider, left_factor, right_factor, dropped } = self
  job = Job { rows, first: start / group_size, patience }
  match formula {
    :itself =>
      job.run(:long, :unused, edit out, edit missed, (a, _) => divider.divide(a.pair(), dropped))
    :plain_sum => job.run(
      :long,
      :long,
      edit out,
      edit missed,
      (a, b) => divider.divide(a.plus(b).pair(), dropped),
    )
    :plain_difference => job.run(
      :long,
      :long,
      edit out,
      edit missed,
      (a, b) => divider.divide(a.minus(b).pair(), dropped),
    )
    :long_times_short => job.run(
      :long,
      :short,
      edit out,
      edit missed,
      (a, b) => divider.divide(a.pair().times_float(b.float()), dropped),
    )
    :long_times_long => job.run(
      :long,
      :long,
      edit out,
      edit missed,
      (a, b) => divider.divide(a.pair().times(b.pair()), dropped),
    )
    :short_over_short => job.run(
      :short,
      :short,
      edit out,
      edit missed,
      (a, b) => divider.divide(
        left_factor.times_float(a.float()),
        Divisor(Pair { high: b.float() }),
      ),
    )
    :guessed_quotient => {
      factor = left_factor.high / right_factor.high
      job.run(
        :long,
        :long,
        edit out,
        edit missed,
        (a, b) => divider.round_guess(a.pair().high * factor / b.pair().high),
      )
    }
    :long_over_long => job.run(
      :long,
      :long,
      edit out,
      edit missed,
      (a, b) => divider.divide(a.pair().times(left_factor), Divisor(b.pair())),
    )
    :long_over_scaled => job.run(
      :long,
      :long,
      edit out,
      edit missed,
      (a, b) => divider.divide(a.pair(), Divisor(b.pair().times(right_factor))),
    )
  }
}

// `first` is a group's number.
data Job { rows: Rows, first: Size, patience: Patience }

// Vectors can't load or store i128s, so the words go through rings on the stack. Each pass copies
// one group in, answers the one before it and copies out the one before that, and so none of the
// three waits for another.
inline fn Job.run(
  self,
  left: Length,
  right: Length,
  edit out: [i128],
  edit missed: Missed,
  answer: fn(Words, Words) -> Answer,
) -> Size {
  require out.size == @rows.left.size, out.size <= stretch_size

  var lefts = Ring {}, rights = Ring {}, answers = Ring {}
  var group = @first, end: Size = out.size / group_size, misses = 0
  while group < end + 2 {
    // This is why no row of a group needs a bounds check.
    invariant @first <= group and end * group_size <= out.size

    if group < end {
      lefts.copy_in(group, @rows.left, left)
      rights.copy_in(group, @rows.right, right)
    }

    if @first < group <= end {
      slot = slot_of(group - 1)
      var highs = [0; group_size], lows = [0; group_size], unsure: u64 = 0
      for k in 0..group_size {
        (a, b) = (lefts.at(slot + k), rights.at(slot + k))
        found = answer(a, b)
        (highs[k], lows[k]) = (found.words.high, found.words.low)
        unsure |= if found.is_sure & left.fits(a) & right.fits(b) { 0 } else { u64(1) << k }
      }

      for k in 0..group_size { answers.highs[slot + k] = highs[k] }
      for k in 0..group_size { answers.lows[slot + k] = lows[k] }
      missed.set_group(group - 1, u16.wrap(unsure))
      misses += unsure.count_ones()
      if has_run_out(@patience, misses, (group - @first) * group_size) { end = group - 1 }
    }

    if @first + 2 <= group { answers.copy_out(group - 2, edit out) }
    group += 1
  }

  end * group_size
}

inline fn Length.fits(self, n: Words) -> Bool {
  match self {
    :unused => true
    :short => n.fits_float()
    :long => n.fits_pair()
  }
}

const ring_groups = 4

data Ring {
  highs: [Int; ring_groups * group_size] = [0; ring_groups * group_size],
  lows: [Int; ring_groups * group_size] = [0; ring_groups * group_size],
}

inline fn slot_of(group: Size) -> Size { (group & (ring_groups - 1)) * group_size }

inline fn Ring.at(self, slot: Size) -> Words { Words { high: @highs[slot], low: @lows[slot] } }

inline fn Ring.copy_in(edit self, group: Size, values: [i128], length: Length) {
  if length == :unused { return }
  (row, slot) = (group * group_size, slot_of(group))
  for k in 0..group_size by 4 { values.prefetch(row + k + 64) }

  // Stores are faster when they stay in one cache line, which holds eight words.
  for at in 0..group_size by 8 {
    for k in 0..8 { @lows[slot + at + k] = Words(values[row + at + k]).low }
    if length == :long {
      for k in 0..8 { @highs[slot + at + k] = Words(values[row + at + k]).high }
    }
  }
}

inline fn Ring.copy_out(self, group: Size, edit out: [i128]) {
  (row, slot) = (group * group_size, slot_of(group))
  for k in 0..group_size { out[row + k] = from_words(@highs[slot + k], @lows[slot + k]) }
}
