// Shortcuts that divide and round a group of rows at once, in vectors of floats.

part lanes_proofs

import ../arithmetic/divider {
  Answer, Divider, Divisor, division_is_right, guessed_quotient_is_right,
}
import ../arithmetic/exact { size_of }
import ../arithmetic/floats {
  Pair, Words, exact_pair_is_near, float_is_a_pair, power_as_pair, product_is_near,
  product_with_float_is_near,
}
import ../arithmetic/ieee { floats_follow_ieee }
import ../arithmetic/wide { from_words }
import ../planning/overflow { largest_of }
import ../planning/recipe { Recipe, terms_keep_their_signs }
import ./goal { Goal, Shape, is_word, word_is_short }
import ./rows { Rows }
import ./stretch { Missed, Patience, group_size, has_run_out, stretch_size }

// A short operand has a type that fits in one word, and is read as one float. A long one is a pair.
// A quotient's formula gives zeros to the dividend, unless its name says otherwise.
internal type Formula =
  | itself
  | plain_sum
  | plain_difference
  | long_times_short
  | long_times_long
  | short_over_short
  | guessed_quotient  // This gives zeros to either side.
  | long_over_long
  | long_over_scaled

internal spec fn Formula.suits(self, goal: Goal) -> Bool {
  (steps, operation, shape) = (goal.recipe.steps, goal.recipe.operation, goal.shape)
  only_drops = steps.dropped > 0 and steps.left_zeros == 0 and steps.right_zeros == 0
  scales_dividend = operation is some(:divide) and steps.right_zeros == 0
  match self {
    :itself => operation is none and steps.dropped > 0
    :plain_sum => operation is some(:add) and only_drops
    :plain_difference => operation is some(:subtract) and only_drops
    :long_times_short => operation is some(:multiply) and steps.dropped > 0 and is_word(shape.right)
    :long_times_long => operation is some(:multiply) and steps.dropped > 0
    :short_over_short => scales_dividend and is_word(shape.left) and is_word(shape.right)
    :guessed_quotient => operation is some(:divide)
    :long_over_long => scales_dividend
    :long_over_scaled => operation is some(:divide) and steps.right_zeros > 0
  }
}

// How many of an operand's words are read.
type Length = unused | short | long

internal type Lanes {
  formula: Formula,
  divider: Divider,
  left_factor: Pair,
  right_factor: Pair,
  dropped: Divisor,
}

internal spec fn Lanes.suits(self, goal: Goal) -> Bool {
  opaque

  @formula.suits(goal) and (not floats_follow_ieee() or @follows(goal.recipe))
}

spec fn Lanes.follows(self, recipe: Recipe) -> Bool {
  @divider.is_for(recipe.rounding, largest_of(recipe.target))
    and @left_factor.is_exactly(pow10(recipe.steps.left_zeros))
    and @right_factor.is_exactly(pow10(recipe.steps.right_zeros))
    and @dropped.is_near(pow10(recipe.steps.dropped))
}

// For a recipe that adds or drops no more than 38 digits in any step.
internal fn Lanes.new(formula: Formula, recipe: Recipe) -> Lanes {
  claim every shape: Shape {
    if formula.suits(Goal { recipe, shape }) { result.suits(Goal { recipe, shape }) }
  }

  dropped = power_as_pair(recipe.steps.dropped)
  proof if floats_follow_ieee() { exact_pair_is_near(dropped, pow10(recipe.steps.dropped)) }
  Lanes {
    formula,
    divider: Divider(recipe.rounding, recipe.target.largest()),
    left_factor: power_as_pair(recipe.steps.left_zeros),
    right_factor: power_as_pair(recipe.steps.right_zeros),
    dropped: Divisor(dropped),
  }
}

// Answers whole groups from the row `start` on, and returns the row where it stopped.
internal simd fn Lanes.run(
  self,
  rows: Rows,
  start: Size,
  patience: Patience,
  edit out: [i128],
  edit missed: Missed,
  goal: ProofOnly<Goal>,
) -> Size {
  proved require @suits(goal), goal.is_met(rows, start, out, missed)
  claim goal.is_met(rows, result, out, missed)

  Lanes { formula, divider, left_factor, right_factor, dropped } = self
  job = Job { rows, first: start / group_size, patience, goal }
  match formula {
    :itself =>
      job.run(:long, :unused, edit out, edit missed, (a, _) => divider.divide(a.pair(), dropped))
    :plain_sum => job.run(
      :long,
      :long,
      edit out,
      edit missed,
      (a, b) => divider.divide(a.plus(b).pair(), dropped),
    )
    :plain_difference => job.run(
      :long,
      :long,
      edit out,
      edit missed,
      (a, b) => divider.divide(a.minus(b).pair(), dropped),
    )
    :long_times_short => job.run(
      :long,
      :short,
      edit out,
      edit missed,
      (a, b) => divider.divide(a.pair().times_float(b.float()), dropped),
    )
    :long_times_long => job.run(
      :long,
      :long,
      edit out,
      edit missed,
      (a, b) => divider.divide(a.pair().times(b.pair()), dropped),
    )
    :short_over_short => job.run(
      :short,
      :short,
      edit out,
      edit missed,
      (a, b) => divider.divide(
        left_factor.times_float(a.float()),
        Divisor(Pair { high: b.float() }),
      ),
    )
    :guessed_quotient => {
      factor = left_factor.high / right_factor.high
      job.run(
        :long,
        :long,
        edit out,
        edit missed,
        (a, b) => divider.round_guess(a.pair().high * factor / b.pair().high),
      )
    }
    :long_over_long => job.run(
      :long,
      :long,
      edit out,
      edit missed,
      (a, b) => divider.divide(a.pair().times(left_factor), Divisor(b.pair())),
    )
    :long_over_scaled => job.run(
      :long,
      :long,
      edit out,
      edit missed,
      (a, b) => divider.divide(a.pair(), Divisor(b.pair().times(right_factor))),
    )
  }
}

// `first` is a group's number.
data Job { rows: Rows, first: Size, patience: Patience, goal: ProofOnly<Goal> }

// Vectors can't load or store i128s, so the words go through rings on the stack. Each pass copies
// one group in, answers the one before it and copies out the one before that, and so none of the
// three waits for another.
inline fn Job.run(
  self,
  left: Length,
  right: Length,
  edit out: [i128],
  edit missed: Missed,
  answer: fn(Words, Words) -> Answer,
) -> Size {
  require out.size == @rows.left.size, out.size <= stretch_size
  proved require @goal.is_met(@rows, @first * group_size, out, missed)
  proved require every a: Words {
    every b: Words { is_lane_right(@goal, left, a, right, b, answer(a, b)) }
  }

  claim @goal.is_met(@rows, result, out, missed)

  var lefts = Ring {}, rights = Ring {}, answers = Ring {}
  var group = @first, end: Size = out.size / group_size, misses = 0
  while group < end + 2 {
    // This is why no row of a group needs a bounds check.
    invariant @first <= group and end * group_size <= out.size

    invariant if @first < group <= end {
      lefts.holds(group - 1, @rows.left, left) and rights.holds(group - 1, @rows.right, right)
    }

    invariant if @first + 2 <= group < end + 2 { @is_answered(group - 2, answers, missed) }
    invariant @goal.is_met(@rows, max(@first, group - 2) * group_size, out, missed)

    if group < end {
      lefts.copy_in(group, @rows.left, left)
      rights.copy_in(group, @rows.right, right)
    }

    if @first < group <= end {
      spec (earlier, marked) = (answers, missed)
      unsure = @answer_group(group - 1, lefts, left, rights, right, edit answers, answer)
      missed.set_group(group - 1, u16.wrap(unsure))
      proof marks_follow_the_answers(
        self,
        group - 1,
        u16.wrap(unsure),
        earlier,
        answers,
        marked,
        missed,
      )
      misses += unsure.count_ones()
      if has_run_out(@patience, misses, (group - @first) * group_size) { end = group - 1 }
    }

    if @first + 2 <= group { answers.copy_out(group - 2, edit out) }

    group += 1
  }

  end * group_size
}

// Returns a bit for each row that it isn't sure of.
inline fn Job.answer_group(
  self,
  group: Size,
  lefts: Ring,
  left: Length,
  rights: Ring,
  right: Length,
  edit answers: Ring,
  answer: fn(Words, Words) -> Answer,
) -> u64 {
  proved require lefts.holds(group, @rows.left, left), rights.holds(group, @rows.right, right)
  proved require (group + 1) * group_size <= @rows.left.size
  proved require every a: Words {
    every b: Words { is_lane_right(@goal, left, a, right, b, answer(a, b)) }
  }

  claim answers.differs_only_in(group, old answers)
  claim every k in 0..group_size {
    has_bit(u16.wrap(result), k) or @allows(group * group_size + k, answers.at(slot_of(group) + k))
  }

  slot = slot_of(group)
  var highs = [0; group_size], lows = [0; group_size], unsure: u64 = 0
  for k in 0..group_size {
    invariant every j in 0..k {
      has_bit(unsure, j) or @allows(group * group_size + j, Words { high: highs[j], low: lows[j] })
    }

    (a, b) = (lefts.at(slot + k), rights.at(slot + k))
    found = answer(a, b)
    (highs[k], lows[k]) = (found.words.high, found.words.low)
    proof {
      sure_lane_is_allowed(self, group, k, lefts, left, rights, right, found)
      set_bit_if(unsure, k, not (found.is_sure and left.fits(a) and right.fits(b)))
    }

    unsure |= if found.is_sure & left.fits(a) & right.fits(b) { 0 } else { u64(1) << k }
  }

  for k in 0..group_size { answers.highs[slot + k] = highs[k] }
  for k in 0..group_size { answers.lows[slot + k] = lows[k] }
  unsure
}

inline fn Length.fits(self, n: Words) -> Bool {
  match self {
    :unused => true
    :short => n.fits_float()
    :long => n.fits_pair()
  }
}

const ring_groups = 4

data Ring {
  highs: [Int; ring_groups * group_size] = [0; ring_groups * group_size],
  lows: [Int; ring_groups * group_size] = [0; ring_groups * group_size],
}

inline fn slot_of(group: Size) -> Size {
  claim result == group % ring_groups * group_size

  (group & (ring_groups - 1)) * group_size
}

inline fn Ring.at(self, slot: Size) -> Words { Words { high: @highs[slot], low: @lows[slot] } }

inline fn Ring.copy_in(edit self, group: Size, values: [i128], length: Length) {
  claim @holds(group, values, length)
  claim if group >= 1 and (old self).holds(group - 1, values, length) {
    @holds(group - 1, values, length)
  }

  if length == :unused { return }
  (row, slot) = (group * group_size, slot_of(group))
  for k in 0..group_size by 4 { values.prefetch(row + k + 64) }

  // Stores are faster when they stay in one cache line, which holds eight words.
  for at in 0..group_size by 8 {
    for k in 0..8 { @lows[slot + at + k] = Words(values[row + at + k]).low }
    if length == :long {
      for k in 0..8 { @highs[slot + at + k] = Words(values[row + at + k]).high }
    }
  }
}

inline fn Ring.copy_out(self, group: Size, edit out: [i128]) {
  claim (group + 1) * group_size <= out.size
  claim every at in 0..group * group_size { out[at] == (old out)[at] }
  claim every k in 0..group_size {
    out[group * group_size + k] == @at(slot_of(group) + k).value()
  }

  (row, slot) = (group * group_size, slot_of(group))
  for k in 0..group_size { out[row + k] = from_words(@highs[slot + k], @lows[slot + k]) }
}
