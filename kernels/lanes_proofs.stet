// Why a lane that's sure has its row's result, and how that gets through the rings.

part of lanes

// Whether the words that were read stand for this value.
spec fn Length.reads(self, words: Words, n: i128) -> Bool {
  match self {
    :unused => true
    :short => words.low == Int.wrap(n)
    :long => words.value() == n
  }
}

// Whether an answer is unsure, or else is the result for any values that the words stand for.
spec fn is_lane_right(
  goal: Goal,
  left: Length,
  a: Words,
  right: Length,
  b: Words,
  answer: Answer,
) -> Bool {
  opaque

  every x: i128 {
    every y: i128 {
      if answer.is_sure
          and left.fits(a)
          and right.fits(b)
          and left.reads(a, x)
          and right.reads(b, y) {
        goal.allows(x, y, answer.words.value())
      }
    }
  }
}

// What `Lanes.run` does in each lane.
spec fn Lanes.answer(self, a: Words, b: Words) -> Answer {
  match @formula {
    :itself => @divider.divide(a.pair(), @dropped)
    :plain_sum => @divider.divide(a.plus(b).pair(), @dropped)
    :plain_difference => @divider.divide(a.minus(b).pair(), @dropped)
    :long_times_short => @divider.divide(a.pair().times_float(b.float()), @dropped)
    :long_times_long => @divider.divide(a.pair().times(b.pair()), @dropped)
    :short_over_short =>
      @divider.divide(@left_factor.times_float(a.float()), Divisor(Pair { high: b.float() }))
    :guessed_quotient =>
      @divider.round_guess(a.pair().high * (@left_factor.high / @right_factor.high) / b.pair().high)
    :long_over_long => @divider.divide(a.pair().times(@left_factor), Divisor(b.pair()))
    :long_over_scaled => @divider.divide(a.pair(), Divisor(b.pair().times(@right_factor)))
  }
}

spec fn Formula.lengths(self) -> (Length, Length) {
  match self {
    :itself => (:long, :unused)
    :long_times_short => (:long, :short)
    :short_over_short => (:short, :short)
    else => (:long, :long)
  }
}

// The prover uses this for each formula of `Lanes.run`.
proof fn lane_is_right(
  lanes: Lanes,
  goal: Goal,
  left: Length,
  a: Words,
  right: Length,
  b: Words,
  answer: Answer,
) {
  about lanes.suits(goal), is_lane_right(goal, left, a, right, b, answer)

  require lanes.suits(goal), (left, right) == lanes.formula.lengths(), answer == lanes.answer(a, b)

  claim is_lane_right(goal, left, a, right, b, answer)

  prove every x: i128 {
    every y: i128 {
      if left.fits(a)
          and right.fits(b)
          and left.reads(a, x)
          and right.reads(b, y)
          and answer.is_sure {
        goal.allows(x, y, answer.words.value())
      }
    }
  } by {
    if goal.covers(x, y) { formula_is_right(lanes, goal, a, x, b, y) }
  }
}

// The fraction that a recipe rounds.
spec fn fraction_of(recipe: Recipe, x: Int, y: Int) -> (Int, Int) {
  if recipe.operation is some(:divide) {
    (recipe.left_term(x), recipe.right_term(y))
  } else {
    (recipe.exact(x, y), pow10(recipe.steps.dropped))
  }
}

proof fn formula_is_right(lanes: Lanes, goal: Goal, a: Words, x: i128, b: Words, y: i128) {
  spec (left, right) = (lanes.formula.lengths().0, lanes.formula.lengths().1)

  require lanes.suits(goal), goal.covers(x, y)
  require left.fits(a), right.fits(b), left.reads(a, x), right.reads(b, y)

  spec answer = lanes.answer(a, b)
  claim if answer.is_sure { goal.recipe.outcome(x, y) == :units(answer.words.value()) }

  Lanes { formula, divider, left_factor, right_factor, dropped } = lanes
  recipe = goal.recipe
  (rounding, largest) = (recipe.rounding, largest_of(recipe.target))
  (left_power, right_power) = (pow10(recipe.steps.left_zeros), pow10(recipe.steps.right_zeros))
  (top, bottom) = fraction_of(recipe, x, y)
  unfold lanes.suits(goal)
  word_is_short(goal.shape.left)
  word_is_short(goal.shape.right)
  prove answer.is_right(top, bottom, rounding, largest) by {
    match formula {
      :itself | :plain_sum | :plain_difference => {
        exact = if formula is :itself {
          a
        } else if formula is :plain_sum {
          a.plus(b)
        } else {
          a.minus(b)
        }

        division_is_right(divider, exact.pair(), top, dropped, bottom, rounding, largest)
      }
      :long_times_short => {
        product_with_float_is_near(a.pair(), x, b.float(), y)
        division_is_right(
          divider,
          a.pair().times_float(b.float()),
          top,
          dropped,
          bottom,
          rounding,
          largest,
        )
      }
      :long_times_long => {
        product_is_near(a.pair(), x, b.pair(), y)
        division_is_right(
          divider,
          a.pair().times(b.pair()),
          top,
          dropped,
          bottom,
          rounding,
          largest,
        )
      }
      :short_over_short => {
        (dividend, divisor) = (left_factor.times_float(a.float()), Pair { high: b.float() })
        float_is_a_pair(b.float(), y)
        division_is_right(divider, dividend, top, Divisor(divisor), bottom, rounding, largest)
      }
      :guessed_quotient => guessed_quotient_is_right(
        divider,
        a.pair(),
        x,
        left_factor,
        left_power,
        b.pair(),
        y,
        right_factor,
        right_power,
        rounding,
        largest,
      )
      :long_over_long => {
        product_is_near(a.pair(), x, left_factor, left_power)
        division_is_right(
          divider,
          a.pair().times(left_factor),
          top,
          Divisor(b.pair()),
          bottom,
          rounding,
          largest,
        )
      }
      :long_over_scaled => {
        exact_pair_is_near(a.pair(), x)
        product_is_near(b.pair(), y, right_factor, right_power)
        division_is_right(
          divider,
          a.pair(),
          top,
          Divisor(b.pair().times(right_factor)),
          bottom,
          rounding,
          largest,
        )
      }
    }
  }

  terms_keep_their_signs(recipe, x, y)
}

spec fn Ring.holds(self, group: Int, values: [i128], length: Length) -> Bool {
  opaque

  length == :unused
    or (group >= 0 and (group + 1) * group_size <= values.size and every k in 0..group_size {
      length.reads(@lane(group, k), values[group * group_size + k])
    })
}

spec fn Ring.lane(self, group: Int, k: Int) -> Words {
  require group >= 0, 0 <= k < group_size

  slot = group % ring_groups * group_size + k
  Words { high: @highs[slot], low: @lows[slot] }
}

spec fn Ring.differs_only_in(self, group: Int, other: Ring) -> Bool {
  every slot in 0..ring_groups * group_size {
    slot / group_size == group % ring_groups
      or (@highs[slot] == other.highs[slot] and @lows[slot] == other.lows[slot])
  }
}

spec fn Job.allows(self, row: Int, answer: Words) -> Bool {
  0 <= row < @rows.left.size and @goal.allows(@rows.left[row], @rows.right[row], answer.value())
}

// Each row of the group has its result in the ring, or else is marked as missed.
spec fn Job.is_answered(self, group: Int, answers: Ring, missed: Missed) -> Bool {
  opaque

  group >= 0 and every k in 0..group_size {
    missed.has(group * group_size + k) or @allows(group * group_size + k, answers.lane(group, k))
  }
}

proof fn sure_lane_is_allowed(
  job: Job,
  group: Size,
  k: Int,
  lefts: Ring,
  left: Length,
  rights: Ring,
  right: Length,
  found: Answer,
) {
  require 0 <= k < group_size, (group + 1) * group_size <= job.rows.left.size
  require lefts.holds(group, job.rows.left, left), rights.holds(group, job.rows.right, right)

  spec (a, b, row) = (lefts.lane(group, k), rights.lane(group, k), group * group_size + k)

  require is_lane_right(job.goal, left, a, right, b, found)

  claim if found.is_sure and left.fits(a) and right.fits(b) { job.allows(row, found.words) }
}

proof fn marks_follow_the_answers(
  job: Job,
  group: Size,
  unsure: u16,
  earlier: Ring,
  answers: Ring,
  marked: Missed,
  missed: Missed,
) {
  require answers.differs_only_in(group, earlier), group < stretch_size / group_size
  require every k in 0..group_size {
    has_bit(unsure, k) or job.allows(group * group_size + k, answers.lane(group, k))
  }

  require every row in 0..stretch_size {
    missed.has(row)
      == if row / group_size == group { has_bit(unsure, row % group_size) } else { marked.has(row) }
  }

  claim job.is_answered(group, answers, missed)
  claim if job.is_answered(group - 1, earlier, marked) {
    job.is_answered(group - 1, answers, missed)
  }
}
