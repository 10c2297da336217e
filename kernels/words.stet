// Shortcuts that answer one row at a time, in one or two words.

part words_proofs

import ../arithmetic/exact { rounded, size_of, whole_stays_whole }
import ../arithmetic/scaler { Scaler }
import ../arithmetic/wide { as_word, times_word }
import ../planning/overflow { beyond_38_digits, has_38_digits_at_most, largest_of }
import ../planning/recipe { Recipe }
import ./goal { Goal, is_word, word_is_short }
import ./rows { Rows }
import ./stretch { Missed, Patience, group_size, has_run_out }

// How a row's exact answer is made. A number is the factor for an operand, and a word is an operand
// whose type fits in one.
internal type Formula =
  | itself
  | multiple(Int)
  | plain_sum
  | plain_difference
  | sum(Int, Int)
  | word_times_word
  | any_times_word
  | any_times_any

// Whether the formula makes the goal's exact answer, with any padding.
internal spec fn Formula.suits(self, goal: Goal) -> Bool {
  (steps, operation) = (goal.recipe.steps, goal.recipe.operation)
  left = pow10(steps.left_zeros + steps.padded)
  right = pow10(steps.right_zeros + steps.padded)
  is_plain = left == 1 and right == 1
  is_product = operation is some(:multiply) and is_plain
  match self {
    :itself => operation is none and is_plain
    :multiple(by) => operation is none and by == left
    :plain_sum => operation is some(:add) and is_plain
    :plain_difference => operation is some(:subtract) and is_plain
    :sum(left_factor, right_factor) => left_factor == left
      and ((operation is some(:add) and right_factor == right)
        or (operation is some(:subtract) and right_factor == -right))
    :word_times_word => is_product and is_word(goal.shape.left) and is_word(goal.shape.right)
    :any_times_word => is_product and is_word(goal.shape.right)
    :any_times_any => is_product
  }
}

internal spec fn is_scaler_for(scaler: Scaler, recipe: Recipe) -> Bool {
  scaler.power() == pow10(recipe.steps.dropped)
    and scaler.mode() == recipe.rounding
    and scaler.largest() <= largest_of(recipe.target)
}

internal spec fn is_reach_for(reach: u64, recipe: Recipe) -> Bool {
  recipe.steps.dropped == 0 and reach * (1 << 64) <= largest_of(recipe.target)
}

// Rounds the answers that fit in one word. Like `keep`, it returns the row where it stopped.
internal fn round(
  formula: Formula,
  scaler: Scaler,
  job: Job,
  edit out: [i128],
  edit missed: Missed,
) -> Size {
  proved require formula.suits(job.goal), is_scaler_for(scaler, job.goal.recipe)
  claim job.goal.is_met(job.rows, result, out, missed)

  match formula {
    :word_times_word => job.run(edit out, edit missed, (a, b) => {
      i128(try scaler.round(try Int.wrap(a).checked_mul(Int.wrap(b))))
    })
    :sum(left_factor, right_factor) => job.run(edit out, edit missed, (a, b) => {
      x = try (try as_word(a)).checked_mul(left_factor)
      y = try (try as_word(b)).checked_mul(right_factor)
      i128(try scaler.round(try x.checked_add(y)))
    })
    else =>
      job.run_formula(formula, edit out, edit missed, n => i128(try scaler.round(try as_word(n))))
  }
}

// Keeps the answers that need no rounding, if their high words are within `reach`.
internal fn keep(
  formula: Formula,
  reach: u64,
  job: Job,
  edit out: [i128],
  edit missed: Missed,
) -> Size {
  proved require formula.suits(job.goal), is_reach_for(reach, job.goal.recipe)
  claim job.goal.is_met(job.rows, result, out, missed)

  span = 2 * reach

  job.run_formula(formula, edit out, edit missed, n => within(reach, span, n))
}

inline fn within(reach: u64, span: u64, n: i128) -> i128? {
  claim if span == 2 * reach and result is some(kept) {
    kept == n and size_of(n) <= reach * (1 << 64)
  }

  if u64.wrap(n >> 64) +% reach < span { n } else { none }
}

internal data Job { rows: Rows, patience: Patience, goal: ProofOnly<Goal> }

// Works out each exact answer in two words, and stores what `finish` makes of it. A plain sum can
// wrap, but only to a magnitude of over 10^38, which `finish` refuses.
inline fn Job.run_formula(
  self,
  formula: Formula,
  edit out: [i128],
  edit missed: Missed,
  finish: fn(i128) -> i128?,
) -> Size {
  proved require formula.suits(@goal)
  proved require every n: i128 { finishes(@goal.recipe, n, finish(n)) }
  claim @goal.is_met(@rows, result, out, missed)

  match formula {
    :itself => @run(edit out, edit missed, (a, _) => finish(a))
    :multiple(by) => @run(edit out, edit missed, (a, _) => finish(try times_word(a, by)))
    :plain_sum => @run(edit out, edit missed, (a, b) => finish(a +% b))
    :plain_difference => @run(edit out, edit missed, (a, b) => finish(a -% b))
    :sum(left_factor, right_factor) => @run(
      edit out,
      edit missed,
      (a, b) => finish(
        try (try times_word(a, left_factor)).checked_add(try times_word(b, right_factor))
      ),
    )
    :word_times_word =>
      @run(edit out, edit missed, (a, b) => finish(i128(Int.wrap(a)) * Int.wrap(b)))
    :any_times_word => @run(edit out, edit missed, (a, b) => finish(try times_word(a, Int.wrap(b))))
    :any_times_any =>
      @run(edit out, edit missed, (a, b) => finish(try times_word(a, try as_word(b))))
  }
}

inline fn Job.run(
  self,
  edit out: [i128],
  edit missed: Missed,
  answer: fn(i128, i128) -> i128?,
) -> Size {
  require out.size == @rows.left.size
  proved require every a: i128 {
    every b: i128 { @goal.allows(a, b, answer(a, b)) }
  }

  claim @goal.is_met(@rows, result, out, missed)

  var at: Size = 0, misses = 0
  loop {
    invariant @goal.is_met(@rows, at, out, missed)

    at = @store_by_fours(edit out, at, answer)
    if at == out.size { return at }
    misses += 1
    if has_run_out(@patience, misses, at) { return at - at % group_size }
    missed.add(at)
    at += 1
  }
}

// Stores rows until one has no answer, and returns where it stopped. The answers are so cheap that
// the loop itself would count, so it's unrolled by hand, since the compiler won't unroll one that
// can stop. Four rows fill a cache line.
inline fn Job.store_by_fours(
  self,
  edit out: [i128],
  start: Size,
  answer: fn(i128, i128) -> i128?,
) -> Size {
  require out.size == @rows.left.size, start <= out.size
  proved require every a: i128 {
    every b: i128 { @goal.allows(a, b, answer(a, b)) }
  }

  claim start <= result <= out.size
  claim every row in 0..start { out[row] == (old out)[row] }
  claim every row in start..result { @goal.allows(@rows.left[row], @rows.right[row], out[row]) }

  (left, right) = (@rows.left, @rows.right)
  var at = start
  while at + 4 <= out.size {
    invariant start <= at <= out.size
    invariant every row in start..at { @goal.allows(left[row], right[row], out[row]) }

    out.prefetch(at + 32)
    left.prefetch(at + 32)
    right.prefetch(at + 32)
    out[at] = answer(left[at], right[at]) else break
    out[at + 1] = answer(left[at + 1], right[at + 1]) else break
    out[at + 2] = answer(left[at + 2], right[at + 2]) else break
    out[at + 3] = answer(left[at + 3], right[at + 3]) else break
    at += 4
  }

  // This does the last few rows, or finds which of four had no answer.
  for last in at..out.size { out[last] = answer(left[last], right[last]) else return last }

  out.size
}
