// Shortcuts that answer one row at a time, in one or two words.

import ../arithmetic/scaler { Scaler }
import ../arithmetic/wide { as_word, times_word }
import ./rows { Rows }
import ./stretch { Missed, Patience, group_size, has_run_out }

// How a row's exact answer is made. A number is the factor for an operand, and a word is an operand
// whose type fits in one.
internal type Formula =
  | itself
  | multiple(Int)
  | plain_sum
  | plain_difference
  | sum(Int, Int)
  | word_times_word
  | any_times_word
  | any_times_any

// Rounds the answers that fit in one word. Like `keep`, it returns the row where it stopped.
internal fn round(
  formula: Formula,
  scaler: Scaler,
  job: Job,
  edit out: [i128],
  edit missed: Missed,
) -> Size {
  match formula {
    :word_times_word => job.run(edit out, edit missed, (a, b) => {
      i128(try scaler.round(try Int.wrap(a).checked_mul(Int.wrap(b))))
    })
    :sum(left_factor, right_factor) => job.run(edit out, edit missed, (a, b) => {
      x = try (try as_word(a)).checked_mul(left_factor)
      y = try (try as_word(b)).checked_mul(right_factor)
      i128(try scaler.round(try x.checked_add(y)))
    })
    else =>
      job.run_formula(formula, edit out, edit missed, n => i128(try scaler.round(try as_word(n))))
  }
}

// Keeps the answers that need no rounding, if their high words are within `reach`.
internal fn keep(
  formula: Formula,
  reach: u64,
  job: Job,
  edit out: [i128],
  edit missed: Missed,
) -> Size {
  span = 2 * reach
  job.run_formula(formula, edit out, edit missed, n => if u64.wrap(n >> 64) +% reach < span {
    n
  } else {
    none
  })
}

internal data Job { rows: Rows, patience: Patience }

// Works out each exact answer in two words, and stores what `finish` makes of it. A plain sum can
// wrap, but only to a magnitude of over 10^38, which `finish` refuses.
inline fn Job.run_formula(
  self,
  formula: Formula,
  edit out: [i128],
  edit missed: Missed,
  finish: fn(i128) -> i128?,
) -> Size {
  match formula {
    :itself => @run(edit out, edit missed, (a, _) => finish(a))
    :multiple(by) => @run(edit out, edit missed, (a, _) => finish(try times_word(a, by)))
    :plain_sum => @run(edit out, edit missed, (a, b) => finish(a +% b))
    :plain_difference => @run(edit out, edit missed, (a, b) => finish(a -% b))
    :sum(left_factor, right_factor) => @run(
      edit out,
      edit missed,
      (a, b) => finish(
        try (try times_word(a, left_factor)).checked_add(try times_word(b, right_factor))
      ),
    )
    :word_times_word =>
      @run(edit out, edit missed, (a, b) => finish(i128(Int.wrap(a)) * Int.wrap(b)))
    :any_times_word => @run(edit out, edit missed, (a, b) => finish(try times_word(a, Int.wrap(b))))
    :any_times_any =>
      @run(edit out, edit missed, (a, b) => finish(try times_word(a, try as_word(b))))
  }
}

inline fn Job.run(
  self,
  edit out: [i128],
  edit missed: Missed,
  answer: fn(i128, i128) -> i128?,
) -> Size {
  var at: Size = 0, misses = 0
  loop {
    at = @rows.store_by_fours(edit out, at, answer)
    if at == out.size { return at }
    misses += 1
    if has_run_out(@patience, misses, at) { return at - at % group_size }
    missed.add(at)
    at += 1
  }
}
