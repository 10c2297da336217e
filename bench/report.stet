// Times a reporting engine's run over ten million order lines, in batches and as whole columns.
// Times go to standard error. Standard output gets a digest of every result, so two builds can be
// compared. Pass `batches` or `whole` to run just one of them, and then a number of lines.

import decimals { Column, Conversion, DecimalType, Plan, Results }
import random { Rng }
import ./measure { nanoseconds_each }

const batch_size = 4096

const price_type = DecimalType { precision: 12, scale: 2 }
const quantity_type = DecimalType { precision: 9, scale: 3 }
const discount_type = DecimalType { precision: 5, scale: 4 }
const exchange_type = DecimalType { precision: 18, scale: 8 }
const balance_type = DecimalType { precision: 38, scale: 10 }
const pack_type = DecimalType { precision: 3, scale: 0 }
const money = DecimalType { precision: 14, scale: 2 }

table Step   | title: Str {
  checking   | "checking the inputs"
  gross      | "price * quantity"
  discount   | "gross * discount rate"
  net        | "gross - discount"
  unit_price | "net / quantity"
  left_over  | "quantity % pack"
  foreign    | "net * exchange rate"
  posted     | "to the balance's type"
  balance    | "balance + posted"
  revalued   | "balance * exchange rate"
  share      | "posted / balance"
  cents      | "revalued to cents"
}

type Lines {
  prices: List<i128>,
  quantities: List<i128>,
  discount_rates: List<i128>,
  exchange_rates: List<i128>,
  balances: List<i128>,
  packs: List<i128>,
}

// A number whose length is drawn first, so that short and long ones are equally common.
fn draw_digits(edit rng: Rng, fewest: Int, most: Int) -> i128 {
  var units = i128(1 + rng.below(9))
  for _ in 1..fewest + rng.below(most - fewest + 1) { units = units * 10 + rng.below(10) }
  units
}

fn one_in(edit rng: Rng, count: Int) -> Bool { rng.below(count) == 0 }

fn draw_lines(size: Size) -> Lines {
  var rng = random.new(1)
  Lines {
    prices: List.filled_by(size, _ => {
      units = if one_in(edit rng, 200) {
        draw_digits(edit rng, 12, 12)
      } else {
        draw_digits(edit rng, 2, 7)
      }

      if one_in(edit rng, 10) { -units } else { units }
    }),
    quantities: List.filled_by(size, _ => if one_in(edit rng, 100) {
      0
    } else {
      draw_digits(edit rng, 3, 7)
    }),
    discount_rates: List.filled_by(size, _ => i128(rng.below(3000))),
    exchange_rates: List.filled_by(size, _ => draw_digits(edit rng, 6, 11)),
    balances: List.filled_by(size, _ => {
      units = if one_in(edit rng, 100) {
        draw_digits(edit rng, 30, 38)
      } else {
        draw_digits(edit rng, 11, 21)
      }

      if one_in(edit rng, 2) { -units } else { units }
    }),
    packs: List.filled_by(batch_size, _ => i128([6, 10, 12, 24][rng.below(4)])),
  }
}

type Plans {
  gross: Plan,
  discount: Plan,
  net: Plan,
  unit_price: Plan,
  left_over: Plan,
  foreign: Plan,
  posted: Conversion,
  balance: Plan,
  revalued: Plan,
  share: Plan,
  cents: Conversion,
}

fn Plans.new() -> Plans {
  net = Plan(:subtract, money, money, :half_even)
  foreign = Plan(:multiply, net.result_type(), exchange_type, :half_even)
  Plans {
    gross: Plan(:multiply, price_type, quantity_type, :half_even, into: money),
    discount: Plan(:multiply, money, discount_type, :half_up, into: money),
    net,
    unit_price: Plan(:divide, net.result_type(), quantity_type, :half_even),
    left_over: Plan(:remainder, quantity_type, pack_type, :half_even),
    foreign,
    posted: Conversion(foreign.result_type(), balance_type, :half_even),
    balance: Plan(:add, balance_type, balance_type, :half_even, into: balance_type),
    revalued: Plan(:multiply, balance_type, exchange_type, :half_even, into: balance_type),
    share: Plan(:divide, balance_type, balance_type, :half_up, into: DecimalType(12, 6)),
    cents: Conversion(balance_type, DecimalType(18, 2), :half_up),
  }
}

// Each step's time, and how many gaps there were. The first run also takes a digest, and isn't
// timed.
type Meter {
  takes_digest: Bool,
  digest: u64 = 0,
  gaps: Int = 0,
  times: [Duration; 12] = [0s; 12],
  last: MonotonicTime,
}

fn Meter.lap(edit self, step: Step) {
  now = Clock.monotonic()
  @times[Int(step)] += now - @last
  @last = now
}

fn Meter.note(edit self, step: Step, results: Results) {
  @gaps += results.overflowed.size + results.divided_by_zero.size
  if @takes_digest {
    for units in results.values {
      @mix(u64.wrap(units))
      @mix(u64.wrap(units >> 64))
    }

    for at in results.overflowed { @mix(u64(at)) }
    for at in results.divided_by_zero { @mix(~u64(at)) }
  }

  @lap(step)
}

fn Meter.mix(edit self, n: u64) {
  @digest = (@digest ^ n).rotate_left(29) *% 0x9e37_79b9_7f4a_7c15
}

fn run_batches(lines: Lines, edit meter: Meter) {
  plans = Plans()
  var gross = Results(money), discount = Results(money), net = Results(money)
  var unit_price = Results(money), left_over = Results(money), foreign = Results(money)
  var posted = Results(money), balance = Results(money), revalued = Results(money)
  var share = Results(money), cents = Results(money)
  packs = Column(pack_type, lines.packs)
  for start in 0..lines.prices.size by batch_size {
    end = min(start + batch_size, lines.prices.size)
    prices = Column(price_type, lines.prices[start..end])
    quantities = Column(quantity_type, lines.quantities[start..end])
    discount_rates = Column(discount_type, lines.discount_rates[start..end])
    exchange_rates = Column(exchange_type, lines.exchange_rates[start..end])
    balances = Column(balance_type, lines.balances[start..end])
    meter.lap(:checking)

    plans.gross.run_into(prices, quantities, edit gross)
    meter.note(:gross, gross)
    plans.discount.run_into(gross.column(), discount_rates, edit discount)
    meter.note(:discount, discount)
    plans.net.run_into(gross.column(), discount.column(), edit net)
    meter.note(:net, net)
    plans.unit_price.run_into(net.column(), quantities, edit unit_price)
    meter.note(:unit_price, unit_price)
    plans.left_over.run_into(quantities, packs.rows(0, end - start), edit left_over)
    meter.note(:left_over, left_over)
    plans.foreign.run_into(net.column(), exchange_rates, edit foreign)
    meter.note(:foreign, foreign)
    plans.posted.run_into(foreign.column(), edit posted)
    meter.note(:posted, posted)
    plans.balance.run_into(balances, posted.column(), edit balance)
    meter.note(:balance, balance)
    plans.revalued.run_into(balance.column(), exchange_rates, edit revalued)
    meter.note(:revalued, revalued)
    plans.share.run_into(posted.column(), balance.column(), edit share)
    meter.note(:share, share)
    plans.cents.run_into(revalued.column(), edit cents)
    meter.note(:cents, cents)
  }
}

fn run_whole(lines: Lines, pack_sizes: [i128], edit meter: Meter) {
  plans = Plans()
  prices = Column(price_type, lines.prices)
  quantities = Column(quantity_type, lines.quantities)
  discount_rates = Column(discount_type, lines.discount_rates)
  exchange_rates = Column(exchange_type, lines.exchange_rates)
  balances = Column(balance_type, lines.balances)
  packs = Column(pack_type, pack_sizes)
  meter.lap(:checking)

  gross = plans.gross.run(prices, quantities)
  meter.note(:gross, gross)
  discount = plans.discount.run(gross.column(), discount_rates)
  meter.note(:discount, discount)
  net = plans.net.run(gross.column(), discount.column())
  meter.note(:net, net)
  meter.note(:unit_price, plans.unit_price.run(net.column(), quantities))
  meter.note(:left_over, plans.left_over.run(quantities, packs))
  foreign = plans.foreign.run(net.column(), exchange_rates)
  meter.note(:foreign, foreign)
  posted = plans.posted.run(foreign.column())
  meter.note(:posted, posted)
  balance = plans.balance.run(balances, posted.column())
  meter.note(:balance, balance)
  revalued = plans.revalued.run(balance.column(), exchange_rates)
  meter.note(:revalued, revalued)
  meter.note(:share, plans.share.run(posted.column(), balance.column()))
  meter.note(:cents, plans.cents.run(revalued.column()))
}

fn time_runs<E>(name: Str, size: Size, runs: Int, run: fn(edit Meter) fails E) fails E {
  var first = Meter { takes_digest: true, last: Clock.monotonic() }
  run(edit first)
  Console.print("{name}: digest {first.digest.hex(16)}, {first.gaps} without a result")

  start = Clock.monotonic()
  var meter = Meter { takes_digest: false, last: start }
  for _ in 0..runs { run(edit meter) }
  total = Clock.monotonic() - start
  for step in Step.all { log_time(step.title, meter.times[Int(step)], size * runs) }
  log_time("{name}, in all", total, size * runs)
}

fn log_time(title: Str, time: Duration, lines: Int) {
  each_line = nanoseconds_each(time, lines).to_fixed(2)
  _ = Stderr.write("{title.pad_end(26)}{each_line.pad_start(8)} ns a line\n")
}

fn main() {
  args = Env.args()
  size = args.get(1)?.to_int() else 10_000_000
  lines = draw_lines(size)
  if args.first() != "whole" {
    time_runs("batches", size, 80_000_000 / size, (edit meter) => run_batches(lines, edit meter))
  }

  if args.first() != "batches" {
    pack_sizes = List.filled_by(size, at => lines.packs[at % batch_size])
    time_runs(
      "whole",
      size,
      20_000_000 / size,
      (edit meter) => run_whole(lines, pack_sizes, edit meter),
    )
  }
}
