// Balances that become balance + balance × return each year.

import fuzzynum { Formula, Fuzzy, Range, Ratio }
import ./figures { over, to_cents }
import ./inputs { exact, triangle }
import ./model { is_tight_to }
import ./samples { Entry, Width, above_zero }

fn compounded(start: Int, factor: Ratio, years: Int) -> Ratio {
  var balance = Ratio(start)
  for _ in 0..years { balance = balance.mul(factor) }
  balance
}

test "a balance that's used twice a month for 120 months" {
  rate = triangle("i", 0.0, 0.01, 0.02)
  var balance = exact(1000), highest = Ratio(1000)
  for _ in 0..120 {
    balance = balance.add(balance.mul(rate))
    highest = highest.mul(over(102, 100))
  }

  widest = balance.work_out().estimate.support()
  expect widest.low == Ratio(1000) and widest.high == highest
  expect highest.to_fixed(2) == "10765.16"
}

test "30 years of savings, with a return that may be negative" {
  has_own_returns = each(false, true)
  var balance = Formula.exactly(1000)
  for year in 0..30 {
    name = if has_own_returns { "return {year}" } else { "return" }
    balance = balance.add(balance.mul(Formula.input(name, Fuzzy.triangle(-0.05, 0.05, 0.12))))
  }

  answer = balance.work_out()
  (widest, halfway) = (answer.estimate.support(), answer.estimate.range_at(0.5))
  expect widest.low == compounded(1000, over(95, 100), 30) and widest.low.to_fixed(2) == "214.64"
  expect widest.high == compounded(1000, over(112, 100), 30)
    and widest.high.to_fixed(2) == "29959.92"
  expect halfway.low == Ratio(1000) and halfway.high.to_fixed(2) == "11558.25"
  expect answer.estimate.core().width() == Ratio(0)
    and answer.estimate.core().low.to_fixed(2) == "4321.94"
  expect answer.is_tight
}

test "30 years of savings, with a yearly deposit" {
  (rate, deposit) = (triangle("return", -0.05, 0.05, 0.12), triangle("deposit", 80.0, 100.0, 130.0))
  var balance = exact(1000)
  for _ in 0..30 { balance = balance.add(balance.mul(rate)).add(deposit) }
  (answer, swings) = (balance.work_out(), balance.swings())
  expect answer.is_tight and to_cents(answer.estimate.support()) == "1471.22 to 61333.17"
  expect to_cents(answer.estimate.core()) == "10965.83 to 10965.83"
  expect swings.map(swing => "{swing.name} {swing.width.to_fixed(2)}")
    == ["return 52307.83", "deposit 3321.94"]
  expect swings.all(swing => swing.is_tight)
}

// The ways to write a year's change. A loss is the return with its sign turned.
type Wording = gain_last | gain_first | return_first | loss

// Each year takes the next of the returns, and they start again when they run out.
data Account { start: Fuzzy, returns: List<Fuzzy>, years: Int }

fn Account.balance(self, wording: Wording) -> Formula {
  var balance = Formula.input("start", @start)
  for year in 0..@years {
    k = year % @returns.size
    rate = Formula.input("return {k}", @returns[k])
    balance = match wording {
      :gain_last => balance.add(balance.mul(rate))
      :gain_first => balance.mul(rate).add(balance)
      :return_first => balance.add(rate.mul(balance))
      :loss => balance.sub(balance.mul(rate.neg()))
    }
  }

  balance
}

// The balance stays above 0, so it's lowest if everything is low, and highest if everything is
// high.
fn Account.true_range(self, level: Ratio) -> Range {
  var low = @start.range_at(level).low, high = @start.range_at(level).high
  for year in 0..@years {
    rate = @returns[year % @returns.size].range_at(level)
    low = low.add(low.mul(rate.low))
    high = high.add(high.mul(rate.high))
  }

  Range.between(low, high) else panic("a higher return gives more")
}

type Years = Int where 1 <= it <= 20

// Its low end is from -0.95 to -0.75.
fn return_of(entry: Entry, tenths: Width) -> Fuzzy {
  above_zero(entry).mul(Fuzzy.exactly(over(tenths + 1, 10))).sub(Fuzzy.exactly(1))
}

test "any balance that starts above 0 is tight, if every return is above -1" (
  start: Entry,
  entries: [Entry; 3],
  tenths: Width,
  years: Years,
  has_own_returns: Bool,
  wording: Wording,
) {
  count = if has_own_returns { Int(years) } else { 1 }
  returns = List.filled_by(count, k => return_of(entries[k % 3], tenths))
  account = Account { start: above_zero(start), returns, years }
  balance = account.balance(wording)
  answer = balance.work_out(steps: 2)
  expect balance.swings().all(swing => swing.is_tight)
  expect answer.is_tight and is_tight_to(answer.estimate, level => account.true_range(level))
}

test "a gain that's also used elsewhere keeps its own value" {
  balance = Formula.input("balance", Fuzzy.between(100, 200))
  gain = balance.mul(Formula.input("return", Fuzzy.between(0.1, 0.2)))
  expect "{balance.add(gain).add(gain).work_out().estimate.support()}" == "120 to 280"
  expect "{gain.sub(balance).work_out().estimate.support()}" == "-180 to -80"
}

// Its slope by x has no known sign until each end of the balance is tried.
test "a balance that's rewritten still counts as shared" {
  (balance, x) =
    (Formula.input("balance", Fuzzy.between(-3, 1)), Formula.input("x", Fuzzy.between(-0.1, 0.3)))
  answer = x.mul(balance.mul(x).sub(balance)).work_out()
  expect answer.is_tight and "{answer.estimate.support()}" == "-0.33 to 0.63"
}

// The divisor is always 0.5, but that's only looked into because separate uses put 0 in it.
test "a divisor that's rewritten still has its true range" {
  (x, half) = (Formula.input("x", Fuzzy.triangle(0.001, 8, 8)), Formula.exactly(0.5))
  share = x.sub(x.mul(half)).div(half.mul(x.add(x)))
  answer = share.add(x).div(share).work_out()
  expect answer.is_tight and "{answer.estimate.support()}" == "1.002 to 17"
  expect "{share.add(x).div(share).swings()[0].width}" == "15.998"
}
