// Times formulas that run over many months, whose exact fractions grow to thousands of digits. To
// try more months than the gate has time for, give their number as an argument.

import fuzzynum { Formula, Fuzzy, Problem }

// Rent comes in each month. An outlay, if there is one, goes out in the middle of each year.
data Lease { title: Text, rent: Fuzzy, rate: Fuzzy, outlay: Int? = none }

fn Lease.present_value(self, months: Int) -> Formula {
  growth = Formula.exactly(1).add(Formula.input("rate", @rate))
  var discount = Formula.exactly(1), total = Formula.exactly(0)
  for month in 1..=months {
    discount = discount.mul(growth)
    total = total.add(Formula.input("rent", @rent).div(copy discount))
    if @outlay is some(outlay) and month % 12 == 6 {
      total = total.sub(Formula.exactly(outlay).div(copy discount))
    }
  }

  total
}

fn Lease.plain_present_value(self, months: Int) -> Fuzzy {
  growth = Fuzzy.exactly(1).add(@rate)
  var discount = Fuzzy.exactly(1), total = Fuzzy.exactly(0)
  for month in 1..=months {
    discount = discount.mul(growth)
    total = total.add(@rent.div(discount))
    if @outlay is some(outlay) and month % 12 == 6 {
      total = total.sub(Fuzzy.exactly(outlay).div(discount))
    }
  }

  total
}

fn time_of(work: fn() fails Problem) -> Duration {
  start = Clock.monotonic()
  work()
  Clock.monotonic() - start
}

// Whether the formula is tight, and takes at most five times as long as plain estimates.
fn Lease.keeps_pace(self, months: Int) -> Bool {
  var is_tight = false
  plain = time_of(() => { _ = @plain_present_value(months) })
  taken = time_of(() => { is_tight = @present_value(months).work_out().is_tight })
  Console.print("{@title} took {taken}, against {plain} on plain estimates. Tight: {is_tight}.")
  is_tight and taken <= plain * 5
}

fn is_thirty_years_quick(lease: Lease) -> Bool {
  formula = lease.present_value(360)
  start = Clock.monotonic()
  answer = formula.work_out()
  taken = Clock.monotonic() - start
  (widest, core) = (answer.estimate.support(), answer.estimate.core())
  figures = [widest.low, core.low, core.high, widest.high].map(figure => figure.to_fixed(2))
  Console.print("{lease.title} took {taken}, and came to {figures.join(", ")}.")
  answer.is_tight and figures == ["10500.92", "19059.77", "19059.77", "28593.72"] and taken < 10s
}

fn main() -> u8 {
  months = (Env.args().first()?.to_int() else 120)
  rent = Fuzzy.triangle(80, 100, 130)
  rate = Fuzzy.triangle(0.03 / 12.0, 0.05 / 12.0, 0.08 / 12.0)
  leases = [
    Lease { title: "A rent", rent, rate },
    Lease { title: "A rent that may be a loss", rent: Fuzzy.triangle(-20, 100, 130), rate },
    Lease { title: "A rent with outlays", rent, rate, outlay: 100 },
    Lease {
      title: "A rate that may be negative",
      rent,
      rate: Fuzzy.triangle(-0.01 / 12.0, 0.05 / 12.0, 0.08 / 12.0),
    },
  ]

  short = Lease {
    title: "30 years at a short rate",
    rent,
    rate: Fuzzy.triangle(0.003, 0.004, 0.007),
  }

  results = leases.map(lease => lease.keeps_pace(months)) + [is_thirty_years_quick(short)]
  if results.all(is_good => is_good) { 0 } else { 1 }
}
