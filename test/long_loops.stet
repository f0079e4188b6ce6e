// Times formulas that run over many months, whose exact fractions grow to thousands of digits. To
// try longer leases than the gate has time for, give their months as an argument.

import fuzzynum { Formula, Fuzzy }
import ./timing { Report, time_of }

fn balance(months: Int) -> Formula {
  rate = Formula.input("i", Fuzzy.triangle(0, 0.01, 0.02))
  var balance = Formula.exactly(1000)
  for _ in 0..months { balance = balance.add((copy balance).mul(rate)) }
  balance
}

// The monthly payment on a loan, which isn't tight.
fn payment(months: Int) -> Formula {
  (one, rate) = (Formula.exactly(1), Formula.input("i", Fuzzy.triangle(0.003, 0.004, 0.007)))
  var growth = Formula.exactly(1)
  for _ in 0..months { growth = growth.mul(one.add(rate)) }
  Formula.exactly(200_000).mul(rate).mul(copy growth).div(growth.sub(one))
}

// Rent comes in each month. An outlay, if there is one, goes out in the middle of each year.
data Lease { rent: Fuzzy, rate: Fuzzy, outlay: Int? = none }

fn Lease.present_value(self, months: Int) -> Formula {
  growth = Formula.exactly(1).add(Formula.input("rate", @rate))
  var discount = Formula.exactly(1), total = Formula.exactly(0)
  for month in 1..=months {
    discount = discount.mul(growth)
    total = total.add(Formula.input("rent", @rent).div(copy discount))
    if @outlay is some(outlay) and month % 12 == 6 {
      total = total.sub(Formula.exactly(outlay).div(copy discount))
    }
  }

  total
}

fn Lease.plain_present_value(self, months: Int) -> Fuzzy {
  growth = Fuzzy.exactly(1).add(@rate)
  var discount = Fuzzy.exactly(1), total = Fuzzy.exactly(0)
  for month in 1..=months {
    discount = discount.mul(growth)
    total = total.add(@rent.div(discount))
    if @outlay is some(outlay) and month % 12 == 6 {
      total = total.sub(Fuzzy.exactly(outlay).div(discount))
    }
  }

  total
}

fn is_thirty_years_right() -> Bool {
  (rent, rate) = (Fuzzy.triangle(80, 100, 130), Fuzzy.triangle(0.003, 0.004, 0.007))
  answer = Lease { rent, rate }.present_value(360).work_out()
  (widest, core) = (answer.estimate.support(), answer.estimate.core())
  figures = [widest.low, core.low, core.high, widest.high].map(figure => figure.to_fixed(2))
  answer.is_tight and figures == ["10500.92", "19059.77", "19059.77", "28593.72"]
}

// Their rates are floats of 17 digits.
fn leases() -> List<(Text, Lease)> {
  rent = Fuzzy.triangle(80, 100, 130)
  rate = Fuzzy.triangle(0.03 / 12.0, 0.05 / 12.0, 0.08 / 12.0)
  may_be_negative = Fuzzy.triangle(-0.01 / 12.0, 0.05 / 12.0, 0.08 / 12.0)
  [
    ("A rent", Lease { rent, rate }),
    ("A rent that may be a loss", Lease { rent: Fuzzy.triangle(-20, 100, 130), rate }),
    ("A rent with outlays", Lease { rent, rate, outlay: 100 }),
    ("A rate that may be negative", Lease { rent, rate: may_be_negative }),
  ]
}

fn main() -> u8 {
  var report = Report()
  report.check("A balance over 120 months", () => {
    balance(120).work_out().estimate.support().high.to_fixed(2) == "10765.16"
  })

  report.check("A payment over 180 months with its swing", () => {
    formula = payment(180)
    formula.work_out().estimate.most_plausible().to_fixed(2) == "1560.83"
      and formula.swings()[0].is_tight
  })

  report.check("30 years of rent at a short rate", is_thirty_years_right)

  // A present value may take five times as long as the same sums on plain estimates.
  months = Env.args().first()?.to_int() else 120
  for (title, lease) in leases() {
    plain = time_of(() => { _ = lease.plain_present_value(months) })
    report.check(title, () => lease.present_value(months).work_out().is_tight, limit: plain * 5)
  }

  report.exit_code()
}
