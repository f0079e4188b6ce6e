// Times formulas that have many lines or many shared inputs.

import fuzzynum { Formula, Fuzzy, Ratio }
import ./timing { Report }

// Returns a bill's profit and its revenue.
fn bill(lines: Int, hours_on: fn(Int) -> Ratio?) -> (Formula, Formula) {
  wage = Formula.input("c", Fuzzy.triangle(8, 10, 13))
  var revenue = Formula.exactly(0), cost = Formula.exactly(0)
  for k in 1..=lines {
    quantity = Formula.input("q{k}", Fuzzy.triangle(80, 100, 130))
    price = Formula.input("p{k}", Fuzzy.triangle(11, 12, 14))
    hours = Formula.exactly(hours_on(k) else panic("not over 0"))
    revenue = revenue.add(quantity.mul(price))
    cost = cost.add(quantity.mul(hours).mul(wage))
  }

  ((copy revenue).sub(cost), revenue)
}

fn profit(lines: Int) -> Formula { bill(lines, k => Ratio.fraction(k, lines)).0 }

fn margin(lines: Int, hours_on: fn(Int) -> Ratio?) -> Formula {
  (gain, revenue) = bill(lines, hours_on)
  gain.div(revenue)
}

// Each product's price sets its own demand, so its revenue turns.
fn takings(products: Int) -> Formula {
  var total = Formula.exactly(0)
  for k in 1..=products {
    price = Formula.input("p{k}", Fuzzy.triangle(8, 10, 12))
    market = Formula.input("m{k}", Fuzzy.triangle(195, 200, 205))
    total = total.add(price.mul(market.sub(Formula.exactly(10).mul(price))))
  }

  total
}

// Each two of the inputs are multiplied, and no input's sign is known.
fn pairs(size: Int) -> Formula {
  inputs = List.filled_by(size, k => Formula.input("x{k}", Fuzzy.triangle(-2, 0.1, 3)))
  var sum = Formula.exactly(0)
  for k, input in inputs {
    for other in inputs[..k] { sum = sum.add(input.mul(other)) }
  }

  sum
}

fn main() -> u8 {
  var report = Report()
  report.check("A bill of 200 lines with its swings", () => {
    formula = profit(200)
    formula.work_out().is_tight and formula.swings().size == 401
  })

  report.check("A bill of 1,000 lines", () => profit(1000).work_out().is_tight)
  report.check("A margin on 200 lines of two kinds", () => {
    margin(200, k => Ratio.fraction(1, 1 + k % 2)).work_out().is_tight
  })

  report.check("A margin on 200 lines that all differ", () => {
    margin(200, k => Ratio.fraction(k, 200)).work_out().is_tight
  })

  report.check("Finding the swings of 2,000 products", () => {
    takings(2000).swings().all(swing => swing.is_tight)
  })

  report.check("8 shared inputs of unknown sign", () => pairs(8).work_out().is_tight)
  report.exit_code()
}
