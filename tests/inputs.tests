// Short ways to write a formula's inputs, and the bid that many examples are about.

import fuzzynum { Formula, Fuzzy }

pub fn triangle(name: Str, low: F64, peak: F64, high: F64) -> Formula {
  Formula.input(name, Fuzzy.triangle(low, peak, high))
}

pub fn exact(figure: Int) -> Formula { Formula.exactly(figure) }

// The bid's quantity, price and unit cost.
pub fn q() -> Formula { triangle("q", 80.0, 100.0, 130.0) }
pub fn p() -> Formula { triangle("p", 11.0, 12.0, 14.0) }
pub fn c() -> Formula { triangle("c", 8.0, 10.0, 13.0) }

pub fn profit() -> Formula { q().mul(p()).sub(q().mul(c())) }

pub fn margin() -> Formula { profit().div(q().mul(p())) }
