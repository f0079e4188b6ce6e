// How close a product or a quotient is to its curve.

import fuzzynum { Cut, Fuzzy, Ratio }
import ./samples { over }

fn decimal(figure: F64) -> Ratio { Ratio.from_float(figure) else panic("it's finite") }

fn size(figure: Ratio) -> Ratio {
  if figure.sign() < 0 { figure.neg() } else { figure }
}

fn is_near(found: Ratio, right: F64, room: F64) -> Bool {
  not decimal(room).is_below(size(found.sub(decimal(right))))
}

fn is_from(found: Ratio, low: F64, high: F64) -> Bool {
  not found.is_below(decimal(low)) and not decimal(high).is_below(found)
}

test "1 over a divisor that comes near 0" {
  quotient = Fuzzy.exactly(1).div(Fuzzy.triangle(0.001, 1, 2))
  found = quotient.range_at(0.05)
  expect is_near(found.low, 0.5128, 0.197) and is_near(found.high, 19.627, 0.197)
  expect is_from(quotient.average(), 3.73, 3.88)
  expect "{quotient.support()}" == "0.5 to 1000" and quotient.cuts().size <= 200
}

test "1 over a divisor that comes very near 0" {
  quotient = Fuzzy.exactly(1).div(Fuzzy.triangle(0.000000000001, 1, 2))
  expect is_from(quotient.average(), 13.88, 14.44)
  expect quotient.cuts().size <= 1000
}

test "a cost over a thin margin" {
  quotient = Fuzzy.triangle(90, 100, 120).div(Fuzzy.triangle(0.1, 10, 20))
  expect is_near(quotient.range_at(0.05).high, 200.0, 2.02)
  expect quotient.exceeds(Fuzzy.exactly(600)).possibility.to_fixed(3) == "0.010"
  expect "{quotient.range_at(0.5)}" == "19/3 to 2200/101"
}

test "a dividend of either sign over a negative divisor" {
  found = Fuzzy.triangle(-20, 10, 50).div(Fuzzy.triangle(-20, -10, -0.1)).range_at(0.05)
  expect is_near(found.low, -80.672, 0.841) and is_near(found.high, 31.092, 0.841)
}

test "a product of two rare, long tails" {
  side = Fuzzy.nested([Cut(0, 1, 100), Cut(0.1, 1, 2), Cut(1, 1, 1)])
  expect is_near(side.mul(side).range_at(0.05).high, 2601.0, 100.0)
}

test "a product in one step" {
  side = Fuzzy.triangle(0, 10, 20)
  found = side.mul(side, steps: 1).range_at(0.5)
  expect is_near(found.low, 25.0, 4.0) and is_near(found.high, 225.0, 4.0)
}

test "ordinary work stays as it is" {
  product = Fuzzy.triangle(6, 10, 15).mul(Fuzzy.triangle(2, 3, 5))
  expect product.cuts().size == 11 and "{product.range_at(0.05)}" == "12.72 to 72.3"
  expect Fuzzy.triangle(50, 100, 200).div(Fuzzy.triangle(5, 10, 20)).cuts().size == 11
}
