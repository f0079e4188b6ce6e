// Times the largest quotients of estimates, and rounding a figure of theirs.

import fuzzynum { Fuzzy, Ratio }
import ./timing { Report }

fn over(top: Int, bottom: Int) -> Ratio { Ratio.fraction(top, bottom) else panic("not over 0") }

// No float above 0 is smaller.
fn smallest_float() -> F64 { F64.from_bits(1) }

// Its centroid is a long fraction.
fn sum_of_quotients() -> Fuzzy {
  var sum = Fuzzy.exactly(0)
  for k in 1..=300 {
    divisor = Fuzzy.triangle(over(k, 300), over(1000 + k, 100), 20)
    sum = sum.add(Fuzzy.triangle(80, 100, 140).div(divisor))
  }

  sum
}

fn rounds_up_by_a_hair(estimate: Fuzzy) -> Bool {
  (centroid, quote) = (estimate.centroid(), estimate.rounded(:centroid, smallest_float(), :up))
  centroid.is_below(quote) and quote.sub(centroid).to_fixed(322) == Ratio(0).to_fixed(322)
}

fn main() -> u8 {
  var report = Report()
  report.check("A divisor that starts at the smallest float", () => {
    Fuzzy.exactly(1).div(Fuzzy.triangle(smallest_float(), 1, 2)).cuts().size <= 6000
  })

  report.check("The centroid of 300 quotients", () => {
    sum_of_quotients().centroid().to_fixed(0) == "23536"
  })

  report.check("Rounding it to the smallest float", () => rounds_up_by_a_hair(sum_of_quotients()))
  report.exit_code()
}
