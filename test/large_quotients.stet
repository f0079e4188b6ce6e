// Runs the largest quotients in real time, which a test's simulated clock can't measure.

import fuzzynum { Fuzzy, Ratio }

fn over(top: Int, bottom: Int) -> Ratio { Ratio.fraction(top, bottom) else panic("not over 0") }

fn main() -> u8 {
  // No positive float is smaller than this divisor's low end.
  levels = Fuzzy.exactly(1).div(Fuzzy.triangle(F64.from_bits(1), 1, 2)).cuts().size
  Console.print("The smallest float as a divisor's end gives {levels} levels.")

  start = Clock.monotonic()
  var sum = Fuzzy.exactly(0)
  for k in 1..=300 {
    divisor = Fuzzy.triangle(over(k, 300), over(1000 + k, 100), 20)
    sum = sum.add(Fuzzy.triangle(80, 100, 140).div(divisor))
  }

  centroid = sum.centroid()
  taken = Clock.monotonic() - start
  Console.print("300 quotients have a centroid of {centroid.to_fixed(0)}, which took {taken}.")

  // The centroid is a long fraction, and no float is a finer unit than this.
  rounding_start = Clock.monotonic()
  quote = sum.rounded(:centroid, F64.from_bits(1), :up)
  rounding_taken = Clock.monotonic() - rounding_start
  Console.print("Rounding it to the smallest float took {rounding_taken}.")
  is_near = centroid.is_below(quote) and quote.sub(centroid).to_fixed(322) == Ratio(0).to_fixed(322)
  if levels <= 6000 and taken < 10s and is_near and rounding_taken < 10s { 0 } else { 1 }
}
