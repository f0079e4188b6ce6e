// The ways to enter an estimate.

part of fuzzynum

// A figure with no vagueness.
pub fn Fuzzy.exactly(figure: any Figure) -> Fuzzy fails Problem {
  point = Range.only(figure.to_ratio())
  Fuzzy { scale: Scale.ends(), ranges: [point, point] }
}

// Surely from `low` to `high`, with every figure there as plausible as any other.
pub fn Fuzzy.between(low: any Figure, high: any Figure) -> Fuzzy fails Problem {
  Fuzzy.trapezoid(low, low, high, high)
}

// Surely from `low` to `high`, and most plausibly `peak`.
pub fn Fuzzy.triangle(low: any Figure, peak: any Figure, high: any Figure) -> Fuzzy fails Problem {
  Fuzzy.trapezoid(low, peak, peak, high)
}

// Most plausibly `peak`, and surely no further from it than `spread`, which can't be negative.
pub fn Fuzzy.around(peak: any Figure, spread: any Figure) -> Fuzzy fails Problem {
  (middle, room) = (peak.to_ratio(), spread.to_ratio())
  if room.sign() < 0 { fail :negative_spread }
  Fuzzy.triangle(middle.sub(room), middle, middle.add(room))
}

// Surely from `low` to `high`, and most plausibly from `core_low` to `core_high`.
pub fn Fuzzy.trapezoid(
  low: any Figure,
  core_low: any Figure,
  core_high: any Figure,
  high: any Figure,
) -> Fuzzy fails Problem {
  from_corners(low.to_ratio(), core_low.to_ratio(), core_high.to_ratio(), high.to_ratio())
}

fn from_corners(low: Ratio, core_low: Ratio, core_high: Ratio, high: Ratio) -> Fuzzy fails Problem {
  claim succeeds
    == (at_most(low, core_low) and at_most(core_low, core_high) and at_most(core_high, high))
  claim if succeeds {
    result.support().low == low and result.support().high == high
  }

  claim if succeeds {
    result.core().low == core_low and result.core().high == core_high
  }

  support = Range.between(low, high) else fail :out_of_order
  core = Range.between(core_low, core_high) else fail :out_of_order
  if not core.is_inside(support) { fail :out_of_order }
  Fuzzy { scale: Scale.ends(), ranges: [support, core] }
}
