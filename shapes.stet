// The ways to enter an estimate.

part of fuzzynum

// A figure with no vagueness.
pub fn Fuzzy.exactly(figure: any Figure) -> Fuzzy fails Problem {
  claim if figure.to_ratio() returns x {
    succeeds and result.has_corners(x, x, x, x)
  } else {
    fails
  }

  point = Range.only(figure.to_ratio())
  Fuzzy { scale: Scale.ends(), ranges: [point, point] }
}

// Surely from `low` to `high`, with every figure there as plausible as any other.
pub fn Fuzzy.between(low: any Figure, high: any Figure) -> Fuzzy fails Problem {
  claim if low.to_ratio() returns a and high.to_ratio() returns b {
    succeeds == at_most(a, b) and if succeeds { result.has_corners(a, a, b, b) }
  }

  Fuzzy.trapezoid(low, low, high, high)
}

// Surely from `low` to `high`, and most plausibly `peak`.
pub fn Fuzzy.triangle(low: any Figure, peak: any Figure, high: any Figure) -> Fuzzy fails Problem {
  claim if low.to_ratio() returns a and peak.to_ratio() returns b and high.to_ratio() returns c {
    succeeds == (at_most(a, b) and at_most(b, c)) and if succeeds { result.has_corners(a, b, b, c) }
  }

  Fuzzy.trapezoid(low, peak, peak, high)
}

// Most plausibly `peak`, and surely no further from it than `spread`, which can't be negative.
pub fn Fuzzy.around(peak: any Figure, spread: any Figure) -> Fuzzy fails Problem {
  claim if peak.to_ratio() returns b and spread.to_ratio() returns reach {
    succeeds == (reach.top() >= 0)
      and if succeeds {
        result.has_corners(result.ranges[0].low, b, b, result.ranges[0].high)
          and is_difference(result.ranges[0].low, b, reach)
          and is_sum(result.ranges[0].high, b, reach)
      }
  }

  (middle, room) = (peak.to_ratio(), spread.to_ratio())
  if room.sign() < 0 { fail :negative_spread }
  Fuzzy.triangle(middle.sub(room), middle, middle.add(room))
}

// Surely from `low` to `high`, and most plausibly from `core_low` to `core_high`.
pub fn Fuzzy.trapezoid(
  low: any Figure,
  core_low: any Figure,
  core_high: any Figure,
  high: any Figure,
) -> Fuzzy fails Problem {
  claim if low.to_ratio() returns a
      and core_low.to_ratio() returns b
      and core_high.to_ratio() returns c
      and high.to_ratio() returns d {
    succeeds == (at_most(a, b) and at_most(b, c) and at_most(c, d))
      and if succeeds { result.has_corners(a, b, c, d) }
  }

  from_corners(low.to_ratio(), core_low.to_ratio(), core_high.to_ratio(), high.to_ratio())
}

fn from_corners(low: Ratio, core_low: Ratio, core_high: Ratio, high: Ratio) -> Fuzzy fails Problem {
  claim succeeds
    == (at_most(low, core_low) and at_most(core_low, core_high) and at_most(core_high, high))
  claim if succeeds { result.has_corners(low, core_low, core_high, high) }

  support = Range.between(low, high) else fail :out_of_order
  core = Range.between(core_low, core_high) else fail :out_of_order
  if not core.is_inside(support) { fail :out_of_order }
  Fuzzy { scale: Scale.ends(), ranges: [support, core] }
}

// Whether the estimate is the trapezoid that has these very corners.
pub spec fn Fuzzy.has_corners(
  self,
  low: Ratio,
  core_low: Ratio,
  core_high: Ratio,
  high: Ratio,
) -> Bool {
  @ranges.size == 2
    and @ranges[0].low == low
    and @ranges[0].high == high
    and @ranges[1].low == core_low
    and @ranges[1].high == core_high
}
