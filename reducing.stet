// Three ways to reduce an estimate to one figure. Each is exact for the ranges that it's given.

part of fuzzynum

// Returns the middle of the core, and ignores how far the less plausible ranges reach.
pub fn Fuzzy.most_plausible(self) -> Ratio { @core().middle() }

// Returns the average of the ranges' middles over all levels. The average of a sum is the sum of
// the averages, so this suits figures that have to add up.
pub fn Fuzzy.average(self) -> Ratio {
  @weighted_middle(_ => Ratio(1)) else panic("the levels run from 0 to 1")
}

// Returns the center of gravity of the area under the plausibility curve. A wide range counts for
// more than a narrow one, so this leans furthest toward a long tail.
pub fn Fuzzy.centroid(self) -> Ratio {
  // Only an exact figure has no area.
  @weighted_middle(kept => kept.width()) else @most_plausible()
}

// Averages the ranges' middles over all levels, with a weight that changes in a straight line from
// one level to the next, as the middles do. Returns none if there's no weight at any level.
fn Fuzzy.weighted_middle(self, weight_of: fn(Range) -> Ratio) -> Ratio? {
  var moment = Ratio(0), total = Ratio(0)
  for step in 0..@ranges.size - 1 {
    (lower, upper) = (@ranges[step], @ranges[step + 1])
    rise = @scale.levels[step + 1].sub(@scale.levels[step])

    // For two straight lines w and m, the integral of w * m over a step is
    // rise * ((2 * w0 + w1) * m0 + (w0 + 2 * w1) * m1) / 6. The 6 cancels out of the average.
    (lower_weight, upper_weight) = (weight_of(lower), weight_of(upper))
    both = lower_weight.add(upper_weight)
    lower_share = rise.mul(both.add(lower_weight))
    upper_share = rise.mul(both.add(upper_weight))
    moment = moment.add(lower_share.mul(lower.middle()).add(upper_share.mul(upper.middle())))
    total = total.add(lower_share.add(upper_share))
  }

  moment.div(total)
}
