// Three ways to reduce an estimate to one figure. Each is exact for the ranges that it's given, and
// can be rounded for a quote.

part of fuzzynum

pub type Reduction = most_plausible | average | centroid

// Returns the middle of the core, and ignores how far the less plausible ranges reach.
pub fn Fuzzy.most_plausible(self) -> Ratio {
  claim @ranges[@ranges.size - 1].holds(result) and @ranges[0].holds(result)

  @core().middle()
}

// Returns the average of the ranges' middles over all levels. The average of a sum is the sum of
// the averages, so this suits figures that have to add up.
pub fn Fuzzy.average(self) -> Ratio {
  claim @ranges[0].holds(result)

  @weighted_middle(_ => Ratio(1)) else panic("the levels run from 0 to 1")
}

// Returns the center of gravity of the area under the plausibility curve. A wide range counts for
// more than a narrow one, so this leans furthest toward a long tail.
pub fn Fuzzy.centroid(self) -> Ratio {
  claim @ranges[0].holds(result)

  // Only an exact figure has no area.
  @weighted_middle(kept => kept.width()) else @most_plausible()
}

// Returns one of the three figures, rounded to a whole multiple of the unit, which has to be above
// 0. Fails if that multiple is outside the widest range, so a quote is never a figure that the
// estimate rules out.
pub fn Fuzzy.rounded(
  self,
  reduction: Reduction,
  unit: any Figure,
  direction: Direction = :nearest,
) -> Ratio fails Problem {
  // proved.stet says which figure this gives, and when it fails.
  claim if succeeds { @ranges[0].holds(result) }

  exact_unit = unit.to_ratio()
  if exact_unit.sign() <= 0 { fail Problem.not_a_unit(exact_unit) }

  figure = match reduction {
    :most_plausible => @most_plausible()
    :average => @average()
    :centroid => @centroid()
  }

  multiple = figure.rounded_to(exact_unit, direction)
  if not @support().has(multiple) { fail Problem.ruled_out(multiple) }
  multiple
}

// Averages the ranges' middles over all levels, with a weight that changes in a straight line from
// one level to the next, as the middles do. Returns none if there's no weight at any level.
fn Fuzzy.weighted_middle(self, weight_of: fn(Range) -> Ratio) -> Ratio? {
  claim if result is some(mean) { @ranges[0].holds(mean) }

  var moment = Ratio(0), total = Ratio(0)
  for step in 0..@ranges.size - 1 {
    invariant ratio.is_moment_within(moment, total, @ranges[0].low, @ranges[0].high)

    (lower, upper) = (@ranges[step], @ranges[step + 1])
    rise = @scale.levels[step + 1].sub(@scale.levels[step])

    // For two straight lines w and m, the integral of w * m over a step is
    // rise * ((2 * w0 + w1) * m0 + (w0 + 2 * w1) * m1) / 6. The 6 cancels out of the average.
    (lower_weight, upper_weight) = (weight_of(lower), weight_of(upper))
    both = lower_weight.add(upper_weight)
    lower_share = rise.mul(both.add(lower_weight))
    upper_share = rise.mul(both.add(upper_weight))
    lower_moment = lower_share.mul(lower.middle())
    upper_moment = upper_share.mul(upper.middle())
    prove rise.top() >= 0 and lower_weight.top() >= 0 and upper_weight.top() >= 0
    prove lower_share.top() >= 0 and upper_share.top() >= 0
    prove ratio.is_moment_within(lower_moment, lower_share, @ranges[0].low, @ranges[0].high)
    prove ratio.is_moment_within(upper_moment, upper_share, @ranges[0].low, @ranges[0].high)
    moment = moment.add(lower_moment.add(upper_moment))
    total = total.add(lower_share.add(upper_share))
  }

  moment.div(total)
}
