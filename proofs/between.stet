// Why an estimate's ranges between the levels of a finer scale follow from those at its levels.

part of fuzzynum

// The ends of the range are straight from `lower` to `upper`, so they pass a fraction of that way
// just as the level does.
spec fn keeps_pace(
  found: Range,
  lower: Range,
  upper: Range,
  fraction: Ratio,
  level_ahead: Int,
) -> Bool {
  low_ahead = overshoot(found.low, lower.low, upper.low, fraction)
  high_ahead = -overshoot(found.high, lower.high, upper.high, fraction)
  (if level_ahead <= 0 { low_ahead <= 0 and high_ahead <= 0 })
    and if level_ahead >= 0 { low_ahead >= 0 and high_ahead >= 0 }
}

proof fn Fuzzy.sides_are_straight_on_finer_step(
  self,
  finer: Scale,
  step: Int,
  lower: Range,
  upper: Range,
  level: Ratio,
  found: Range,
  fraction: Ratio,
) {
  require finer.includes(@scale), 0 <= step < finer.levels.size - 1

  spec from = finer.levels[step]
  spec to = finer.levels[step + 1]

  require @has_range(from, lower), @has_range(to, upper), @has_range(level, found)
  require at_most(from, level), at_most(level, to)

  claim keeps_pace(found, lower, upper, fraction, overshoot(level, from, to, fraction))

  prove every a: Position, b: Position, c: Position {
    if @has_range_at(a, from, lower)
        and @has_range_at(b, to, upper)
        and @has_range_at(c, level, found) {
      keeps_pace(found, lower, upper, fraction, overshoot(level, from, to, fraction))
    }
  } by {
    @scale.finer_step_stays_within_step(finer, step, a)
    @range_is_on_step(a.step, b, to, upper)
    @range_is_on_step(a.step, c, level, found)
    (p, q, r) = (a.fraction, @scale.fraction_on(a.step, b), @scale.fraction_on(a.step, c))
    (start, end) = (@ranges[a.step], @ranges[a.step + 1])
    ratio.blends_keep_proportions(
      from,
      p,
      to,
      q,
      level,
      r,
      @scale.levels[a.step],
      @scale.levels[a.step + 1],
      fraction,
    )
    ratio.blends_keep_proportions(
      lower.low, p, upper.low, q, found.low, r, start.low, end.low, fraction,
    )
    ratio.blends_keep_proportions(
      lower.high, p, upper.high, q, found.high, r, start.high, end.high, fraction,
    )
  }
}

proof fn Fuzzy.range_is_on_step(self, step: Int, position: Position, level: Ratio, found: Range) {
  require @has_range_at(position, level, found), 0 <= step < @ranges.size - 1
  require at_most(@scale.levels[step], level), at_most(level, @scale.levels[step + 1])

  spec fraction = @scale.fraction_on(step, position)

  claim is_blend(level, @scale.levels[step], @scale.levels[step + 1], fraction)
  claim is_range_blend(found, @ranges[step], @ranges[step + 1], fraction)

  @scale.level_is_on_step(step, position, level)
  if position.step != step {
    range.blend_lies_between(found, @ranges[step + 1], @ranges[step + 2], position.fraction)
    ratio.end_is_a_blend(found.low, @ranges[step].low, @ranges[step + 1].low, fraction)

    // The same goes for the high end.
    ratio.end_is_a_blend(found.high, @ranges[step].high, @ranges[step + 1].high, fraction)
  }
}

proof fn Fuzzy.range_is_a_blend_on_finer_scale(
  self,
  finer: Scale,
  position: Position,
  lower: Range,
  upper: Range,
  level: Ratio,
  found: Range,
) {
  require finer.includes(@scale), finer.is_at(position, level), @has_range(level, found)
  require @has_range(finer.levels[position.step], lower),
    @has_range(finer.levels[position.step + 1], upper)
  claim is_range_blend(found, lower, upper, position.fraction)

  finer.position_is_within_step(position, level)
  @sides_are_straight_on_finer_step(
    finer, position.step, lower, upper, level, found, position.fraction,
  )
}

// Extra levels change no range.
proof fn Fuzzy.finer_estimate_has_range(
  self,
  finer: Fuzzy,
  level: Ratio,
  found: Range,
  finer_found: Range,
) {
  require finer.scale.includes(@scale), finer.is_taken_from(self)
  require @has_range(level, found), finer.has_range(level, finer_found)
  claim same_range(found, finer_found)

  prove every at: Position {
    if finer.has_range_at(at, level, finer_found) { finer.has_range(level, found) }
  } by {
    @range_is_a_blend_on_finer_scale(
      finer.scale,
      at,
      finer.ranges[at.step],
      finer.ranges[at.step + 1],
      level,
      found,
    )
  }

  finer.each_level_has_one_range(level, found, finer_found)
}

proof fn Fuzzy.finer_estimate_matches(self, finer: Fuzzy) {
  require finer.scale.includes(@scale), finer.is_taken_from(self)
  claim finer.matches(self)

  prove every level: Ratio, ours: Range, theirs: Range {
    if finer.has_range(level, ours) and @has_range(level, theirs) { same_range(ours, theirs) }
  } by {
    @finer_estimate_has_range(finer, level, theirs, ours)
  }
}

proof fn Fuzzy.same_kept_ranges_match(self, other: Fuzzy) {
  require @scale.levels == other.scale.levels
  require every i, kept in @ranges { same_range(kept, other.ranges[i]) }
  claim @matches(other)

  prove every level: Ratio, ours: Range, theirs: Range, at: Position {
    if @has_range_at(at, level, ours) and other.has_range(level, theirs) {
      same_range(ours, theirs)
    }
  } by {
    (start, end) = (other.ranges[at.step], other.ranges[at.step + 1])
    ratio.overshoot_follows_ends(
      ours.low,
      @ranges[at.step].low,
      @ranges[at.step + 1].low,
      start.low,
      end.low,
      at.fraction,
    )
    ratio.overshoot_follows_ends(
      ours.high,
      @ranges[at.step].high,
      @ranges[at.step + 1].high,
      start.high,
      end.high,
      at.fraction,
    )
    other.each_level_has_one_range(level, ours, theirs)
  }
}

proof fn Fuzzy.sums_are_right_between_levels(
  self,
  operation: Operation,
  a: Fuzzy,
  a_ranges: [Range],
  b: Fuzzy,
  b_ranges: [Range],
) {
  require operation is :add | :subtract, @scale.includes(a.scale), @scale.includes(b.scale)
  require a_ranges.size == @ranges.size, b_ranges.size == @ranges.size
  require every i, level in @scale.levels {
    a.has_range(level, a_ranges[i])
      and b.has_range(level, b_ranges[i])
      and spans_outcomes(@ranges[i], operation, a_ranges[i], b_ranges[i])
  }

  claim @always_combines(operation, a, b)

  prove every level: Ratio, found: Range, of_a: Range, of_b: Range, at: Position {
    if @has_range_at(at, level, found) and a.has_range(level, of_a) and b.has_range(level, of_b) {
      spans_outcomes(found, operation, of_a, of_b)
    }
  } by {
    (i, j) = (at.step, at.step + 1)
    a.range_is_a_blend_on_finer_scale(@scale, at, a_ranges[i], a_ranges[j], level, of_a)
    b.range_is_a_blend_on_finer_scale(@scale, at, b_ranges[i], b_ranges[j], level, of_b)
    range.blends_span_outcomes(
      operation,
      (@ranges[i], @ranges[j], found),
      (a_ranges[i], a_ranges[j], of_a),
      (b_ranges[i], b_ranges[j], of_b),
      at.fraction,
    )
  }
}
