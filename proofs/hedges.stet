// What moving an estimate's ranges to other levels does to it.

part of fuzzynum

// A range that moves down meets wider ones, and one that moves up meets narrower ones.
proof fn Fuzzy.moved_ranges_go_one_way(self, refined: Fuzzy, moved: Fuzzy) {
  require refined.scale.includes(@scale),
    refined.is_taken_from(self),
    moved.ranges == refined.ranges
  claim if moved.scale.is_under(refined.scale) { moved.lies_inside(self) }
  claim if refined.scale.is_under(moved.scale) { @lies_inside(moved) }

  prove every level: Ratio, before: Range, after: Range, at: Position {
    if @has_range(level, before) and moved.has_range_at(at, level, after) {
      (if moved.scale.is_under(refined.scale) { inside(after, before) })
        and if refined.scale.is_under(moved.scale) { inside(before, after) }
    }
  } by {
    @moved_range_goes_one_way(refined, moved, level, before, at, after)
  }
}

proof fn Fuzzy.moved_range_goes_one_way(
  self,
  refined: Fuzzy,
  moved: Fuzzy,
  level: Ratio,
  before: Range,
  at: Position,
  after: Range,
) {
  require refined.scale.includes(@scale),
    refined.is_taken_from(self),
    moved.ranges == refined.ranges
  require @has_range(level, before), moved.has_range_at(at, level, after)
  claim if moved.scale.is_under(refined.scale) { inside(after, before) }
  claim if refined.scale.is_under(moved.scale) { inside(before, after) }

  (lower, upper) = (refined.ranges[at.step], refined.ranges[at.step + 1])
  (from, to) = (refined.scale.levels[at.step], refined.scale.levels[at.step + 1])
  moved.scale.position_is_within_step(at, level)
  range.blend_lies_between(after, lower, upper, at.fraction)
  if below(level, from) { @higher_levels_have_inner_ranges(level, before, from, lower) }
  if below(to, level) { @higher_levels_have_inner_ranges(to, upper, level, before) }

  // Otherwise both ranges are on the way from `lower` to `upper`, and one is further along.
  if at_most(from, level) and at_most(level, to) {
    @sides_are_straight_on_finer_step(
      refined.scale, at.step, lower, upper, level, before, at.fraction,
    )
    ratio.overshoot_follows_ends(
      level,
      moved.scale.levels[at.step],
      moved.scale.levels[at.step + 1],
      from,
      to,
      at.fraction,
    )
    ratio.overshoot_orders_blend(before.low, after.low, lower.low, upper.low, at.fraction)
    ratio.overshoot_orders_blend(before.high, after.high, lower.high, upper.high, at.fraction)
  }
}

proof fn Fuzzy.moved_range_is_shared(
  self,
  refined: Fuzzy,
  moved: Fuzzy,
  i: Int,
  from: Ratio,
  to: Ratio,
) {
  require refined.is_taken_from(self), moved.ranges == refined.ranges, 0 <= i < moved.ranges.size
  require equal(refined.scale.levels[i], from), equal(moved.scale.levels[i], to)
  claim @shares_range(from, moved, to)

  @equal_levels_have_one_range(refined.scale.levels[i], from, refined.ranges[i])
  prove every before: Range, after: Range {
    if @has_range(from, before) and moved.has_range(to, after) { same_range(before, after) }
  } by {
    @each_level_has_one_range(from, before, refined.ranges[i])
    moved.kept_level_has_kept_range(i, to, after)
  }
}

proof fn Fuzzy.squares_each_step(self, other: Fuzzy, squares: Scale, even: Scale, steps: Int) {
  require steps >= 1, squares.levels.size == steps + 1, even.levels.size == steps + 1
  require every k, level in squares.levels { level.is_fraction(k * k, steps * steps) }
  require every k, level in even.levels { level.is_fraction(k, steps) }
  require every k, level in even.levels {
    @shares_range(squares.levels[k], other, level)
      or other.shares_range(level, self, squares.levels[k])
  }

  claim @is_square_of(other, steps)

  prove every k in 0..=steps, square: Ratio, level: Ratio, ours: Range, theirs: Range {
    if square.is_fraction(k * k, steps * steps)
        and level.is_fraction(k, steps)
        and @has_range(square, ours)
        and other.has_range(level, theirs) {
      same_range(ours, theirs)
    }
  } by {
    @equal_levels_have_one_range(square, squares.levels[k], ours)
    other.equal_levels_have_one_range(level, even.levels[k], theirs)
  }
}
