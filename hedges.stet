// Words that sharpen or loosen an estimate. They keep its ranges and move them to other levels, so
// its widest range and its core stay as they were.
//
// A square root is seldom a fraction, so both words follow one curve of straight steps, in opposite
// directions. That makes each undo the other exactly.

part of fuzzynum

// Sharpens the estimate by squaring each figure's plausibility, to within 1 / (4 * steps * steps).
pub fn Fuzzy.very(self, steps: Steps = default_steps) -> Fuzzy {
  claim result.lies_inside(self)
  claim result.is_square_of(self, steps)

  (even, squares) = (Scale.even(steps), Scale.squares(steps))
  proof scale.squares_are_under_even_levels(squares, even, steps)
  sharper = @hedged(even, squares)
  proof sharper.squares_each_step(self, squares, even, steps)
  sharper
}

// Loosens the estimate by taking the square root of each figure's plausibility, to within
// 1 / (4 * steps). An exact figure stays exact, so give it some room first, as `Fuzzy.around` does.
pub fn Fuzzy.roughly(self, steps: Steps = default_steps) -> Fuzzy {
  claim @lies_inside(result)
  claim @is_square_of(result, steps)

  (even, squares) = (Scale.even(steps), Scale.squares(steps))
  proof scale.squares_are_under_even_levels(squares, even, steps)
  looser = @hedged(squares, even)
  proof @squares_each_step(looser, squares, even, steps)
  looser
}

// Moves the range at each level of `source` to the matching level of `target`, and those between in
// proportion.
fn Fuzzy.hedged(self, source: Scale, target: Scale) -> Fuzzy {
  proved require source.levels.size == target.levels.size
  claim if target.is_under(source) { result.lies_inside(self) }
  claim if source.is_under(target) { @lies_inside(result) }
  claim every k, level in source.levels { @shares_range(level, result, target.levels[k]) }

  refined = @on(@scale.merged(source))
  spec unmoved = refined
  moved = Fuzzy { scale: refined.scale.moved(source, target), ranges: refined.ranges }
  proof @moved_ranges_go_one_way(unmoved, moved)
  prove every k, level in source.levels, i, kept in unmoved.scale.levels {
    if equal(kept, level) { @shares_range(level, moved, target.levels[k]) }
  } by {
    @moved_range_is_shared(unmoved, moved, i, level, target.levels[k])
  }

  moved
}

// The terms that claims use.

// At every level from 0 to 1, this estimate's range is inside the other's.
pub spec fn Fuzzy.lies_inside(self, outer: Fuzzy) -> Bool {
  opaque
  every level: Ratio, ours: Range, theirs: Range {
    if @has_range(level, ours) and outer.has_range(level, theirs) { inside(ours, theirs) }
  }
}

// The range that the other estimate has at each of these equal steps is this one's at its square.
pub spec fn Fuzzy.is_square_of(self, other: Fuzzy, steps: Int) -> Bool {
  opaque
  every k in 0..=steps, square: Ratio, level: Ratio {
    if square.is_fraction(k * k, steps * steps) and level.is_fraction(k, steps) {
      @shares_range(square, other, level)
    }
  }
}

// This estimate's range at one level is the other's at another.
pub spec fn Fuzzy.shares_range(self, level: Ratio, other: Fuzzy, other_level: Ratio) -> Bool {
  opaque
  every ours: Range, theirs: Range {
    if @has_range(level, ours) and other.has_range(other_level, theirs) { same_range(ours, theirs) }
  }
}
