// Words that sharpen or loosen an estimate. They keep its ranges and move them to other levels, so
// its widest range and its core stay as they were.
//
// A square root is seldom a fraction, so both words follow one curve of straight steps, in opposite
// directions. That makes each undo the other exactly.

part of fuzzynum

// Sharpens the estimate by squaring each figure's plausibility, to within 1 / (4 * steps * steps).
pub fn Fuzzy.very(self, steps: Steps = default_steps) -> Fuzzy {
  claim every i, kept in result.ranges {
    every original: Range {
      if @has_range(result.scale.levels[i], original) { inside(kept, original) }
    }
  }

  (even, squares) = (Scale.even(steps), Scale.squares(steps))
  proof scale.squares_are_under_even_levels(squares, even, steps)
  @hedged(even, squares)
}

// Loosens the estimate by taking the square root of each figure's plausibility, to within
// 1 / (4 * steps). An exact figure stays exact, so give it some room first, as `Fuzzy.around` does.
pub fn Fuzzy.roughly(self, steps: Steps = default_steps) -> Fuzzy {
  claim every i, kept in result.ranges {
    every original: Range {
      if @has_range(result.scale.levels[i], original) { inside(original, kept) }
    }
  }

  (even, squares) = (Scale.even(steps), Scale.squares(steps))
  proof scale.squares_are_under_even_levels(squares, even, steps)
  @hedged(squares, even)
}

// Moves the range at each level of `source` to the matching level of `target`, and those between in
// proportion.
fn Fuzzy.hedged(self, source: Scale, target: Scale) -> Fuzzy {
  proved require source.levels.size == target.levels.size
  claim every i, kept in result.ranges {
    every original: Range {
      if @has_range(result.scale.levels[i], original) {
        (if target.is_under(source) { inside(kept, original) })
          and (if source.is_under(target) { inside(original, kept) })
      }
    }
  }

  refined = @on(@scale.merged(source))
  moved = refined.scale.moved(source, target)

  // A range that moves down meets wider ones, and one that moves up meets narrower ones.
  prove every i, kept in refined.ranges {
    every original: Range {
      if @has_range(moved.levels[i], original) {
        (if target.is_under(source) { inside(kept, original) })
          and (if source.is_under(target) { inside(original, kept) })
      }
    }
  } by {
    if target.is_under(source) {
      @higher_levels_have_inner_ranges(moved.levels[i], original, refined.scale.levels[i], kept)
    }

    if source.is_under(target) {
      @higher_levels_have_inner_ranges(refined.scale.levels[i], kept, moved.levels[i], original)
    }
  }

  Fuzzy { scale: moved, ranges: refined.ranges }
}
