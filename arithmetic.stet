// Arithmetic, level by level. The two sides vary independently, even if they're the same estimate,
// so x - x is only 0 if x is exact.

part of fuzzynum

pub fn Fuzzy.add(self, other: Fuzzy) -> Fuzzy {
  claim result.combines(:add, self, other) and result.always_combines(:add, self, other)
  claim result.scale.includes(@scale) and result.scale.includes(other.scale)
  claim result.scale.comes_from(@scale, other.scale)

  @combine(:add, other, @scale.merged(other.scale))
}

pub fn Fuzzy.sub(self, other: Fuzzy) -> Fuzzy {
  claim result.combines(:subtract, self, other) and result.always_combines(:subtract, self, other)
  claim result.scale.includes(@scale) and result.scale.includes(other.scale)
  claim result.scale.comes_from(@scale, other.scale)

  @combine(:subtract, other, @scale.merged(other.scale))
}

pub fn Fuzzy.neg(self) -> Fuzzy {
  claim result.scale.levels == @scale.levels
  claim every i, kept in result.ranges {
    is_negation(kept.low, @ranges[i].high) and is_negation(kept.high, @ranges[i].low)
  }

  Fuzzy { scale: @scale, ranges: @ranges.map(kept => kept.neg()) }
}

// The product of two vague estimates has curved sides, so it also gets a level at each of `steps`
// equal steps, and more where it bends too much for those. It's exact at the levels that it keeps.
// Between them, each end is off by at most 1% of the largest size in the product's widest range.
pub fn Fuzzy.mul(self, other: Fuzzy, steps: Steps = default_steps) -> Fuzzy {
  claim result.combines(:multiply, self, other)
  claim result.scale.includes(@scale) and result.scale.includes(other.scale)
  claim if @is_vague() and other.is_vague() {
    result.scale.has_steps(steps) and result.is_within_allowance(:multiply, self, other)
  } else {
    result.scale.comes_from(@scale, other.scale)
  }

  shared_scale = @scale.merged(other.scale)
  if @is_exact() or other.is_exact() { return @combine(:multiply, other, shared_scale) }
  @follow_curve(:multiply, other, shared_scale.with_steps(steps))
}

// A vague divisor gives curved sides, and `steps` is as in `mul`. At any level, each end is off by
// at most 1% of the largest size in this estimate's widest range, over the smallest size in the
// divisor's range at that level. This fails if the divisor's widest range has 0, even at an end,
// since no range could hold the quotients.
pub fn Fuzzy.div(self, divisor: Fuzzy, steps: Steps = default_steps) -> Fuzzy fails Problem {
  claim fails == divisor.ranges[0].holds_zero()
  claim if succeeds { result.combines(:divide, self, divisor) }
  claim if succeeds {
    result.scale.includes(@scale) and result.scale.includes(divisor.scale)
  }

  claim if succeeds {
    if divisor.is_vague() {
      result.scale.has_steps(steps) and result.is_within_allowance(:divide, self, divisor)
    } else {
      result.scale.comes_from(@scale, divisor.scale)
    }
  }

  if divisor.support().has(Ratio(0)) { fail :divisor_may_be_zero }
  shared_scale = @scale.merged(divisor.scale)
  if divisor.is_exact() { return @combine(:divide, divisor, shared_scale) }
  @follow_curve(:divide, divisor, shared_scale.with_steps(steps))
}

fn Fuzzy.is_exact(self) -> Bool { @exact_value() is not none }

fn Fuzzy.combine(self, operation: Operation, other: Fuzzy, onto: Scale) -> Fuzzy {
  proved require not (operation is :divide and other.ranges[0].holds_zero())
  claim result.combines(operation, self, other) and result.scale.levels == onto.levels
  claim if operation is :add | :subtract and onto.includes(@scale) and onto.includes(other.scale) {
    result.always_combines(operation, self, other)
  }

  a = @on(onto).ranges
  b = other.on(onto).ranges
  prove every i, kept in b { not (operation is :divide and kept.holds_zero()) } by {
    other.support_has_all_ranges(onto.levels[i], kept)
  }

  ranges = List.filled_by(a.size, i => a[i].apply(operation, b[i]))
  prove every i in 0..ranges.size, j in i..ranges.size { inside(ranges[j], ranges[i]) } by {
    range.narrower_ranges_give_narrower_outcomes(
      operation,
      ranges[j],
      a[j],
      b[j],
      ranges[i],
      a[i],
      b[i],
    )
  }

  combined = Fuzzy { scale: onto, ranges }
  proof if operation is :add | :subtract and onto.includes(@scale) and onto.includes(other.scale) {
    combined.sums_are_right_between_levels(operation, self, a, other, b)
  }

  combined
}

// Multiplies or divides at each of these levels, and halves any step that's too far from the curve.
// Halving gives different results many of the same levels, so a sum of them doesn't have too many.
fn Fuzzy.follow_curve(self, operation: Operation, other: Fuzzy, onto: Scale) -> Fuzzy {
  proved require is_product_or_quotient(operation, other.ranges[0])
  claim result.combines(operation, self, other) and result.scale.includes(onto)
  claim if onto.includes(@scale) and onto.includes(other.scale) {
    result.is_within_allowance(operation, self, other)
  }

  var levels: List<Ratio> = [onto.levels[0]]
  var lower = @section(operation, other, levels[0])
  var ranges: List<Range> = [lower.outcomes.range]
  spec var sections: List<Section> = [lower]
  spec widest = ranges[0]
  curve = Curve(operation, if operation is :divide { @support() } else { ranges[0] })

  // The levels still to reach, with the next one last.
  var pending = onto.levels[1..].reversed()
  while pending.last() is some(level) {
    invariant scale.is_partway(levels, pending, onto)
    invariant @has_sections(operation, other, levels, sections, ranges)
    invariant lower == sections[sections.size - 1] and ranges[0] == widest
    invariant every i in 1..sections.size { curve.is_close_on_step(sections[i - 1], sections[i]) }

    upper = @section(operation, other, level)

    // Both sides' ranges narrow from one section to the next.
    proof @higher_levels_have_inner_ranges(levels[levels.size - 1], lower.a, level, upper.a)
    proof other.higher_levels_have_inner_ranges(levels[levels.size - 1], lower.b, level, upper.b)
    if curve.is_nearly_straight(lower, upper) {
      levels.push(level)
      ranges.push(upper.outcomes.range)
      spec sections = sections + [upper]
      lower = upper
      _ = pending.pop()
    } else {
      middle = levels[levels.size - 1].halfway_to(level)
      pending.push(middle)
    }
  }

  proof @sections_are_nested(operation, other, levels, sections, ranges)
  drawn = Fuzzy { scale: Scale.of(levels), ranges }
  proof if onto.includes(@scale) and onto.includes(other.scale) {
    drawn.close_steps_make_a_close_curve(curve, self, other, sections)
  }

  drawn
}

fn Fuzzy.section(self, operation: Operation, other: Fuzzy, level: Ratio) -> Section {
  proved require is_unit(level), is_product_or_quotient(operation, other.ranges[0])
  claim @has_section(operation, other, level, result)

  of_other = other.cut(level)
  proof other.support_has_all_ranges(level, of_other)
  Section(operation, @cut(level), of_other)
}

// At each level that this estimate keeps, its range spans the outcomes of a's and b's ranges there.
internal spec fn Fuzzy.combines(self, operation: Operation, a: Fuzzy, b: Fuzzy) -> Bool {
  every i, level in @scale.levels {
    any of_a: Range, of_b: Range {
      a.has_range(level, of_a)
        and b.has_range(level, of_b)
        and spans_outcomes(@ranges[i], operation, of_a, of_b)
    }
  }
}

// The same, at every level from 0 to 1.
internal spec fn Fuzzy.always_combines(self, operation: Operation, a: Fuzzy, b: Fuzzy) -> Bool {
  opaque
  every level: Ratio, found: Range, of_a: Range, of_b: Range {
    if @has_range(level, found) and a.has_range(level, of_a) and b.has_range(level, of_b) {
      spans_outcomes(found, operation, of_a, of_b)
    }
  }
}

// At every level from 0 to 1, each end is within its allowance of the true one.
internal spec fn Fuzzy.is_within_allowance(self, operation: Operation, a: Fuzzy, b: Fuzzy) -> Bool {
  opaque
  widest = if operation is :divide { a.ranges[0] } else { @ranges[0] }
  every level: Ratio, found: Range, truth: Section {
    if @has_range(level, found) and a.has_section(operation, b, level, truth) {
      ends_are_near(found, truth.outcomes.range, allowance(operation, widest, truth.b))
    }
  }
}

// The section has the two sides' ranges at the level, and what they truly come to.
spec fn Fuzzy.has_section(
  self,
  operation: Operation,
  other: Fuzzy,
  level: Ratio,
  section: Section,
) -> Bool {
  @has_range(level, section.a) and other.has_range(level, section.b) and section.is_of(operation)
}
