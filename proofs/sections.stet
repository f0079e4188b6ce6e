// What follows from the sections that a product or a quotient was drawn through.

part of fuzzynum

spec fn Fuzzy.has_sections(
  self,
  operation: Operation,
  other: Fuzzy,
  levels: [Ratio],
  sections: [Section],
  ranges: [Range],
) -> Bool {
  sections.size == levels.size and ranges.size == levels.size and every i, section in sections {
    @has_section(operation, other, levels[i], section) and ranges[i] == section.outcomes.range
  }
}

proof fn Fuzzy.sections_are_nested(
  self,
  operation: Operation,
  other: Fuzzy,
  levels: [Ratio],
  sections: [Section],
  ranges: [Range],
) {
  require is_rising(levels), @has_sections(operation, other, levels, sections, ranges)
  claim is_nested(ranges)

  prove every i in 0..ranges.size, j in i..ranges.size { inside(ranges[j], ranges[i]) } by {
    (lower, upper) = (sections[i], sections[j])
    @higher_levels_have_inner_ranges(levels[i], lower.a, levels[j], upper.a)
    other.higher_levels_have_inner_ranges(levels[i], lower.b, levels[j], upper.b)
    range.narrower_ranges_give_narrower_outcomes(
      operation,
      ranges[j],
      upper.a,
      upper.b,
      ranges[i],
      lower.a,
      lower.b,
    )
  }
}

proof fn Fuzzy.close_steps_make_a_close_curve(
  self,
  curve: Curve,
  a: Fuzzy,
  b: Fuzzy,
  sections: [Section],
) {
  spec operation = curve.operation
  spec widest = if operation is :divide { a.ranges[0] } else { @ranges[0] }

  require @scale.includes(a.scale), @scale.includes(b.scale), curve.is_measured_by(widest)
  require a.has_sections(operation, b, @scale.levels, sections, @ranges)
  require every i in 1..sections.size { curve.is_close_on_step(sections[i - 1], sections[i]) }

  claim @is_within_allowance(operation, a, b)

  prove every level: Ratio, found: Range, truth: Section, at: Position {
    if @has_range_at(at, level, found) and a.has_section(operation, b, level, truth) {
      ends_are_near(found, truth.outcomes.range, allowance(operation, widest, truth.b))
    }
  } by {
    (lower, upper) = (sections[at.step], sections[at.step + 1])
    a.range_is_a_blend_on_finer_scale(@scale, at, lower.a, upper.a, level, truth.a)
    b.range_is_a_blend_on_finer_scale(@scale, at, lower.b, upper.b, level, truth.b)
    curve.blend_is_close(widest, lower, upper, truth, found, at.fraction)
  }
}

internal proof fn Fuzzy.level_is_within_allowance(
  self,
  operation: Operation,
  a: Fuzzy,
  b: Fuzzy,
  level: Ratio,
  found: Range,
  truth: Section,
) {
  require @is_within_allowance(operation, a, b),
    @has_range(level, found),
    a.has_section(operation, b, level, truth)

  spec widest = if operation is :divide { a.ranges[0] } else { @ranges[0] }

  claim ends_are_near(found, truth.outcomes.range, allowance(operation, widest, truth.b))
}
