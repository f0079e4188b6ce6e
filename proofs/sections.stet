// What follows from the sections that a product or a quotient was drawn through.

part of fuzzynum

spec fn Fuzzy.has_section(
  self,
  operation: Operation,
  other: Fuzzy,
  level: Ratio,
  section: Section,
) -> Bool {
  @has_range(level, section.a) and other.has_range(level, section.b) and section.is_of(operation)
}

spec fn Fuzzy.has_sections(
  self,
  operation: Operation,
  other: Fuzzy,
  levels: [Ratio],
  sections: [Section],
  ranges: [Range],
) -> Bool {
  sections.size == levels.size and ranges.size == levels.size and every i, section in sections {
    @has_section(operation, other, levels[i], section) and ranges[i] == section.outcomes.range
  }
}

proof fn Fuzzy.sections_are_nested(
  self,
  operation: Operation,
  other: Fuzzy,
  levels: [Ratio],
  sections: [Section],
  ranges: [Range],
) {
  require is_rising(levels), @has_sections(operation, other, levels, sections, ranges)
  claim is_nested(ranges)

  prove every i in 0..ranges.size, j in i..ranges.size { inside(ranges[j], ranges[i]) } by {
    (lower, upper) = (sections[i], sections[j])
    @higher_levels_have_inner_ranges(levels[i], lower.a, levels[j], upper.a)
    other.higher_levels_have_inner_ranges(levels[i], lower.b, levels[j], upper.b)
    range.narrower_ranges_give_narrower_outcomes(
      operation,
      ranges[j],
      upper.a,
      upper.b,
      ranges[i],
      lower.a,
      lower.b,
    )
  }
}
