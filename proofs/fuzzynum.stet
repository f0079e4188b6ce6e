// Why ranges are nested at every level, and not just at those that an estimate keeps, and what
// follows from that.

part of fuzzynum

pub proof fn Fuzzy.higher_levels_have_inner_ranges(
  self,
  lower: Ratio,
  outer: Range,
  higher: Ratio,
  inner: Range,
) {
  require @has_range(lower, outer), @has_range(higher, inner), at_most(lower, higher)
  claim inside(inner, outer)

  prove every a: Position, b: Position {
    if @has_range_at(a, lower, outer) and @has_range_at(b, higher, inner) { inside(inner, outer) }
  } by {
    @scale.positions_follow_levels(b, higher, a, lower)
    range.blend_lies_between(outer, @ranges[a.step], @ranges[a.step + 1], a.fraction)
    range.blend_lies_between(inner, @ranges[b.step], @ranges[b.step + 1], b.fraction)
    if a.step == b.step {
      start = @ranges[a.step]
      end = @ranges[a.step + 1]
      ratio.blends_follow_fractions(
        inner.low, b.fraction, outer.low, a.fraction, start.low, end.low,
      )
      ratio.blends_follow_fractions(
        outer.high, a.fraction, inner.high, b.fraction, start.high, end.high,
      )
    }
  }
}

proof fn Fuzzy.each_level_has_one_range(self, level: Ratio, found: Range, again: Range) {
  require @has_range(level, found), @has_range(level, again)
  claim same_range(found, again)

  @higher_levels_have_inner_ranges(level, found, level, again)

  // And the other way around.
  @higher_levels_have_inner_ranges(level, again, level, found)
}

proof fn Fuzzy.kept_level_has_kept_range(self, i: Int, level: Ratio, found: Range) {
  require 0 <= i < @ranges.size, equal(level, @scale.levels[i]), @has_range(level, found)
  claim same_range(found, @ranges[i])

  prove every at: Position {
    if @has_range_at(at, level, found) { same_range(found, @ranges[i]) }
  } by {
    @scale.position_is_within_step(at, level)
    range.blend_lies_between(found, @ranges[at.step], @ranges[at.step + 1], at.fraction)
  }
}

internal proof fn Fuzzy.end_levels_have_end_ranges(self, level: Ratio, found: Range) {
  require @has_range(level, found)
  claim if level.is_whole(0) { same_range(found, @ranges[0]) }
  claim if level.is_whole(1) { same_range(found, @ranges[@ranges.size - 1]) }

  if level.is_whole(0) { @kept_level_has_kept_range(0, level, found) }

  // The same goes for the last level.
  if level.is_whole(1) { @kept_level_has_kept_range(@ranges.size - 1, level, found) }
}

proof fn Fuzzy.equal_levels_have_one_range(self, level: Ratio, again: Ratio, found: Range) {
  require @has_range(level, found), equal(level, again)
  claim @has_range(again, found)

  prove every at: Position {
    if @has_range_at(at, level, found) { @has_range_at(at, again, found) }
  }
}

internal proof fn Fuzzy.support_has_all_ranges(self, level: Ratio, found: Range) {
  require @has_range(level, found)
  claim inside(found, @ranges[0])

  prove every at: Position {
    if @has_range_at(at, level, found) { inside(found, @ranges[0]) }
  } by {
    range.blend_lies_between(found, @ranges[at.step], @ranges[at.step + 1], at.fraction)
  }
}

proof fn Fuzzy.all_ranges_have_core(self, level: Ratio, found: Range) {
  require @has_range(level, found)
  claim inside(@ranges[@ranges.size - 1], found) and is_unit(level)

  prove every at: Position {
    if @has_range_at(at, level, found) {
      inside(@ranges[@ranges.size - 1], found) and is_unit(level)
    }
  } by {
    @scale.position_is_within_step(at, level)
    range.blend_lies_between(found, @ranges[at.step], @ranges[at.step + 1], at.fraction)
  }
}

internal proof fn Fuzzy.wholes_stay_exact(
  self,
  operation: Operation,
  a: Fuzzy,
  m: Int,
  b: Fuzzy,
  n: Int,
) {
  require @combines(operation, a, b), a.is_whole(m), b.is_whole(n)
  require operation is not :divide
  claim @is_whole(range.whole_outcome(operation, m, n))

  prove every of_a: Range, of_b: Range {
    if a.has_range(@scale.levels[0], of_a)
        and b.has_range(@scale.levels[0], of_b)
        and spans_outcomes(@ranges[0], operation, of_a, of_b) {
      @is_whole(range.whole_outcome(operation, m, n))
    }
  } by {
    a.support_has_all_ranges(@scale.levels[0], of_a)
    b.support_has_all_ranges(@scale.levels[0], of_b)
    range.whole_ranges_stay_whole(@ranges[0], operation, of_a, m, of_b, n)
  }
}

proof fn level_zero_changes_nothing(cuts: [Cut], extended: [Cut]) {
  require cuts.size > 0, cuts[0].level.top() > 0
  require extended.size == cuts.size + 1, every i, cut in cuts { extended[i + 1] == cut }
  require extended[0].level.is_whole(0),
    extended[0].low == cuts[0].low,
    extended[0].high == cuts[0].high
  require is_unit(cuts[0].level)
  claim if make_sense(extended) { make_sense(cuts) }
  claim if make_sense(cuts) and is_in_order(cuts) { make_sense(extended) and is_in_order(extended) }
  claim every cut in cuts {
    any kept in extended { kept == cut }
  }

  prove every i in 1..extended.size { extended[i] == cuts[i - 1] }
}

internal proof fn Fuzzy.cut_spans_outcomes(
  self,
  i: Int,
  cut: Cut,
  operation: Operation,
  a: Fuzzy,
  of_a: Range,
  b: Fuzzy,
  of_b: Range,
) {
  require @combines(operation, a, b), cut.is_kept_at(i, @scale.levels, @ranges)
  require a.has_range(cut.level, of_a), b.has_range(cut.level, of_b)
  claim inside(of_b, b.ranges[0])
  claim every x: Ratio, y: Ratio, outcome: Ratio {
    if of_a.holds(x) and of_b.holds(y) and range.is_outcome(outcome, operation, x, y) {
      @ranges[i].holds(outcome)
    }
  }

  b.support_has_all_ranges(cut.level, of_b)
  prove every first: Range, second: Range {
    if a.has_range(cut.level, first) and b.has_range(cut.level, second) {
      same_range(first, of_a) and same_range(second, of_b)
    }
  } by {
    a.each_level_has_one_range(cut.level, first, of_a)

    // The same goes for the other side.
    b.each_level_has_one_range(cut.level, second, of_b)
  }
}
