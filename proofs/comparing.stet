// Why a degree is the level where the ranges stop reaching past a limit.

part of fuzzynum

proof fn Fuzzy.ranges_pass_limit_up_to_crossing(
  self,
  step: Int,
  fraction: Ratio,
  crossing: Ratio,
  limit: Ratio,
  counts_tie: Bool,
) {
  require 0 <= step < @ranges.size - 1, is_unit(fraction)
  require is_past(@ranges[step].high, limit, counts_tie),
    not is_past(@ranges[step + 1].high, limit, counts_tie)
  require is_blend(limit, @ranges[step].high, @ranges[step + 1].high, fraction)
  require is_blend(crossing, @scale.levels[step], @scale.levels[step + 1], fraction)
  claim every level: Ratio, found: Range {
    if @has_range(level, found) {
      holds_up_to(crossing, level, is_past(found.high, limit, counts_tie))
    }
  }

  (from, to) = (@scale.levels[step], @scale.levels[step + 1])
  ratio.blend_leaves_start(crossing, from, to, fraction)
  ratio.blend_reaches_end(crossing, from, to, fraction)
  prove every level: Ratio, found: Range, at: Position {
    if @has_range_at(at, level, found) {
      holds_up_to(crossing, level, is_past(found.high, limit, counts_tie))
    }
  } by {
    @scale.position_is_within_step(at, level)
    range.blend_lies_between(found, @ranges[at.step], @ranges[at.step + 1], at.fraction)
    if at.step == step {
      ratio.blends_follow_fractions(level, at.fraction, crossing, fraction, from, to)
      ratio.blends_follow_fractions(
        found.high,
        at.fraction,
        limit,
        fraction,
        @ranges[step].high,
        @ranges[step + 1].high,
      )
    }
  }
}

proof fn Fuzzy.mirror_has_opposite_range(
  self,
  mirror: Fuzzy,
  level: Ratio,
  found: Range,
  opposite: Range,
) {
  require mirror.scale.levels == @scale.levels
  require every i, kept in mirror.ranges {
    is_negation(kept.low, @ranges[i].high) and is_negation(kept.high, @ranges[i].low)
  }

  require @has_range(level, found),
    is_negation(opposite.low, found.high),
    is_negation(opposite.high, found.low)
  claim mirror.has_range(level, opposite)

  prove every at: Position {
    if @has_range_at(at, level, found) { mirror.has_range_at(at, level, opposite) }
  } by {
    (start, end) = (@ranges[at.step], @ranges[at.step + 1])
    (minus_start, minus_end) = (mirror.ranges[at.step], mirror.ranges[at.step + 1])
    ratio.negation_keeps_blends(
      (minus_start.low, minus_end.low, opposite.low),
      (start.high, end.high, found.high),
      at.fraction,
    )
    ratio.negation_keeps_blends(
      (minus_start.high, minus_end.high, opposite.high),
      (start.low, end.low, found.low),
      at.fraction,
    )
  }
}
