// Vague quantities such as "roughly ten", held as nested ranges of plausibility.
//
// Each level of plausibility from 0 to 1 has a range. The one at level 0 has every figure that
// isn't ruled out, and the one at level 1 has those that are fully plausible. All arithmetic is on
// exact fractions.

pub module

import json { Json }
import ./curve { Curve, Section, allowance, ends_are_near, is_product_or_quotient }
import ./figure { Figure }
import ./problem
import ./range { Operation, inside, is_range_blend, same_range, spans_outcomes }
import ./ratio {
  at_most, below, equal, is_difference, is_negation, is_blend, is_sum, is_unit, overshoot,
}
import ./scale { Position, Scale, is_rising }
import ./sheet/sheet { Effort, Rule, Sheet, Span }

part shapes
part cuts
part arithmetic
part comparing
part hedges
part reducing
part formulas, layout, working, drawing, swings
part proofs/fuzzynum
part proofs/between, proofs/sections
part proofs/comparing, proofs/hedges

pub type Direction = ratio.Direction
pub type Problem = problem.Problem
pub type Range = range.Range
pub type Ratio = ratio.Ratio
pub type Steps = scale.Steps

// A product, a quotient or a hedge has curved sides, which are drawn in this many straight steps
// unless the caller asks for more or fewer.
pub const default_steps: Steps = 10

// A vague quantity. It keeps a range for each level of its scale, and between two of those levels,
// the range's ends move in straight lines.
pub type Fuzzy { scale: Scale, ranges: List<Range> }
  claim @ranges.size == @scale.levels.size
  claim is_nested(@ranges)

// Returns the outermost range, beyond which every figure is ruled out.
pub fn Fuzzy.support(self) -> Range { @ranges[0] }

// Returns the innermost range, whose figures are fully plausible.
pub fn Fuzzy.core(self) -> Range { @ranges[@ranges.size - 1] }

// Returns the figure if there's no vagueness at all, and otherwise none.
pub fn Fuzzy.exact_value(self) -> Ratio? {
  claim (result is not none) == equal(@ranges[0].low, @ranges[0].high)
  claim if result is some(value) { value == @ranges[0].low }

  if @ranges[0].low.is_below(@ranges[0].high) { none } else { @ranges[0].low }
}

// Returns the range of the figures that are at least this plausible. The level can be any from 0 to
// 1.
pub fn Fuzzy.range_at(self, level: any Figure) -> Range fails Problem {
  claim if level.to_ratio() returns x {
    succeeds == is_unit(x) and if succeeds { @has_range(x, result) }
  }

  exact = level.to_ratio()
  if not exact.is_proportion() { fail Problem.not_a_level(exact) }
  @cut(exact)
}

fn Fuzzy.cut(self, level: Ratio) -> Range {
  proved require is_unit(level)
  claim @has_range(level, result)

  position = @scale.locate(level)
  @ranges[position.step].toward(@ranges[position.step + 1], position.fraction)
}

// Returns both estimates, each with a range for every level that either of them has. Neither one
// changes its meaning. Arithmetic and comparison do this for themselves.
pub fn Fuzzy.aligned_with(self, other: Fuzzy) -> (Fuzzy, Fuzzy) {
  claim result.0.scale.levels == result.1.scale.levels
  claim result.0.scale.includes(@scale) and result.0.scale.includes(other.scale)
  claim result.0.is_taken_from(self) and result.1.is_taken_from(other)
  claim result.0.matches(self) and result.1.matches(other)

  shared_scale = @scale.merged(other.scale)
  (@on(shared_scale), other.on(shared_scale))
}

// Whether the two have the same range at every level, whichever levels they keep.
pub fn Fuzzy.is_same_as(self, other: Fuzzy) -> Bool {
  // proved.stet has the converse.
  claim if @matches(other) { result }

  (a, b) = @aligned_with(other)
  a.has_ranges_of(b)
}

// This compares values, since `==` relies on lowest terms, which aren't proved.
fn Fuzzy.has_ranges_of(self, other: Fuzzy) -> Bool {
  proved require @scale.levels == other.scale.levels
  claim result == every i, kept in @ranges { same_range(kept, other.ranges[i]) }
  claim if result { @matches(other) }

  for i, kept in @ranges {
    invariant every k in 0..i { same_range(@ranges[k], other.ranges[k]) }

    if not (kept.is_inside(other.ranges[i]) and other.ranges[i].is_inside(kept)) { return false }
  }

  proof @same_kept_ranges_match(other)
  true
}

// Returns the estimate's ranges at these levels.
fn Fuzzy.on(self, onto: Scale) -> Fuzzy {
  claim result.scale.levels == onto.levels and result.is_taken_from(self)
  claim if onto.includes(@scale) { result.matches(self) }

  ranges = onto.levels.map(level => @cut(level))
  prove every i in 0..ranges.size, j in i..ranges.size { inside(ranges[j], ranges[i]) } by {
    @higher_levels_have_inner_ranges(onto.levels[i], ranges[i], onto.levels[j], ranges[j])
  }

  taken = Fuzzy { scale: onto, ranges }
  proof if onto.includes(@scale) { @finer_estimate_matches(taken) }
  taken
}

// The terms that claims use.

spec fn is_nested(ranges: [Range]) -> Bool {
  every i in 0..ranges.size, j in i..ranges.size { inside(ranges[j], ranges[i]) }
}

pub spec fn Fuzzy.is_vague(self) -> Bool { below(@ranges[0].low, @ranges[0].high) }

// Whether the estimate is this whole number, with no vagueness.
pub spec fn Fuzzy.is_whole(self, whole: Int) -> Bool {
  @ranges[0].low.is_whole(whole) and @ranges[0].high.is_whole(whole)
}

// Whether this is the estimate's range at the level, which needn't be one that it keeps.
pub spec fn Fuzzy.has_range(self, level: Ratio, found: Range) -> Bool {
  opaque
  any position: Position { @has_range_at(position, level, found) }
}

spec fn Fuzzy.has_range_at(self, position: Position, level: Ratio, found: Range) -> Bool {
  @scale.is_at(position, level)
    and is_range_blend(found, @ranges[position.step], @ranges[position.step + 1], position.fraction)
}

// Each range that this estimate keeps is the original's at that level.
pub spec fn Fuzzy.is_taken_from(self, original: Fuzzy) -> Bool {
  every i, kept in @ranges { original.has_range(@scale.levels[i], kept) }
}

// The two have the same range at every level from 0 to 1.
pub spec fn Fuzzy.matches(self, other: Fuzzy) -> Bool {
  opaque
  every level: Ratio, ours: Range, theirs: Range {
    if @has_range(level, ours) and other.has_range(level, theirs) { same_range(ours, theirs) }
  }
}
