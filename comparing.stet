// How possible and how certain it is that one estimate or formula exceeds another.

part of fuzzynum

// How far a statement holds. Each degree is from 0 to 1. The possibility is the plausibility of the
// most plausible figures that make it true, and the certainty is 1 minus that of the most plausible
// ones that make it false.
pub type Degrees { pub readonly certainty: Ratio, pub readonly possibility: Ratio }
  claim is_unit(@certainty) and is_unit(@possibility)
  claim at_most(@certainty, @possibility)

Degrees is Equal

pub Degrees is Shown {
  fn text(self) -> Text { "certainty {@certainty}, possibility {@possibility}" }
}

// How far this quantity is greater than the other. A tie doesn't count. What the degrees are is
// claimed in proved.stet.
pub fn Fuzzy.exceeds(self, other: Fuzzy) -> Degrees {
  @sub(other).degrees_above_zero(counts_tie: false)
}

// How far this quantity is greater than the other, or equal to it.
pub fn Fuzzy.at_least(self, other: Fuzzy) -> Degrees {
  @sub(other).degrees_above_zero(counts_tie: true)
}

// How far this formula is greater than the other, when each input takes the same figure in both.
// The degrees are those of their difference against 0, so this fails if that's refused.
pub fn Formula.exceeds(self, other: Formula, steps: Steps = default_steps) -> Degrees
    fails Problem {
  @sub(other).work_out(steps).estimate.degrees_above_zero(counts_tie: false)
}

// The same, but a tie counts.
pub fn Formula.at_least(self, other: Formula, steps: Steps = default_steps) -> Degrees
    fails Problem {
  @sub(other).work_out(steps).estimate.degrees_above_zero(counts_tie: true)
}

// Returns how plausible the figure is, from 0 to 1.
pub fn Fuzzy.plausibility_of(self, figure: any Figure) -> Ratio fails Problem {
  claim if succeeds { is_unit(result) }
  claim if figure.to_ratio() returns x {
    succeeds and every level: Ratio, found: Range {
      if @has_range(level, found) { holds_up_to(result, level, found.holds(x)) }
    }
  }

  @plausibility_at(figure.to_ratio())
}

fn Fuzzy.plausibility_at(self, figure: Ratio) -> Ratio {
  claim is_unit(result)
  claim every level: Ratio, found: Range {
    if @has_range(level, found) { holds_up_to(result, level, found.holds(figure)) }
  }

  // Every range has the core, so only its end on the figure's side can leave the figure out.
  prove every level: Ratio, found: Range {
    if @has_range(level, found) { inside(@ranges[@ranges.size - 1], found) }
  } by {
    @all_ranges_have_core(level, found)
  }

  if figure.is_below(@core().low) { return @possibility_below(figure, counts_tie: true) }
  @possibility_above(figure, counts_tie: true)
}

fn Fuzzy.degrees_above_zero(self, counts_tie: Bool) -> Degrees {
  claim every level: Ratio, found: Range {
    if @has_range(level, found) {
      if counts_tie {
        result.agree_with(level, found.high.top() >= 0, found.low.top() < 0)
      } else {
        result.agree_with(level, found.high.top() > 0, found.low.top() <= 0)
      }
    }
  }

  // The opposite of "above 0" is "below 0 or tied with it", and the other way around. A fully
  // plausible figure is on one side or the other, so either the possibility or the doubt is 1.
  zero = Ratio(0)
  doubt = @possibility_below(zero, not counts_tie)
  certainty = doubt.complement()
  prove every level: Ratio {
    ratio.sum_over_one(level, certainty).sign()
      == if below(level, doubt) { -1 } else { Int(below(doubt, level)) }
  } by {
    ratio.complement_adds_to_one(level, certainty, doubt)
  }

  Degrees { certainty, possibility: @possibility_above(zero, counts_tie) }
}

// Returns the level up to which the ranges reach under the limit, or 0 if none does.
fn Fuzzy.possibility_below(self, limit: Ratio, counts_tie: Bool) -> Ratio {
  claim is_unit(result)
  claim if is_past(limit, @ranges[@ranges.size - 1].low, counts_tie) { result.is_whole(1) }
  claim every level: Ratio, found: Range {
    if @has_range(level, found) {
      holds_up_to(result, level, is_past(limit, found.low, counts_tie))
    }
  }

  mirrored = @neg()
  possibility = mirrored.possibility_above(limit.neg(), counts_tie)
  prove every level: Ratio, found: Range {
    if @has_range(level, found) {
      holds_up_to(possibility, level, is_past(limit, found.low, counts_tie))
    }
  } by {
    @mirror_has_opposite_range(mirrored, level, found, found.neg())
  }

  possibility
}

// Returns the level up to which the ranges reach past the limit, or 0 if none does.
fn Fuzzy.possibility_above(self, limit: Ratio, counts_tie: Bool) -> Ratio {
  claim is_unit(result)
  claim if is_past(@ranges[@ranges.size - 1].high, limit, counts_tie) { result.is_whole(1) }
  claim if not is_past(@ranges[0].high, limit, counts_tie) { result.is_whole(0) }
  claim every level: Ratio, found: Range {
    if @has_range(level, found) {
      holds_up_to(result, level, is_past(found.high, limit, counts_tie))
    }
  }

  prove every level: Ratio, found: Range {
    if @has_range(level, found) {
      is_unit(level) and inside(@ranges[@ranges.size - 1], found) and inside(found, @ranges[0])
    }
  } by {
    @all_ranges_have_core(level, found)
    @support_has_all_ranges(level, found)
  }

  first_short =
    @ranges.find_where(kept => not reaches(kept.high, limit, counts_tie)) else return Ratio(1)
  if first_short == 0 { return Ratio(0) }

  step = first_short - 1
  fraction = limit.progress(@ranges[step].high, @ranges[first_short].high)
  proof {
    ratio.blend_leaves_start(limit, @ranges[step].high, @ranges[first_short].high, fraction)
    ratio.blend_reaches_end(limit, @ranges[step].high, @ranges[first_short].high, fraction)
  }

  position = Position { step, fraction }
  crossing = @scale.level_at(position)
  proof @ranges_pass_limit_up_to_crossing(step, position.fraction, crossing, limit, counts_tie)
  crossing
}

fn reaches(end: Ratio, limit: Ratio, counts_tie: Bool) -> Bool {
  claim result == is_past(end, limit, counts_tie)

  if counts_tie { not end.is_below(limit) } else { limit.is_below(end) }
}

spec fn is_past(end: Ratio, limit: Ratio, counts_tie: Bool) -> Bool {
  if counts_tie { at_most(limit, end) } else { below(limit, end) }
}

// Something holds at the levels under this degree, and not at those over it.
pub spec fn holds_up_to(degree: Ratio, level: Ratio, holds: Bool) -> Bool {
  (if below(level, degree) { holds }) and if below(degree, level) { not holds }
}

// The ranges let the statement be true up to the level of its possibility, and false up to 1 minus
// its certainty.
pub spec fn Degrees.agree_with(self, level: Ratio, may_be_true: Bool, may_be_false: Bool) -> Bool {
  holds_up_to(@possibility, level, may_be_true)
    and (if ratio.sum_over_one(level, @certainty) < 0 { may_be_false })
    and if ratio.sum_over_one(level, @certainty) > 0 { not may_be_false }
}
