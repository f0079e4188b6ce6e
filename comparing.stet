// How possible and how certain it is that one estimate exceeds another.

part of fuzzynum

// How far a statement holds. Each degree is from 0 to 1. The possibility is the plausibility of the
// most plausible figures that make it true, and the certainty is 1 minus that of the most plausible
// ones that make it false.
pub type Degrees { pub readonly certainty: Ratio, pub readonly possibility: Ratio }
  claim is_unit(@certainty) and is_unit(@possibility)
  claim at_most(@certainty, @possibility)

Degrees is Equal

pub Degrees is Shown {
  fn text(self) -> Text { "certainty {@certainty}, possibility {@possibility}" }
}

// How far this quantity is greater than the other. A tie doesn't count.
pub fn Fuzzy.exceeds(self, other: Fuzzy) -> Degrees {
  @sub(other).degrees_above_zero(counts_tie: false)
}

// How far this quantity is greater than the other, or equal to it.
pub fn Fuzzy.at_least(self, other: Fuzzy) -> Degrees {
  @sub(other).degrees_above_zero(counts_tie: true)
}

// Returns how plausible the figure is, from 0 to 1.
pub fn Fuzzy.plausibility_of(self, figure: any Figure) -> Ratio fails Problem {
  claim if succeeds { is_unit(result) }

  exact = figure.to_ratio()
  if exact.is_below(@core().low) {
    return @neg().possibility_above(exact.neg(), counts_tie: true)
  }

  @possibility_above(exact, counts_tie: true)
}

fn Fuzzy.degrees_above_zero(self, counts_tie: Bool) -> Degrees {
  // The opposite of "above 0" is "below 0 or tied with it", and the other way around.
  zero = Ratio(0)
  mirrored = @neg()
  doubt = mirrored.possibility_above(zero, not counts_tie)

  // A fully plausible figure is on one side or the other, so either the possibility or the doubt
  // is 1.
  spec top = @ranges.size - 1
  prove is_past(@ranges[top].high, zero, counts_tie)
    or is_past(mirrored.ranges[top].high, zero, not counts_tie)
  Degrees { certainty: doubt.complement(), possibility: @possibility_above(zero, counts_tie) }
}

// Returns the level up to which the ranges reach past the limit, or 0 if none does.
fn Fuzzy.possibility_above(self, limit: Ratio, counts_tie: Bool) -> Ratio {
  claim is_unit(result)
  claim if is_past(@ranges[@ranges.size - 1].high, limit, counts_tie) { result.is_whole(1) }
  claim if not is_past(@ranges[0].high, limit, counts_tie) { result.is_whole(0) }

  first_short =
    @ranges.find_where(kept => not reaches(kept.high, limit, counts_tie)) else return Ratio(1)
  if first_short == 0 { return Ratio(0) }

  step = first_short - 1
  fraction = limit.progress(@ranges[step].high, @ranges[first_short].high)
  proof {
    ratio.blend_leaves_start(limit, @ranges[step].high, @ranges[first_short].high, fraction)
    ratio.blend_reaches_end(limit, @ranges[step].high, @ranges[first_short].high, fraction)
  }

  @scale.level_at(Position { step, fraction })
}

fn reaches(end: Ratio, limit: Ratio, counts_tie: Bool) -> Bool {
  claim result == is_past(end, limit, counts_tie)

  if counts_tie { not end.is_below(limit) } else { limit.is_below(end) }
}

spec fn is_past(end: Ratio, limit: Ratio, counts_tie: Bool) -> Bool {
  if counts_tie { at_most(limit, end) } else { below(limit, end) }
}
