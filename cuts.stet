// An estimate as a list of ranges, one for each level: entering it that way, and reading it back.

part of fuzzynum

// The figures from `low` to `high` are at least as plausible as `level`. Nothing is checked until
// it's given to `Fuzzy.nested`.
pub data Cut { level: Ratio, low: Ratio, high: Ratio }

Cut is Json

pub fn Cut.new(level: any Figure, low: any Figure, high: any Figure) -> Cut fails Problem {
  claim if level.to_ratio() returns x and low.to_ratio() returns a and high.to_ratio() returns b {
    succeeds and result.level == x and result.low == a and result.high == b
  }

  Cut { level: level.to_ratio(), low: low.to_ratio(), high: high.to_ratio() }
}

// Makes an estimate from ranges of your own, in any order. One has to be at level 1. Figures
// outside the widest range are ruled out, so if there's none at level 0, that one is used there
// too.
pub fn Fuzzy.nested(cuts: [Cut]) -> Fuzzy fails Problem {
  // The sort's own claim is about comparisons that return, as all do unless the memory runs out.
  spec can_compare = every a in cuts, b in cuts { a.level.is_below(b.level) returns _ }

  claim if succeeds { make_sense(cuts) }
  claim if make_sense(cuts) and can_compare { succeeds }
  claim if succeeds {
    every cut in cuts { result.keeps(cut) }
  }

  claim if succeeds { result.adds_nothing_to(cuts) }

  var rising = copy cuts
  rising.sort_with((a, b) => a.level.is_below(b.level))
  prove make_sense(rising) == make_sense(cuts)
  prove if every a in cuts, b in cuts { a.level.is_below(b.level) returns _ } {
    is_in_order(rising)
  }

  spec in_order = rising
  widest = rising.first() else fail :no_core

  // This is checked first, so that a refusal names the caller's level and not the added one.
  _ = widest.checked_range()
  if widest.level.sign() > 0 { rising.insert(0, Cut { ..widest, level: Ratio(0) }) }
  proof if in_order[0].level.top() > 0 { level_zero_changes_nothing(in_order, rising) }
  from_rising(rising)
}

fn from_rising(cuts: [Cut]) -> Fuzzy fails Problem {
  proved require cuts.size > 0 and cuts[0].level.is_whole(0)
  claim if succeeds { make_sense(cuts) }
  claim if make_sense(cuts) and is_in_order(cuts) { succeeds }
  claim if succeeds { result.ranges.size == cuts.size }
  claim if succeeds {
    every i, cut in cuts { cut.is_kept_at(i, result.scale.levels, result.ranges) }
  }

  var levels = List<Ratio>(), ranges = List<Range>()
  for at, cut in cuts {
    invariant levels.size == at and ranges.size == at
    invariant is_rising(levels) and is_nested(ranges)
    invariant every i in 0..at { cuts[i].is_kept_at(i, levels, ranges) }

    entered = cut.checked_range()
    if at > 0 {
      if not levels[at - 1].is_below(cut.level) { fail :repeated_level(cut.level) }
      if not entered.is_inside(ranges[at - 1]) { fail :not_nested(cut.level) }
    }

    levels.push(cut.level)
    ranges.push(entered)
  }

  if levels[levels.size - 1].is_below(Ratio(1)) { fail :no_core }
  Fuzzy { scale: Scale.of(levels), ranges }
}

fn Cut.checked_range(self) -> Range fails Problem {
  claim succeeds == (is_unit(@level) and at_most(@low, @high))
  claim if succeeds { result.low == @low and result.high == @high }

  if not @level.is_proportion() { fail :not_a_level(@level) }
  Range.between(@low, @high) else fail :reversed_range(@level)
}

// Returns the ranges that the estimate keeps, from level 0 up to level 1. `Fuzzy.nested` makes the
// same estimate from them.
pub fn Fuzzy.cuts(self) -> List<Cut> {
  claim result.size == @ranges.size
  claim every i, cut in result { cut.is_kept_at(i, @scale.levels, @ranges) }

  List.filled_by(@ranges.size, i => Cut {
    level: @scale.levels[i],
    low: @ranges[i].low,
    high: @ranges[i].high,
  })
}

pub Fuzzy is Shown {
  fn text(self) -> Text {
    if @exact_value() is some(value) { return "{value}" }
    @cuts().map(cut => "{cut.low} to {cut.high} at {cut.level}").join(", ")
  }
}

// Whether the ranges, in whatever order, describe an estimate.
pub spec fn make_sense(cuts: [Cut]) -> Bool {
  (any cut in cuts { cut.level.is_whole(1) })
    and (every cut in cuts { is_unit(cut.level) and at_most(cut.low, cut.high) })
    and every i in 0..cuts.size, j in 0..cuts.size {
      if i != j { cuts[i].surrounds(cuts[j]) or cuts[j].surrounds(cuts[i]) }
    }
}

spec fn Cut.surrounds(self, inner: Cut) -> Bool {
  below(@level, inner.level) and at_most(@low, inner.low) and at_most(inner.high, @high)
}

spec fn is_in_order(cuts: [Cut]) -> Bool {
  every i in 0..cuts.size, j in i..cuts.size { at_most(cuts[i].level, cuts[j].level) }
}

// Whether the estimate has that very range at that level.
pub spec fn Fuzzy.keeps(self, cut: Cut) -> Bool {
  any i in 0..@ranges.size { cut.is_kept_at(i, @scale.levels, @ranges) }
}

// Each range that the estimate keeps is one of these, or else repeats the widest at level 0.
pub spec fn Fuzzy.adds_nothing_to(self, cuts: [Cut]) -> Bool {
  every i in 0..@ranges.size {
    (any cut in cuts { cut.is_kept_at(i, @scale.levels, @ranges) })
      or (i == 0 and @ranges[0] == @ranges[1])
  }
}

spec fn Cut.is_kept_at(self, i: Int, levels: [Ratio], ranges: [Range]) -> Bool {
  0 <= i < min(levels.size, ranges.size)
    and levels[i] == @level
    and ranges[i].low == @low
    and ranges[i].high == @high
}
