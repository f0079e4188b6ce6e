// A formula at one level, laid out like a column of a spreadsheet. Each cell is either given or
// derived from two earlier ones, and the last is the answer.

import ../problem { Problem }
import ../range { Operation, Range }
import ../ratio { Ratio }

part factoring, isolating, curvature
part search/search, search/settling, search/pinning, search/slopes
part search/quotients, search/trials, search/powers, search/halving

// Every sheet starts with a cell for 1, so that factoring can use it and move no other. Nothing
// else uses that cell.
const place_of_one: Size = 0

// How a cell is derived from the cells at two earlier places.
pub data Rule { operation: Operation, left: Size, right: Size }

// A cell is the rule and the range at one place. A given cell has no rule. A range holds all that
// its cell can come to when each given cell takes one figure from its own.
//
// The rules have a list to themselves because many passes read little else. In one list with the
// ranges, the swings of a long bill take twice as long.
pub type Sheet {
  rules: List<Rule?>,
  ranges: List<Range>,

  // A rough sheet rounds long fractions outward as it goes, so it's quick, but never exact.
  is_rough: Bool,
}
  claim are_sound(@rules, @ranges)

pub fn Sheet.new() -> Sheet {
  Sheet { rules: [none], ranges: [Range.only(Ratio(1))], is_rough: false }
}

// Returns the new cell's place.
pub fn Sheet.add_given(edit self, take range: Range) -> Size { @push(none, range) }

// Returns the new cell's place. If its divisor's range has 0, that may only be because each use of
// a cell was left to vary separately, so the divisor is searched and narrowed. This fails if that
// doesn't clear it of 0.
pub fn Sheet.add_derived(edit self, rule: Rule) -> Size fails Problem {
  if @divides_by_zero(rule) {
    span = @part_for(rule.right).span(:thorough)
    self = @narrowed([(rule.right, span.range)])
  }

  @add_plainly(rule) else fail :divisor_may_be_zero
}

// The same, with no search. Returns none if the divisor's range has 0.
fn Sheet.add_plainly(edit self, rule: Rule) -> Size? {
  if @divides_by_zero(rule) { return none }
  @push(rule, @range_by(rule))
}

fn Sheet.push(edit self, rule: Rule?, take range: Range) -> Size {
  require if rule is some(known) { known.is_before(@rules.size) }
  proved require if rule is some(known) { known.is_safe_in(@ranges) }

  @rules.push(rule)
  @ranges.push(range)
  @rules.size - 1
}

pub fn Sheet.divides_by_zero(self, rule: Rule) -> Bool {
  rule.operation is :divide and @ranges[rule.right].has(Ratio(0))
}

// Returns the sheet with each use of a cell varying separately, or none if that puts 0 in a
// divisor. It's the same sheet, unless a divisor had to be cleared of 0.
pub fn Sheet.separately(self) -> Sheet? {
  var sheet = Sheet { rules: [], ranges: [], is_rough: @is_rough }
  for place, range in @ranges {
    _ = if @rules[place] is some(rule) {
      try sheet.add_plainly(rule)
    } else {
      sheet.add_given(range)
    }
  }

  sheet
}

// Returns a sheet whose answer is this cell, with just the cells that it comes from.
fn Sheet.part_for(self, last: Size) -> Sheet {
  var is_used = List.filled(last + 1, false)
  is_used[place_of_one] = true
  is_used[last] = true
  for place in reverse 0..last + 1 {
    invariant every k in place..=last {
      if is_used[k] and @rules[k] is some(rule) { is_used[rule.right] }
    }

    if is_used[place] and @rules[place] is some(rule) {
      is_used[rule.left] = true
      is_used[rule.right] = true
    }
  }

  var part = Sheet { rules: [], ranges: [], is_rough: @is_rough }, places = List<Size>()
  for place in 0..=last {
    invariant places.size == place
    invariant every k in 0..place {
      if is_used[k] {
        places[k] < part.ranges.size and part.ranges[places[k]] == @ranges[k]
      }
    }

    places.push(part.rules.size)
    if is_used[place] {
      _ = part.push(@rules[place].map(rule => rule.moved(places)), @ranges[place])
    }
  }

  part
}

fn Rule.is_before(self, place: Int) -> Bool { @left < place and @right < place }

// Returns the rule for when each cell has moved to the place that's listed at its old one.
pub fn Rule.moved(self, places: [Size]) -> Rule {
  Rule { ..self, left: places[@left], right: places[@right] }
}

// Returns what the rule's two sides come to, if they vary separately.
fn Sheet.range_by(self, rule: Rule) -> Range {
  proved require rule.is_safe_in(@ranges)

  @ranges[rule.left].apply(rule.operation, @ranges[rule.right])
}

pub fn Sheet.answer(self) -> Range { @ranges[@ranges.size - 1] }

// Returns the sheet with some cells narrowed to these ranges, and the later ones worked out again.
// No cell gets any wider, so a divisor that's clear of 0 stays so.
pub fn Sheet.narrowed(take self, changes: [(Size, Range)]) -> Sheet {
  var first = @rules.size
  for (place, narrower) in changes {
    @narrow(place, narrower)
    first = min(first, place)
  }

  @work_out_from(first)
  self
}

fn Sheet.work_out_from(edit self, first: Size) {
  for place in first..@rules.size {
    if @live_rule(place) is some(rule) { @narrow(place, @kept(@range_by(rule))) }
  }
}

fn Sheet.fixed(self, place: Size, figure: Ratio) -> Sheet {
  (copy self).narrowed([(place, Range.only(figure))])
}

fn Sheet.narrow(edit self, place: Size, narrower: Range) {
  @ranges[place] = @ranges[place].overlap(narrower) else panic("both hold the cell's outcomes")
}

fn Sheet.rough(self) -> Sheet {
  Sheet {
    rules: List.filled_by(@rules.size, place => @live_rule(place)),
    ranges: @ranges.map(range => range.rough()),
    is_rough: true,
  }
}

// Returns a range that has been worked out, as this sheet would keep it.
fn Sheet.kept(self, take range: Range) -> Range {
  if @is_rough { range.rough() } else { range }
}

// Returns none for a given cell, and for one that can only be one figure, whatever it comes from.
fn Sheet.live_rule(self, place: Size) -> Rule? {
  if @varies(place) { @rules[place] } else { none }
}

fn Sheet.varies(self, place: Size) -> Bool { not @ranges[place].is_single() }

// Returns the given cells that can be more than one figure.
fn Sheet.varying_places(self) -> List<Size> {
  var places = List<Size>()
  for place, rule in @rules {
    if rule is none and @varies(place) { places.push(place) }
  }

  places
}

// The terms that claims use.

// Each rule uses earlier cells, and is safe.
spec fn are_sound(rules: [Rule?], ranges: [Range]) -> Bool {
  rules.size == ranges.size and every place, rule in rules {
    if rule is some(known) { known.is_before(place) and known.is_safe_in(ranges) }
  }
}

// It doesn't divide by a range that has 0.
spec fn Rule.is_safe_in(self, ranges: [Range]) -> Bool {
  @operation is not :divide or (@right < ranges.size and not ranges[@right].holds_zero())
}
