// A formula at one level, laid out like a column of a spreadsheet. Each cell is either given or
// derived from two earlier ones, and the last is the answer.

import ../problem { Problem }
import ../range { Operation, Range }
import ../ratio { Ratio }

part factoring, isolating, curvature
part search/search, search/settling, search/pinning, search/slopes
part search/quotients, search/trials, search/powers, search/halving

// How a cell is derived from the cells at two earlier places. If it's factored, it stands for a sum
// that used the left one twice.
pub data Rule { operation: Operation, left: Size, right: Size, is_factored: Bool = false }

pub type Cell = given(Range) | derived(Rule)

// A cell's range holds all that it can come to when each given cell takes one figure from its own.
// A rough sheet rounds long fractions outward as it goes, so it's quick, but never exact.
pub type Sheet {
  rules: List<Rule?>,
  ranges: List<Range>,
  is_rough: Bool = false,

  // Unless a divisor had to be cleared of 0, each range is the one with separate uses.
  has_cleared_divisor: Bool = false,
}
  claim @rules.size == @ranges.size
  claim every place, rule in @rules {
    if rule is some(known) { known.is_before(place) and known.is_safe_in(@ranges) }
  }

// Fails if a divisor can't be shown to stay clear of 0.
pub fn Sheet.new(cells: [Cell]) -> Sheet fails Problem {
  var sheet = Sheet { rules: [], ranges: [] }
  for cell in cells {
    match cell {
      :given(given) => sheet.push(none, given)
      :derived(rule) => {
        if rule.operation is :divide { sheet.clear_of_zero(rule.right) }
        sheet.push(rule, rule.apply(sheet.ranges))
      }
    }
  }

  sheet
}

fn Sheet.push(edit self, rule: Rule?, take range: Range) {
  require if rule is some(known) { known.is_before(@rules.size) }
  proved require if rule is some(known) { known.is_safe_in(@ranges) }

  @rules.push(rule)
  @ranges.push(range)
}

// A divisor's range may only have 0 because each use of a cell was left to vary separately.
fn Sheet.clear_of_zero(edit self, divisor: Size) fails Problem {
  claim if succeeds { divisor < @ranges.size and not @ranges[divisor].holds_zero() }

  if not @ranges[divisor].has(Ratio(0)) { return }
  span = @part_for(divisor).span(:thorough)
  self = @narrowed([(divisor, span.range)])
  @has_cleared_divisor = true
  if @ranges[divisor].has(Ratio(0)) { fail :divisor_may_be_zero }
}

// Returns the sheet with each use of a cell varying separately, or none if that puts 0 in a
// divisor.
pub fn Sheet.separately(take self) -> Sheet? {
  if not @has_cleared_divisor { return self }
  var sheet = Sheet { rules: [], ranges: [] }
  for place, each in @rules {
    if each is some(rule) {
      if sheet.divides_by_zero(rule) { return none }
      sheet.push(rule, rule.apply(sheet.ranges))
    } else {
      sheet.push(none, @ranges[place])
    }
  }

  sheet
}

fn Sheet.divides_by_zero(self, rule: Rule) -> Bool {
  rule.operation is :divide and @ranges[rule.right].has(Ratio(0))
}

// Returns a sheet whose answer is this cell, with just the cells that it comes from.
fn Sheet.part_for(self, last: Size) -> Sheet {
  var is_used = List.filled(last + 1, false)
  is_used[last] = true
  for place in reverse 0..last + 1 {
    invariant every k in place..=last {
      if is_used[k] and @rules[k] is some(rule) { is_used[rule.right] }
    }

    if is_used[place] and @rules[place] is some(rule) {
      is_used[rule.left] = true
      is_used[rule.right] = true
    }
  }

  var part = Sheet { rules: [], ranges: [] }, places = List<Size>()
  for place in 0..=last {
    invariant places.size == place
    invariant every k in 0..place {
      if is_used[k] {
        places[k] < part.ranges.size and part.ranges[places[k]] == @ranges[k]
      }
    }

    places.push(part.rules.size)
    if is_used[place] {
      part.push(@rules[place].map(rule => rule.moved(places)), @ranges[place])
    }
  }

  part
}

fn Rule.is_before(self, place: Int) -> Bool { @left < place and @right < place }

fn Rule.apply(self, ranges: [Range]) -> Range {
  proved require @is_safe_in(ranges)

  ranges[@left].apply(@operation, ranges[@right])
}

// Returns the rule for when each cell has moved to the place that's listed at its old one.
pub fn Rule.moved(self, places: [Size]) -> Rule {
  Rule { ..self, left: places[@left], right: places[@right] }
}

pub fn Sheet.answer(self) -> Range { @ranges[@ranges.size - 1] }

// Returns the sheet with some cells narrowed to these ranges, and the later ones worked out again.
// No cell gets any wider, so a divisor that's clear of 0 stays so.
pub fn Sheet.narrowed(take self, changes: [(Size, Range)]) -> Sheet {
  var first = @rules.size
  for (place, narrower) in changes {
    @narrow(place, narrower)
    first = min(first, place)
  }

  for place in first..@rules.size {
    if @live_rule(place) is some(rule) { @narrow(place, @kept(rule.apply(@ranges))) }
  }

  self
}

fn Sheet.fixed(self, place: Size, figure: Ratio) -> Sheet {
  (copy self).narrowed([(place, Range.only(figure))])
}

fn Sheet.narrow(edit self, place: Size, narrower: Range) {
  @ranges[place] = @ranges[place].overlap(narrower) else panic("both hold the cell's outcomes")
}

fn Sheet.rough(self) -> Sheet {
  Sheet {
    rules: List.filled_by(@rules.size, place => @live_rule(place)),
    ranges: @ranges.map(range => range.rough()),
    is_rough: true,
  }
}

// Returns a range that has been worked out, as this sheet would keep it.
fn Sheet.kept(self, take range: Range) -> Range {
  if @is_rough { range.rough() } else { range }
}

// Returns none for a given cell, and for one that can only be one figure, whatever it comes from.
fn Sheet.live_rule(self, place: Size) -> Rule? {
  if @varies(place) { @rules[place] } else { none }
}

fn Sheet.varies(self, place: Size) -> Bool { not @ranges[place].is_single() }

// Returns the given cells that can be more than one figure.
fn Sheet.varying_places(self) -> List<Size> {
  var places = List<Size>()
  for place, rule in @rules {
    if rule is none and @varies(place) { places.push(place) }
  }

  places
}

// The terms that claims use.

// It doesn't divide by a range that has 0.
spec fn Rule.is_safe_in(self, ranges: [Range]) -> Bool {
  @operation is not :divide or (@right < ranges.size and not ranges[@right].holds_zero())
}
