// The limits of a quotient whose two sides share many cells, as in the margin on a bill.
//
// Whether more of one line raises a margin depends on all the others, so its slope has no known
// sign. But if the revenue is above 0, the margin only passes a guess where profit - guess *
// revenue passes 0, and in that gap the lines have nothing to do with each other. So this finds
// where the gap is highest, and takes the margin there as the next guess. It's known as
// Dinkelbach's method.

part of sheet

// Returns none unless the answer depends on just one quotient, and slopes are enough to find its
// limit.
fn Sheet.limit_of_quotient(self, end: End, effort: Effort) -> Limit? {
  place = @last_fork()
  quotient = try @live_rule(place)
  if quotient.operation is not :divide { return none }
  is_same_way = @pulls()[place].up == (@ranges[quotient.right].low.sign() > 0)
  gap_end = if is_same_way { end } else { end.opposite() }

  // After the first, each guess is an outcome at a corner, and is further out than the one before.
  var guess = Ratio(0)
  loop {
    corner = (copy self).with_gap(quotient, guess).pinned_until(Sheet.is_corner, gap_end, effort)
    if not corner.is_corner() { return none }
    if corner.ranges[place].low == guess {
      return Limit { figure: corner.ranges[@ranges.size - 1].low, is_exact: true }
    }

    guess = corner.ranges[place].low
  }
}

// Returns none unless both limits are found. It's hasty, since halving is there to fall back on.
fn Sheet.width_of_quotient(self) -> Ratio? {
  low = try @limit_of_quotient(:low, :hasty)
  high = try @limit_of_quotient(:high, :hasty)
  high.figure.sub(low.figure)
}

// Goes back from the answer through steps that have one fixed side, such as turning a margin into a
// percentage. The answer only rises or only falls with the cell that this reaches.
fn Sheet.last_fork(self) -> Size {
  var place: Size = @rules.size - 1
  while @live_rule(place) is some(rule) and not (@varies(rule.left) and @varies(rule.right)) {
    decreases place

    place = if @varies(rule.left) { rule.left } else { rule.right }
  }

  place
}

// Returns the sheet with more cells, so that its answer is dividend - guess * divisor.
fn Sheet.with_gap(take self, quotient: Rule, guess: Ratio) -> Sheet {
  scaled = Rule { operation: :multiply, left: @add_given(Range.only(guess)), right: quotient.right }
  gap = Rule { operation: :subtract, left: quotient.left, right: @push(scaled, @range_by(scaled)) }
  _ = @push(gap, @range_by(gap))
  self
}

// Whether every given cell is pinned.
fn Sheet.is_corner(self) -> Bool { @varying_places().is_empty() }
