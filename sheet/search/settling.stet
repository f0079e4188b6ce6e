// Whether a sheet's range is exact as it stands.
//
// A Pull and a Trend both say which way the answer moves, but neither can stand in for the other. A
// Pull takes each use of a cell separately, and comes from signs alone. A Trend is about all the
// uses together, and takes arithmetic.
// - In q - 0.5 * q, q is pulled both ways, so the range is too wide. But q has a rising trend, so
//   it can be pinned.
// - In x * y, where each can have either sign, neither has a trend. But neither is shared, so the
//   range is exact with no pins at all.

part of sheet

// Which ways the answer may move as a cell rises, if each of its uses varies separately.
data Pull { up: Bool, down: Bool }

// Whether all the uses of each shared cell pull the answer the same way. They then go to the same
// end when they vary separately, so the answer's range is exact as it stands.
fn Sheet.is_settled(self) -> Bool {
  pulls = @pulls()
  not @shared_places().any(place => pulls[place].up and pulls[place].down)
}

fn Sheet.pulls(self) -> List<Pull> {
  var pulls = List.filled(@rules.size, Pull { up: false, down: false })
  pulls[pulls.size - 1].up = true
  for place in reverse 0..@rules.size {
    rule = @live_rule(place) else continue
    (pull, left, right) = (pulls[place], @ranges[rule.left], @ranges[rule.right])
    (by_left, by_right) = match rule.operation {
      :add => (pull, pull)
      :subtract => (pull, pull.reversed())
      :multiply => (pull.times(right), pull.times(left))
      :divide => (pull.times(right), pull.times(left).reversed())
    }

    pulls[rule.left] = pulls[rule.left].joined(by_left)
    pulls[rule.right] = pulls[rule.right].joined(by_right)
  }

  pulls
}

fn Pull.reversed(self) -> Pull { Pull { up: @down, down: @up } }

fn Pull.joined(self, other: Pull) -> Pull {
  Pull { up: @up or other.up, down: @down or other.down }
}

fn Pull.times(self, factor: Range) -> Pull {
  (can_keep, can_reverse) = (factor.high.sign() > 0, factor.low.sign() < 0)
  Pull {
    up: (@up and can_keep) or (@down and can_reverse),
    down: (@down and can_keep) or (@up and can_reverse),
  }
}

// Returns the given cells that vary, and that the answer uses more than once. Uses are counted as
// the formula was written, since only a shared cell gets a trial, and factoring mustn't cost it
// that.
fn Sheet.shared_places(self) -> List<Size> {
  // A count stops at 2, since it can double at each cell.
  var counts = List.filled(@rules.size, 0)
  counts[counts.size - 1] = 1
  for place in reverse 0..@rules.size {
    rule = @live_rule(place) else continue
    for (used, uses) in [(rule.left, @left_uses_as_written(rule)), (rule.right, 1)] {
      counts[used] = min(counts[used] + uses * counts[place], 2)
    }
  }

  @varying_places().filter(place => counts[place] > 1)
}
