// How fast a sheet's answer changes with each cell.

part of sheet

// A derivative that's some figure from `factor`, times the cell at the place `times` if there is
// one. Putting off that product lets q - 0.5 * q come to 0.5 * q, whose sign is known however wide
// q is.
data Slope { factor: Range, times: Size? = none }

// For each cell that varies, this holds the answer's derivative by that cell. The chain rule gives
// them all in one pass, from the answer back.
fn Sheet.slopes(self) -> List<Slope> {
  var slopes = List.filled(@rules.size, Slope { factor: Range.only(Ratio(0)) })
  slopes[slopes.size - 1].factor = Range.only(Ratio(1))
  for place in reverse 0..@rules.size {
    rule = @live_rule(place) else continue
    if slopes[place].is_zero() { continue }
    for (used, is_left) in [(rule.left, true), (rule.right, false)] {
      if not @varies(used) { continue }
      slopes[used] = @sum_of(slopes[used], @passed_on(slopes[place], place, rule, is_left))
    }
  }

  slopes
}

// Returns what a derived cell's slope adds to that of one of its sides.
fn Sheet.passed_on(self, slope: Slope, place: Size, rule: Rule, is_left: Bool) -> Slope {
  proved require rule.is_safe_in(@ranges)

  match rule.operation {
    :add => slope
    :subtract => if is_left { slope } else { slope.with_factor(slope.factor.neg()) }
    :multiply => {
      other = if is_left { rule.right } else { rule.left }
      if @varies(other) { return Slope { factor: @range_of(slope), times: other } }
      slope.with_factor(slope.factor.apply(:multiply, @ranges[other]))
    }
    :divide => {
      divided = slope.factor.apply(:divide, @ranges[rule.right])
      slope.with_factor(
        if is_left { divided } else { divided.apply(:multiply, @ranges[place]).neg() }
      )
    }
  }
}

fn Sheet.sum_of(self, a: Slope, take b: Slope) -> Slope {
  if a.is_zero() {
    return Slope { times: b.times, factor: @kept(take b.factor) }
  }

  if a.times == b.times { return a.with_factor(@kept(a.factor.apply(:add, b.factor))) }
  Slope { factor: @kept(@range_of(a).apply(:add, @range_of(b))) }
}

fn Sheet.range_of(self, slope: Slope) -> Range {
  place = slope.times else return slope.factor
  slope.factor.apply(:multiply, @ranges[place])
}

fn Slope.with_factor(self, take factor: Range) -> Slope { Slope { factor, times: @times } }

fn Slope.is_zero(self) -> Bool { @factor.low.sign() == 0 and @factor.high.sign() == 0 }
