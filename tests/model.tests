// What arithmetic should come to, worked out the plain way, one level at a time.

import fuzzynum { Fuzzy, Range, Ratio }
import ./figures { is_near, over, part_way, size }

pub type Sign = plus | minus | times | divided

// From the lowest that an end of each range at the level comes to, up to the highest.
pub fn outcomes_at(level: Ratio, a: Fuzzy, sign: Sign, b: Fuzzy) -> Range {
  (of_a, of_b) = (a.range_at(level), b.range_at(level))
  var outcomes = List<Ratio>()
  for x in [of_a.low, of_a.high] {
    for y in [of_b.low, of_b.high] { outcomes.push(outcome(x, sign, y)) }
  }

  outcomes.sort_with((x, y) => x.is_below(y))
  Range.between(outcomes[0], outcomes[3]) else panic("they're sorted")
}

pub fn outcome(x: Ratio, sign: Sign, y: Ratio) -> Ratio {
  match sign {
    :plus => x.add(y)
    :minus => x.sub(y)
    :times => x.mul(y)
    :divided => x.div(y) else panic("the divisor isn't 0")
  }
}

pub fn levels_of(estimate: Fuzzy) -> List<Ratio> { estimate.cuts().map(cut => cut.level) }

pub fn in_order(take levels: List<Ratio>) -> List<Ratio> {
  levels.sort_with((x, y) => x.is_below(y))
  levels.dedup()
  levels
}

fn larger(a: Ratio, b: Ratio) -> Ratio {
  if a.is_below(b) { b } else { a }
}

// 1% of the largest size in the estimate's widest range.
pub fn room_in(estimate: Fuzzy) -> Ratio {
  larger(size(estimate.support().low), size(estimate.support().high)).mul(over(1, 100))
}

pub fn ends_are_within(room: Ratio, a: Range, b: Range) -> Bool {
  is_near(a.low, b.low, room) and is_near(a.high, b.high, room)
}

// Whether the estimate has the true range at each level that it keeps, and is close to it a third
// of the way to the next.
pub fn is_tight_to(estimate: Fuzzy, true_range: fn(Ratio) -> Range) -> Bool {
  levels = levels_of(estimate)
  between = List.filled_by(levels.size - 1, k => part_way(levels[k], levels[k + 1], over(1, 3)))
  levels.all(level => estimate.range_at(level) == true_range(level)) and between.all(level => {
    ends_are_within(room_in(estimate), estimate.range_at(level), true_range(level))
  })
}
