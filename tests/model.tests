// What arithmetic should come to, worked out the plain way, one level at a time.

import fuzzynum { Fuzzy, Range, Ratio }

pub type Sign = plus | minus | times | divided

// From the lowest that an end of each range at the level comes to, up to the highest.
pub fn outcomes_at(level: Ratio, a: Fuzzy, sign: Sign, b: Fuzzy) -> Range {
  (of_a, of_b) = (a.range_at(level), b.range_at(level))
  var outcomes = List<Ratio>()
  for x in [of_a.low, of_a.high] {
    for y in [of_b.low, of_b.high] { outcomes.push(outcome(x, sign, y)) }
  }

  outcomes.sort_with((x, y) => x.is_below(y))
  Range.between(outcomes[0], outcomes[3]) else panic("they're sorted")
}

pub fn outcome(x: Ratio, sign: Sign, y: Ratio) -> Ratio {
  match sign {
    :plus => x.add(y)
    :minus => x.sub(y)
    :times => x.mul(y)
    :divided => x.div(y) else panic("the divisor isn't 0")
  }
}

pub fn levels_of(estimate: Fuzzy) -> List<Ratio> { estimate.cuts().map(cut => cut.level) }

pub fn in_order(take levels: List<Ratio>) -> List<Ratio> {
  levels.sort_with((x, y) => x.is_below(y))
  levels.dedup()
  levels
}
