// Generated estimates. Their levels and figures come from small sets, so ties are common.

import fuzzynum { Cut, Fuzzy, Ratio }
import ./figures { over, part_way, ten_to_the }

pub type Twelfths = Int where 0 <= it <= 12
pub type Width = Int where 0 <= it <= 4
pub type Place = Int where -12 <= it <= 12
pub type FewSteps = Int where 1 <= it <= 12

// What an entry's places stand for. Distant ones are 1 apart, but too large for a float to tell so.
pub type Unit = whole | sevenths | tiny | huge | distant

// One step down from the core: how far the level drops, and how far each end moves out.
pub data Widening { drop: Width, left: Width, right: Width }

// An estimate as someone enters it.
pub data Entry { unit: Unit, peak: Place, core_width: Width, widenings: List<Widening> }

pub type Change =
  | plus(Entry)
  | minus(Entry)
  | times(Entry, FewSteps)
  | divided(Entry, FewSteps)
  | negated
  | very(FewSteps)
  | roughly(FewSteps)

pub type History = List<Change> where it.size <= 2

// An estimate that may have been through some arithmetic or hedging since it was entered.
pub data Sample { entry: Entry, history: History }

pub fn Unit.figure(self, place: Int) -> Ratio {
  match self {
    :whole => Ratio(place)
    :sevenths => over(place, 7)
    :tiny => over(place, 3).mul(ten_to_the(-25))
    :huge => Ratio(place).mul(ten_to_the(25))
    :distant => Ratio(place).add(ten_to_the(25))
  }
}

// The cuts, from level 1 down.
pub fn Entry.cuts(self) -> List<Cut> {
  var twelfths = 12, low = Int(@peak), high = @peak + @core_width
  var cuts: List<Cut> = [Cut(1, @unit.figure(low), @unit.figure(high))]
  for widening in @widenings {
    if twelfths == 0 { break }
    twelfths = max(twelfths - 1 - 2 * widening.drop, 0)
    low -= widening.left
    high += widening.right
    cuts.push(Cut(over(twelfths, 12), @unit.figure(low), @unit.figure(high)))
  }

  cuts
}

pub fn Entry.fuzzy(self) -> Fuzzy { Fuzzy.nested(@cuts()) }

pub fn Sample.fuzzy(self) -> Fuzzy {
  var estimate = @entry.fuzzy()
  for change in @history {
    estimate = match change {
      :plus(entry) => estimate.add(entry.fuzzy())
      :minus(entry) => estimate.sub(entry.fuzzy())
      :times(entry, steps) => estimate.mul(entry.fuzzy(), steps)
      :divided(entry, steps) => estimate.div(away_from_zero(entry.fuzzy()), steps)
      :negated => estimate.neg()
      :very(steps) => estimate.very(steps)
      :roughly(steps) => estimate.roughly(steps)
    }
  }

  estimate
}

// Moves an estimate that has 0 to the side where most of it is, so that it can be a divisor.
pub fn away_from_zero(estimate: Fuzzy) -> Fuzzy {
  support = estimate.support()
  if not support.has(Ratio(0)) { return estimate }
  if support.middle().sign() < 0 {
    estimate.sub(Fuzzy.exactly(support.high.add(over(1, 2))))
  } else {
    estimate.sub(Fuzzy.exactly(support.low.sub(over(1, 2))))
  }
}

// Moves an estimate so that it starts at a half.
pub fn above_zero(entry: Entry) -> Fuzzy {
  estimate = entry.fuzzy()
  estimate.sub(Fuzzy.exactly(estimate.support().low.sub(over(1, 2))))
}

// The figures where the plausibility curve may bend or jump, from the lowest to the highest.
pub fn corners(estimate: Fuzzy) -> List<Ratio> {
  cuts = estimate.cuts()
  cuts.map(cut => cut.low) + cuts.reversed().map(cut => cut.high)
}

// Each corner, a figure between each two of them, and one that's ruled out on each side.
pub fn figures_to_try(estimate: Fuzzy) -> List<Ratio> {
  at = corners(estimate)
  between = List.filled_by(at.size - 1, i => part_way(at[i], at[i + 1], over(1, 3)))
  at + between + [at[0].sub(ten_to_the(-30)), at[at.size - 1].add(ten_to_the(-30))]
}
