// Generated estimates. Their levels and figures come from small sets, so ties are common.

import fuzzynum { Cut, Fuzzy, Ratio }

pub type Twelfths = Int where 0 <= it <= 12
pub type Width = Int where 0 <= it <= 4
pub type Place = Int where -12 <= it <= 12

// One step down from the core: how far the level drops, and how far each end moves out.
pub data Widening { drop: Width, left: Width, right: Width }
pub data Sample { peak: Place, core_width: Width, widenings: List<Widening> }

pub fn over(top: Int, bottom: Int) -> Ratio { Ratio.fraction(top, bottom) else panic("not over 0") }

// The cuts, from level 1 down.
pub fn Sample.cuts(self) -> List<Cut> {
  var twelfths = 12, low = Int(@peak), high = @peak + @core_width
  var cuts: List<Cut> = [Cut(1, low, high)]
  for widening in @widenings {
    if twelfths == 0 { break }
    twelfths = max(twelfths - 1 - 2 * widening.drop, 0)
    low -= widening.left
    high += widening.right
    cuts.push(Cut(over(twelfths, 12), low, high))
  }

  cuts
}

pub fn Sample.fuzzy(self) -> Fuzzy { Fuzzy.nested(@cuts()) }
