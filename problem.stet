// Why a call was refused.

import ./ratio { Ratio }

// A case that holds a Ratio names the level, the unit or the figure that's at fault.
pub type Problem =
  | not_finite
  | out_of_order
  | negative_spread
  | not_a_level(Ratio)
  | reversed_range(Ratio)
  | repeated_level(Ratio)
  | not_nested(Ratio)
  | no_core
  | divisor_may_be_zero
  | conflicting_name(Text)
  | not_a_unit(Ratio)
  | ruled_out(Ratio)

pub Problem is Shown {
  fn text(self) -> Text {
    match self {
      :not_finite => "a figure can't be NaN or infinite"
      :out_of_order => "the figures have to go from the lowest to the highest"
      :negative_spread => "a spread can't be negative"
      :not_a_level(level) => "a level has to be from 0 to 1, and {level} isn't"
      :reversed_range(level) => "the range at level {level} has its low end above its high end"
      :repeated_level(level) => "level {level} has more than one range"
      :not_nested(level) => "the range at level {level} isn't inside the less plausible ones"
      :no_core => "there has to be a range at level 1"
      :divisor_may_be_zero => "the divisor's widest range includes 0"
      :conflicting_name(name) => "the name {name} is given to two different estimates"
      :not_a_unit(unit) => "a unit has to be above 0, and {unit} isn't"
      :ruled_out(figure) => "the figure rounds to {figure}, which the estimate rules out"
    }
  }
}
