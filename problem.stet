// Why a call was refused.

import ./ratio { Ratio }

pub type Problem = not_finite | out_of_order | not_a_level(Ratio)

pub Problem is Shown {
  fn text(self) -> Text {
    match self {
      :not_finite => "a figure can't be NaN or infinite"
      :out_of_order => "the figures have to go from the lowest to the highest"
      :not_a_level(level) => "a level has to be from 0 to 1, and {level} isn't"
    }
  }
}
