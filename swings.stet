// Which of a formula's inputs to pin down first.

part of fuzzynum

// The width of a formula's widest range, with every input but this one at its most plausible
// figure. It's never less than the true one, and if it's tight, it's at most 1% more.
pub data Swing { name: Text, width: Ratio, is_tight: Bool }

// Lists each vague input's swing, with the largest first, and ties in order of name. This fails if
// `work_out` does.
pub fn Formula.swings(self) -> List<Swing> fails Problem {
  widest = @widest_sheet()
  peaks = @inputs.map((name, estimate) => (@place_of(name), Range.only(estimate.most_plausible())))
  at_peaks = widest.narrowed(peaks)
  var swings = List<Swing>()
  for name, estimate in @inputs {
    if estimate.is_exact() { continue }
    place = @place_of(name)

    // A divisor that was shown to stay clear of 0 still does, even if that can't be shown again.
    alone = Sheet(at_peaks.cells_from(place, estimate.support())) catch _ {
      (copy widest).narrowed(peaks.filter(peak => peak.0 != place))
    }

    width = alone.factored().width()
    swings.push(Swing { name, width: width.figure, is_tight: width.is_tight })
  }

  swings.sort_with((a, b) => if a.width == b.width {
    a.name < b.name
  } else {
    b.width.is_below(a.width)
  })

  swings
}
