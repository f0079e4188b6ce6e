// Which of a formula's inputs to pin down first.

part of fuzzynum

// The width of a formula's widest range, with every input but this one at its most plausible
// figure. It's never less than the true one, and if it's tight, it's at most 1% more.
pub data Swing { name: Text, width: Ratio, is_tight: Bool }

// Lists each vague input's swing, with the largest first, and ties in order of name. This fails if
// `work_out` does.
pub fn Formula.swings(self) -> List<Swing> fails Problem {
  layout = @lay_out()
  peaks = layout.inputs.map(input => (input.place, Range.only(input.estimate.most_plausible())))
  at_peaks = layout.widest.narrowed(peaks)
  var swings = List<Swing>()
  for input in layout.inputs {
    if input.estimate.is_exact() { continue }

    // A divisor that was shown to stay clear of 0 still does, even if that can't be shown again.
    alone = at_peaks.isolated(input.place, input.estimate.support()) catch _ {
      (copy layout.widest).narrowed(peaks.filter(peak => peak.0 != input.place))
    }

    // Each sheet is factored just before it's searched, so here it's the short one.
    width = alone.factored().width()
    swings.push(Swing { name: input.name, width: width.figure, is_tight: width.is_tight })
  }

  swings.sort_with((a, b) => if a.width == b.width {
    a.name < b.name
  } else {
    b.width.is_below(a.width)
  })

  swings
}
