// The search for what a sheet's answer can truly be. This file says which methods are tried, and in
// what order. Each is in another file of this folder, beside the slopes that several of them use.
//
// Arithmetic on ranges lets each use of a cell vary separately. So the answer's range holds every
// outcome, but is too wide if two uses of one cell pull against each other, as in x - x. A given
// cell that varies, and is used more than once, is shared.
//
// A span has any number of cells that vary. The cheapest methods come first:
// 1. settling.stet: If no shared cell is pulled both ways, the range is exact as it stands. Seeing
//    that takes no arithmetic, so it's asked again after each round of pins and in each trial.
// 2. pinning.stet: A cell whose slope has a known sign is pinned to one end of its range, which
//    loses nothing, and leaves less for the rest to do. A round takes one pass over the sheet.
// 3. quotients.stet: A quotient's limit is guessed, and the guess improved. That takes a few rounds
//    of pins, however many cells are shared, but only suits a sheet that ends in a quotient.
// 4. trials.stet: Both ends of each shared cell are tried, which doubles the work each time.
// If none of them works, the range is taken as the pins left it, and isn't called exact.
//
// A width has just one cell that varies, and only has to be within 1%. It tries:
// 1. The span, since that's exact whenever it works.
// 2. quotients.stet again, which the span passes over for so few cells. A quotient's sides can move
//    almost in step, and then it would take very many halvings.
// 3. powers.stet: The uses may all cancel. No limit that's above 0 is within 1% of 0, so halving
//    couldn't show that.
// 4. halving.stet: The cell's range is cut into pieces, which works even if the answer turns.

part of sheet

// A range that holds every outcome. If it's exact, each of its ends is an outcome too.
pub data Span { range: Range, is_exact: Bool }

// It's no less than the true width. If it's tight, it's at most 1% more.
pub data Width { figure: Ratio, is_tight: Bool }

// A hasty search makes do with rough slopes where fractions are long, so its span may be wider
// where a slope just touches 0.
pub type Effort = thorough | hasty

type End = low | high

// No outcome is beyond this figure. If it's exact, it's an outcome itself.
data Limit { figure: Ratio, is_exact: Bool }

pub fn Sheet.span(self, effort: Effort) -> Span {
  if @is_settled() { return Span { range: @answer(), is_exact: true } }
  (low, high) = @limits(effort)
  Span {
    range: Range.between(low.figure, high.figure) else panic("each outcome is between them"),
    is_exact: low.is_exact and high.is_exact,
  }
}

// Returns the low limit and the high one. The first round's trends serve for both.
fn Sheet.limits(self, effort: Effort) -> (Limit, Limit) {
  trends = @trends(effort)
  limits = [End.low, End.high].map(end => {
    if trends.is_empty() { return @limit_after_pins(end, effort) }
    pinned = (copy self).pinned_by(trends, end).pinned_until(Sheet.is_settled, end, effort)
    pinned.limit_after_pins(end, effort)
  })

  (limits[0], limits[1])
}

fn Sheet.limit_after_pins(self, end: End, effort: Effort) -> Limit {
  // Trials are quicker for a cell or two, but double with each one after that.
  if @is_settled() or @shared_places().size <= 2 { return @limit_by_trial(end, effort) }
  @limit_of_quotient(end, effort) else @limit_by_trial(end, effort)
}

// Returns the width of the outcomes of a sheet in which just one given cell varies.
pub fn Sheet.width(self) -> Width {
  span = @span(:thorough)
  if span.is_exact { return Width { figure: span.range.width(), is_tight: true } }
  if @width_of_quotient() is some(figure) { return Width { figure, is_tight: true } }

  [given] = @varying_places() else panic("just one given cell varies")
  if @is_flat_in(given) { return Width { figure: Ratio(0), is_tight: true } }
  @rough().width_by_halving(given, @ranges[given], span.range)
}

fn End.of(self, range: Range) -> Ratio {
  if self is :low { range.low } else { range.high }
}

fn End.opposite(self) -> End {
  if self is :low { :high } else { :low }
}
