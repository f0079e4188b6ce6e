// The width of a sheet's outcomes when just one given cell varies, even if the answer turns.
//
// A shorter piece of that cell's range gives a closer limit on its outcomes. So the piece that
// reaches furthest is halved, until the limits are near enough to outcomes that have been seen.

part of sheet

// Up to this power of the cell, a sheet whose uses of it all cancel is found to be constant.
const max_flat_degree = 32

// It's no less than the true width. If it's tight, it's at most 1% more.
pub data Width { figure: Ratio, is_tight: Bool }

// A figure for the cell that varies, and a rough range for the outcome there.
data Sample { figure: Ratio, outcome: Range }

data Piece { from: Sample, to: Sample, outcomes: Range }

pub fn Sheet.width(self) -> Width {
  span = @span()
  if span.is_exact { return Width { figure: span.range.width(), is_tight: true } }
  [given] = @varying_places() else panic("just one given cell varies")

  // A quotient's sides can move almost in step, and then it takes very many halvings.
  hasty = @hasty()
  if hasty.limit_of_quotient(:low) is some(low) and hasty.limit_of_quotient(:high) is some(high) {
    return Width { figure: high.figure.sub(low.figure), is_tight: true }
  }

  // No limit that's above 0 is within 1% of 0, so halving couldn't show this.
  if @is_flat_in(given) { return Width { figure: Ratio(0), is_tight: true } }
  @rough().width_by_halving(given, @ranges[given], span.range)
}

// A quotient of polynomials that has one outcome at more figures than its degree has it everywhere.
fn Sheet.is_flat_in(self, given: Size) -> Bool {
  if not @has_degree_within(given, max_flat_degree) { return false }
  range = @ranges[given]
  outcome = @sample(given, range.low).outcome
  var figure = range.high
  for _ in 0..max_flat_degree {
    if @sample(given, figure).outcome != outcome { return false }
    figure = range.low.halfway_to(figure)
  }

  true
}

fn Sheet.width_by_halving(self, given: Size, range: Range, known: Range) -> Width {
  var pieces: List<Piece> = [@piece(given, @sample(given, range.low), @sample(given, range.high))]

  // There are outcomes that are at least this low, and at least this high.
  var lowest = known.high, highest = known.low
  loop {
    var reach = pieces[0].outcomes
    for piece in pieces {
      reach = reach.joined(piece.outcomes)
      for sample in [piece.from, piece.to] {
        if sample.outcome.high.is_below(lowest) { lowest = sample.outcome.high }
        if highest.is_below(sample.outcome.low) { highest = sample.outcome.low }
      }
    }

    figure = (reach.overlap(known) else panic("both hold every outcome")).width()
    is_tight = not highest.sub(lowest).mul(Ratio(101)).is_below(figure.mul(Ratio(100)))
    if is_tight or pieces.size > @max_halvings() { return Width { figure, is_tight } }

    end: End = if lowest.sub(reach.low).is_below(reach.high.sub(highest)) { :high } else { :low }
    place = pieces.find_where(piece => end.of(piece.outcomes) == end.of(reach))
    furthest = pieces.swap_remove(place else panic("one piece reaches that far"))
    middle = @sample(given, furthest.from.figure.halfway_to(furthest.to.figure))
    pieces.push(@piece(given, furthest.from, middle))
    pieces.push(@piece(given, middle, furthest.to))
  }
}

// A sheet that needs more is left wider, and says so. Each takes a few passes over the cells, so a
// long sheet gets fewer.
fn Sheet.max_halvings(self) -> Int { (40_000 / @rules.size).clamp(30, 200) }

fn Sheet.sample(self, given: Size, figure: Ratio) -> Sample {
  Sample { figure, outcome: @narrowed([(given, Range.only(figure))]).answer() }
}

// An outcome is no further from the one at either end than the slope can take it.
fn Sheet.piece(self, given: Size, from: Sample, to: Sample) -> Piece {
  range = Range.between(from.figure, to.figure) else panic("the samples are in order")
  sheet = @narrowed([(given, range)])
  run = range.apply(:subtract, Range.only(from.figure))
  rise = sheet.range_of(sheet.slopes()[given]).apply(:multiply, run)
  var outcomes = sheet.answer()
  for limit in [from.outcome.apply(:add, rise), to.outcome.apply(:subtract, rise)] {
    outcomes = outcomes.overlap(limit.rough()) else panic("both hold the piece's outcomes")
  }

  Piece { from, to, outcomes }
}
