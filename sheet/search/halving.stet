// The width of a sheet's outcomes when just one given cell varies, even if the answer turns.
//
// A shorter piece of that cell's range gives a closer limit on its outcomes. So the piece that
// reaches furthest is halved, until the limits are near enough to outcomes that have been seen.

part of sheet

// A figure for the cell that varies, and a rough range for the outcome there.
data Sample { figure: Ratio, outcome: Range }

// Some outcome is at least as low as `low`, and some is at least as high as `high`.
data Seen { low: Ratio, high: Ratio }

data Piece { from: Sample, to: Sample, outcomes: Range }

// The given cell runs over `range`, and `known` already holds every outcome.
fn Sheet.width_by_halving(self, given: Size, range: Range, known: Range) -> Width {
  (first, last) = (@sample(given, range.low), @sample(given, range.high))
  var seen = Seen { low: first.outcome.high, high: first.outcome.low }
  seen.add(last)
  var pieces: List<Piece> = [@piece(given, first, last)]
  loop {
    (lowest, highest) = (furthest_of(pieces, :low), furthest_of(pieces, :high))
    reach = pieces[lowest].outcomes.joined(pieces[highest].outcomes)
    figure = (reach.overlap(known) else panic("both hold every outcome")).width()
    is_tight = not seen.high.sub(seen.low).mul(Ratio(101)).is_below(figure.mul(Ratio(100)))
    if is_tight or pieces.size > @max_halvings() { return Width { figure, is_tight } }

    is_high_further = seen.low.sub(reach.low).is_below(reach.high.sub(seen.high))
    piece = pieces.swap_remove(if is_high_further { highest } else { lowest })
    middle = @sample(given, piece.from.figure.halfway_to(piece.to.figure))
    seen.add(middle)
    pieces.push(@piece(given, piece.from, middle))
    pieces.push(@piece(given, middle, piece.to))
  }
}

fn Seen.add(edit self, sample: Sample) {
  if sample.outcome.high.is_below(@low) { @low = sample.outcome.high }
  if @high.is_below(sample.outcome.low) { @high = sample.outcome.low }
}

// Returns the place of the piece that reaches furthest toward this end.
fn furthest_of(pieces: [Piece], end: End) -> Size {
  var furthest: Size = 0
  for place, piece in pieces {
    if end.of(pieces[furthest].outcomes).is_below(end.of(piece.outcomes)) == (end is :high) {
      furthest = place
    }
  }

  furthest
}

// A sheet that needs more is left wider, and says so. Each takes a few passes over the cells, so a
// long sheet gets fewer.
fn Sheet.max_halvings(self) -> Int { (40_000 / @rules.size).clamp(30, 200) }

fn Sheet.sample(self, given: Size, figure: Ratio) -> Sample {
  Sample { figure, outcome: @fixed(given, figure).answer() }
}

// An outcome is no further from the one at either end than the slope can take it.
fn Sheet.piece(self, given: Size, from: Sample, to: Sample) -> Piece {
  range = Range.between(from.figure, to.figure) else panic("the samples are in order")
  sheet = @narrowed([(given, range)])
  run = range.apply(:subtract, Range.only(from.figure))
  rise = sheet.range_of(sheet.slopes()[given]).apply(:multiply, run)
  (onward, backward) = (from.outcome.apply(:add, rise), to.outcome.apply(:subtract, rise))
  outcomes = onward.overlap(backward)?.rough().overlap(sheet.answer())
  Piece { from, to, outcomes: outcomes else panic("all three hold the piece's outcomes") }
}
