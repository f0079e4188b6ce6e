// Pinning given cells to the ends of their ranges that take the answer furthest.

part of sheet

// The answer only rises or only falls with the given cell at this place, whatever the others are.
// settling.stet says how that differs from a Pull.
data Trend { place: Size, is_rising: Bool }

// Pins round after round, until the sheet is done or no cell has a trend. Pinning one cell can give
// another a trend, as the wage and a price do for a line's quantity.
fn Sheet.pinned_until(take self, is_done: fn(Sheet) -> Bool, end: End, effort: Effort) -> Sheet {
  while not is_done(self) {
    trends = @trends(effort)
    if trends.is_empty() { break }
    self = @pinned_by(trends, end)
  }

  self
}

// Pins each of these cells to the end of its range that takes the answer furthest.
fn Sheet.pinned_by(take self, trends: [Trend], end: End) -> Sheet {
  pins = trends.map(trend => {
    side = if trend.is_rising { end } else { end.opposite() }
    (trend.place, Range.only(side.of(@ranges[trend.place])))
  })

  @narrowed(pins)
}

// Returns a trend for each given cell that varies, and whose slope has a known sign.
fn Sheet.trends(self, effort: Effort) -> List<Trend> {
  // Only a slope's sign matters, so the exact ones are just needed where rounding may hide that.
  if @ranges.any(range => range.is_long()) {
    trends = @rough().trends_at(@varying_places())
    if effort is :hasty or not trends.is_empty() { return trends }
  }

  @trends_at(@varying_places())
}

fn Sheet.trends_at(self, places: [Size]) -> List<Trend> {
  slopes = @slopes()
  places.filter_map(place => {
    slope = @range_of(slopes[place])
    if slope.low.sign() < 0 and slope.high.sign() > 0 { return none }
    Trend { place, is_rising: slope.low.sign() >= 0 }
  })
}
