// Trying both ends of a shared cell whose slope has no known sign.

part of sheet

// Each trial doubles the work, so they're only made if no more than this many shared cells are
// left.
const max_tried = 8

// A cell is only tried if the answer can't turn between its ends.
// allow(may-not-terminate): Each trial pins a shared cell, and there are at most `max_tried`.
fn Sheet.limit_by_trial(self, end: End, effort: Effort) -> Limit {
  as_it_stands = Limit { figure: end.of(@answer()), is_exact: @is_settled() }
  shared_places = @shared_places()
  if as_it_stands.is_exact or shared_places.size > max_tried { return as_it_stands }
  place = shared_places.first_where(each => @has_degree_within(each, 1)) else return as_it_stands
  limits = [End.low, End.high].map(side => {
    trial = @fixed(place, side.of(@ranges[place]))
    trial.pinned_until(Sheet.is_settled, end, effort).limit_by_trial(end, effort)
  })

  (first, second) = (limits[0], limits[1])
  if first.figure.is_below(second.figure) == (end is :high) { second } else { first }
}
