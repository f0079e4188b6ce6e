// Drawing a formula's sides in straight steps, from level 0 up to level 1.

part of fuzzynum

// A formula at one level, and what it comes to there.
data Layer { level: Ratio, sheet: Sheet, span: Span }

// The levels and ranges that are drawn so far, which end at the lower layer.
type Drawing {
  onto: Scale,
  is_curved: Bool,
  levels: List<Ratio>,
  ranges: List<Range>,
  lower: Layer,

  // How many of the scale's levels have been worked out.
  reached: Size,

  // The layers that are worked out but not yet drawn, with the next one last.
  pending: List<Layer>,
}
  claim @ranges.size == @levels.size and is_nested(@ranges)
  claim 1 <= @reached <= @onto.levels.size
  claim is_drawn_up_to(@levels, @lower, @onto, @reached - min(@pending.size, 1))
  claim leads_to(@onto.levels[@reached - 1], @lower, @pending)
  claim @is_curved or (@pending.size <= 1 and @levels == @onto.levels[..@reached - @pending.size])

// Draws each of these levels, and halves any step of a curve that isn't known to be close enough.
// It follows the true range as far as it can, and the range with separate uses from there on.
fn Layout.draw(self, onto: Scale, is_curved: Bool) -> Answer {
  claim result.estimate.scale.includes(onto)
  claim if not is_curved { result.estimate.scale.levels == onto.levels }

  first = @layer(onto.levels[0], :thorough)
  room = first.span.range.largest_size().div(Ratio(100)) else panic("100 isn't 0")
  var drawing = Drawing(onto, is_curved, first)
  is_tight = drawing.follow_true_range(self, room)
  if not is_tight { drawing.follow_separate_uses(self, room) }
  Answer { estimate: drawing.estimate(), is_tight }
}

// Draws steps that are within the room of the true range. Returns false, and leaves the rest
// undrawn, as soon as a layer isn't exact.
fn Drawing.follow_true_range(edit self, layout: Layout, room: Ratio) -> Bool {
  claim @has_goal_of(old self) and if result { @is_finished() }

  if not @lower.span.is_exact { return false }
  while @look_ahead(layout, :thorough) {
    upper = @upper()
    if not upper.span.is_exact { return false }

    // A true end stays between where it starts and where it stops, so halving has to end.
    (from, to) = (@lower.span.range, upper.span.range)
    if @is_curved and room.is_below(from.shift_to(to)) {
      middle = layout.layer(@halfway(), :thorough)
      if not middle.span.is_exact { return false }
      curvature = @lower.sheet.curvature_toward(upper.sheet)
      if room.is_below(furthest_stray(from, middle.span.range, to, curvature)) {
        @pending.push(middle)
        continue
      }
    }

    @draw_step()
  }

  true
}

// Draws the rest in steps that pass outside the range with separate uses by no more than the room.
// The result can't be tight by now, so a hasty search will do.
fn Drawing.follow_separate_uses(edit self, layout: Layout, room: Ratio) {
  claim @has_goal_of(old self) and @is_finished()

  while @look_ahead(layout, :hasty) {
    if @is_curved and @may_stick_out(layout, room) {
      @pending.push(layout.layer(@halfway(), :hasty))
    } else {
      @draw_step()
    }
  }
}

// Whether the next step's straight lines may pass outside the range with separate uses by more than
// the room. Levels where that has 0 in a divisor don't count.
fn Drawing.may_stick_out(self, layout: Layout, room: Ratio) -> Bool {
  proved require not @pending.is_empty()

  // Both ranges only narrow along the step, so this limit shrinks with it, and halving has to end.
  drawn = @ranges[@ranges.size - 1]
  last = layout.separately(@upper().sheet) else return false
  within = drawn.overlap(last.answer()) else panic("both hold the upper layer's outcomes")
  if not room.is_below(drawn.shift_to(within)) { return false }

  // Otherwise it's enough for that range to be nearly straight, since the lines start and end in
  // it.
  first = layout.separately(@lower.sheet) else return true
  middle = layout.separately(layout.sheet_at(@halfway())) else panic("divisors only narrow")
  curvature = first.curvature_toward(last)
  room.is_below(furthest_stray(first.answer(), middle.answer(), last.answer(), curvature))
}

// Returns a limit on how far either end of a sheet's range strays from its straight line along a
// step, given that range at the step's start, middle and end.
//
// The high end follows the highest of many paths, so it can have kinks, but they all point down. If
// no path's second derivative is larger than the curvature, lowering it by an arc that's an
// eighth of that deep makes it convex. And a convex curve is nowhere more than twice as far from
// its line as it is halfway along. The low end is the same, upside down.
fn furthest_stray(lower: Range, middle: Range, upper: Range, curvature: Ratio) -> Ratio {
  twice_line = lower.apply(:add, upper)
  twice_truth = middle.apply(:add, middle)
  twice_arc = curvature.div(Ratio(4)) else panic("4 isn't 0")
  twice_line.shift_to(twice_truth).add(twice_arc)
}

fn Drawing.new(take onto: Scale, is_curved: Bool, take first: Layer) -> Drawing {
  proved require first.level == onto.levels[0]
  claim result.onto.levels == (old onto).levels and result.is_curved == is_curved

  Drawing {
    onto,
    is_curved,
    levels: [first.level],
    ranges: [first.span.range],
    lower: first,
    reached: 1,
    pending: [],
  }
}

// Works out the scale's next level if no layer is pending. Returns false once there's no step left.
fn Drawing.look_ahead(edit self, layout: Layout, effort: Effort) -> Bool {
  claim @has_goal_of(old self)
  claim if result { not @pending.is_empty() } else { @is_finished() }

  if not @pending.is_empty() { return true }
  if @reached == @onto.levels.size { return false }
  @pending.push(layout.layer(@onto.levels[@reached], effort))
  @reached += 1
  true
}

// Returns the layer where the next step ends.
fn Drawing.upper(self) -> read Layer { @pending[@pending.size - 1] }

// Returns the level that's halfway along the next step.
fn Drawing.halfway(self) -> Ratio {
  proved require not @pending.is_empty()
  claim is_unit(result) and below(@lower.level, result)
  claim below(result, @pending[@pending.size - 1].level)

  @lower.level.halfway_to(@upper().level)
}

fn Drawing.draw_step(edit self) {
  claim @has_goal_of(old self)

  upper = @pending.pop() else panic("there's a step to draw")

  // A range that isn't exact may stick out of the one before it, but no outcome does.
  drawn = @ranges[@ranges.size - 1]
  @ranges.push(upper.span.range.overlap(drawn) else panic("both hold the outcomes at this level"))
  @levels.push(upper.level)
  @lower = upper
}

fn Drawing.estimate(take self) -> Fuzzy {
  proved require @is_finished()
  claim result.scale.levels == (old self).levels

  Fuzzy { scale: Scale.of(@levels), ranges: @ranges }
}

fn Layout.layer(self, level: Ratio, effort: Effort) -> Layer {
  proved require is_unit(level)
  claim result.level == level

  sheet = @sheet_at(level)
  Layer { level, span: sheet.span(effort), sheet }
}

// The terms that claims use.

spec fn Drawing.has_goal_of(self, other: Drawing) -> Bool {
  @onto.levels == other.onto.levels and @is_curved == other.is_curved
}

spec fn Drawing.is_finished(self) -> Bool { @pending.is_empty() and @reached == @onto.levels.size }

// The levels rise from 0 to the layer's, and have this many of the scale's first ones.
spec fn is_drawn_up_to(levels: [Ratio], last: Layer, onto: Scale, count: Int) -> Bool {
  levels.size > 0
    and is_rising(levels)
    and levels[0].is_whole(0)
    and levels[levels.size - 1] == last.level
    and every k in 0..min(count, onto.levels.size) { scale.has_level(levels, onto.levels[k]) }
}

// The pending layers fall from the goal, and are all above the lower one.
spec fn leads_to(goal: Ratio, lower: Layer, pending: [Layer]) -> Bool {
  (if pending.is_empty() { lower.level == goal } else { pending[0].level == goal })
    and (every layer in pending { is_unit(layer.level) and below(lower.level, layer.level) })
    and every i in 0..pending.size, j in i + 1..pending.size {
      below(pending[j].level, pending[i].level)
    }
}
