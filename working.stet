// Working out a formula, level by level.

part of fuzzynum

// What a formula comes to. If it's tight, each range that the estimate keeps is exactly the true
// one, and between those levels, each end is within 1% of the largest size in its widest range.
pub data Answer { estimate: Fuzzy, is_tight: Bool }

// A formula at one level, and what it comes to there.
data Layer { level: Ratio, sheet: Sheet, span: Span }

// At each level that the estimate keeps, its range holds every true outcome. It keeps every level
// of the inputs. If the formula multiplies two vague parts or divides by one, it also gets a level
// at each of `steps` equal steps, and more where it takes those to be tight. If it isn't tight, no
// end at any level is outside the range with separate uses by more than 1% of the largest size in
// the widest range. This fails if a divisor's true widest range has 0, and may fail if it can't be
// shown not to.
pub fn Formula.work_out(self, steps: Steps = default_steps) -> Answer fails Problem {
  if @as_one_operation(steps) is some(estimate) { return Answer { estimate, is_tight: true } }

  var onto = Scale.ends()
  for _, estimate in @inputs { onto = onto.merged(estimate.scale) }
  is_curved = @is_curved()
  var layout = @lay_out()
  layout.widest = layout.widest.factored()
  layout.draw(if is_curved { onto.with_steps(steps) } else { onto }, is_curved)
}

// Works out each of these levels, and halves any step of a curve that isn't known to be close
// enough. That's to the true range while the answer may still be tight, and after that, to the
// range with separate uses.
fn Layout.draw(self, onto: Scale, is_curved: Bool) -> Answer {
  claim result.estimate.scale.includes(onto)
  claim if not is_curved { result.estimate.scale.levels == onto.levels }

  var lower = @layer(onto.levels[0], may_be_tight: true)
  var levels: List<Ratio> = [lower.level], ranges: List<Range> = [lower.span.range]
  var is_tight = lower.span.is_exact
  room = lower.span.range.largest_size().div(Ratio(100)) else panic("100 isn't 0")
  for step in 1..onto.levels.size {
    invariant is_drawn_up_to(levels, lower, onto, step) and lower.level == onto.levels[step - 1]
    invariant is_nested(ranges)
    invariant ranges.size == levels.size and (is_curved or levels == onto.levels[..step])

    // The layers still to reach in this step, with the next one last.
    var pending: List<Layer> = [@layer(onto.levels[step], is_tight)]
    while pending.pop() is some(upper) {
      invariant is_drawn_up_to(levels, lower, onto, step)
        and leads_to(onto.levels[step], lower, pending)
      invariant is_nested(ranges)
      invariant is_curved
        or (pending.size <= 1 and levels == onto.levels[..step + 1 - pending.size])

      is_tight = is_tight and upper.span.is_exact

      // A true end stays between where it starts and where it stops, so halving has to end.
      if is_tight and is_curved and room.is_below(lower.span.range.shift_to(upper.span.range)) {
        middle = @layer(lower.level.halfway_to(upper.level), is_tight)
        is_tight = middle.span.is_exact
        if is_tight
            and room.is_below(
              furthest_stray(
                lower.span.range,
                middle.span.range,
                upper.span.range,
                lower.sheet.curvature_toward(upper.sheet),
              )
            ) {
          pending.push(upper)
          pending.push(middle)
          continue
        }
      }

      drawn = ranges[ranges.size - 1]
      if not is_tight and is_curved and @may_stick_out(drawn, lower, upper, room) {
        middle = @layer(lower.level.halfway_to(upper.level), is_tight)
        pending.push(upper)
        pending.push(middle)
        continue
      }

      // A range that isn't exact may stick out of the one before it, but no outcome does.
      range = upper.span.range.overlap(drawn) else panic("both hold the outcomes at this level")
      levels.push(upper.level)
      ranges.push(range)
      lower = upper
    }
  }

  Answer { estimate: Fuzzy { scale: Scale.of(levels), ranges }, is_tight }
}

// Returns a limit on how far either end of a sheet's range strays from its straight line along a
// step, given that range at the step's start, middle and end.
//
// The high end follows the highest of many paths, so it can have kinks, but they all point down. If
// no path's second derivative is larger than the curvature, lowering it by an arc that's an
// eighth of that deep makes it convex. And a convex curve is nowhere more than twice as far from
// its line as it is halfway along. The low end is the same, upside down.
fn furthest_stray(lower: Range, middle: Range, upper: Range, curvature: Ratio) -> Ratio {
  twice_line = lower.apply(:add, upper)
  twice_truth = middle.apply(:add, middle)
  twice_arc = curvature.div(Ratio(4)) else panic("4 isn't 0")
  twice_line.shift_to(twice_truth).add(twice_arc)
}

// Whether straight lines from the range that's drawn at the lower layer may pass outside the range
// with separate uses by more than the room. Levels where that has 0 in a divisor don't count.
fn Layout.may_stick_out(self, drawn: Range, lower: Layer, upper: Layer, room: Ratio) -> Bool {
  proved require is_unit(lower.level) and is_unit(upper.level) and below(lower.level, upper.level)

  // Both ranges only narrow along the step, so this limit shrinks with it, and halving has to end.
  last = @separately(upper.sheet) else return false
  within = drawn.overlap(last.answer()) else panic("both hold the upper layer's outcomes")
  if not room.is_below(drawn.shift_to(within)) { return false }

  // Otherwise it's enough for that range to be nearly straight, since the lines start and end in
  // it.
  first = @separately(lower.sheet) else return true
  level = lower.level.halfway_to(upper.level)
  middle = @separately(@sheet_at(level)) else panic("divisors only narrow")
  curvature = first.curvature_toward(last)
  room.is_below(furthest_stray(first.answer(), middle.answer(), last.answer(), curvature))
}

// One operation on two different inputs is just that operation on their estimates, down to the
// levels that it gains. Returns none for any other formula.
fn Formula.as_one_operation(self, steps: Steps) -> Fuzzy? fails Problem {
  [_, _, :derived(rule)] = @terms else return none
  (a, b) = (try @estimate_at(rule.left), try @estimate_at(rule.right))
  match rule.operation {
    :add => a.add(b)
    :subtract => a.sub(b)
    :multiply => a.mul(b, steps)
    :divide => a.div(b, steps)
  }
}

// Returns none for a derived term.
fn Formula.estimate_at(self, place: Size) -> Fuzzy? fails Problem {
  match @terms[place] {
    :figure(figure) => Fuzzy.exactly(figure)
    :input(name) => @inputs[name]
    :derived(_) => none
  }
}

// Whether it multiplies two vague parts, or divides by one. Any other formula has straight sides
// between its inputs' levels.
fn Formula.is_curved(self) -> Bool {
  var is_vague = List<Bool>()
  for term in @terms {
    match term {
      :figure(_) => is_vague.push(false)
      :input(name) => is_vague.push(not @inputs[name].is_exact())
      :derived(rule) => {
        (left, right) = (is_vague[rule.left], is_vague[rule.right])
        if rule.operation is :multiply and left and right { return true }
        if rule.operation is :divide and right { return true }
        is_vague.push(left or right)
      }
    }
  }

  false
}

fn Layout.layer(self, level: Ratio, may_be_tight: Bool) -> Layer {
  proved require is_unit(level)
  claim result.level == level

  sheet = @sheet_at(level)
  Layer { level, span: sheet.span(if may_be_tight { :thorough } else { :hasty }), sheet }
}

// The terms that claims use.

// The levels rise from 0 to the layer's, and have those of the scale that come before this step's
// end.
spec fn is_drawn_up_to(levels: [Ratio], last: Layer, onto: Scale, step: Int) -> Bool {
  levels.size > 0
    and is_rising(levels)
    and levels[0].is_whole(0)
    and levels[levels.size - 1] == last.level
    and every k in 0..min(step, onto.levels.size) { scale.has_level(levels, onto.levels[k]) }
}

// The pending layers fall from the goal, and are all above the lower one.
spec fn leads_to(goal: Ratio, lower: Layer, pending: [Layer]) -> Bool {
  (if pending.is_empty() { lower.level == goal } else { pending[0].level == goal })
    and (every layer in pending { is_unit(layer.level) and below(lower.level, layer.level) })
    and every i in 0..pending.size, j in i + 1..pending.size {
      below(pending[j].level, pending[i].level)
    }
}
