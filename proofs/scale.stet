// Positions on a scale are in the same order as their levels.

part of scale

pub proof fn Scale.positions_follow_levels(
  self,
  a: Position,
  at_a: Ratio,
  b: Position,
  at_b: Ratio,
) {
  require @is_at(a, at_a), @is_at(b, at_b)
  claim below(at_a, at_b) == is_earlier(a, b)

  ratio.blend_leaves_start(at_a, @levels[a.step], @levels[a.step + 1], a.fraction)
  ratio.blend_reaches_end(at_a, @levels[a.step], @levels[a.step + 1], a.fraction)
  ratio.blend_leaves_start(at_b, @levels[b.step], @levels[b.step + 1], b.fraction)
  ratio.blend_reaches_end(at_b, @levels[b.step], @levels[b.step + 1], b.fraction)
  if a.step == b.step {
    ratio.blends_follow_fractions(
      at_a,
      a.fraction,
      at_b,
      b.fraction,
      @levels[a.step],
      @levels[a.step + 1],
    )
  }
}

proof fn Scale.ends_have_end_positions(self, position: Position, level: Ratio) {
  require @is_at(position, level)
  claim level.is_whole(0) == (position.step == 0 and position.fraction.is_whole(0))
  claim level.is_whole(1) == position.fraction.is_whole(1)

  ratio.blend_leaves_start(
    level,
    @levels[position.step],
    @levels[position.step + 1],
    position.fraction,
  )
  ratio.blend_reaches_end(
    level,
    @levels[position.step],
    @levels[position.step + 1],
    position.fraction,
  )
}

// A level is on a step at the fraction that its position gives, unless it's at the step's end,
// where its position is on the next one.
pub spec fn Scale.fraction_on(self, step: Int, position: Position) -> Ratio {
  if position.step == step { position.fraction } else { @levels[@levels.size - 1] }
}

pub proof fn Scale.level_is_on_step(self, step: Int, position: Position, level: Ratio) {
  require @is_at(position, level), 0 <= step < @levels.size - 1
  require at_most(@levels[step], level), at_most(level, @levels[step + 1])
  claim is_blend(level, @levels[step], @levels[step + 1], @fraction_on(step, position))
  claim position.step == step or (position.step == step + 1 and position.fraction.is_whole(0))

  @position_is_within_step(position, level)
  if position.step != step {
    ratio.end_is_a_blend(level, @levels[step], @levels[step + 1], @fraction_on(step, position))
  }
}

pub proof fn Scale.position_is_within_step(self, position: Position, level: Ratio) {
  require @is_at(position, level)

  spec start = @levels[position.step]
  spec end = @levels[position.step + 1]

  claim at_most(start, level) and at_most(level, end)
  claim equal(start, level) == position.fraction.is_whole(0)
  claim equal(level, end) == position.fraction.is_whole(1)

  ratio.blend_leaves_start(level, start, end, position.fraction)
  ratio.blend_reaches_end(level, start, end, position.fraction)
}

// A step of a finer scale never crosses a level of this one.
pub proof fn Scale.finer_step_stays_within_step(self, finer: Scale, step: Int, position: Position) {
  require finer.includes(self),
    0 <= step < finer.levels.size - 1,
    @is_at(position, finer.levels[step])
  claim at_most(@levels[position.step], finer.levels[step])
  claim at_most(finer.levels[step + 1], @levels[position.step + 1])

  @position_is_within_step(position, finer.levels[step])
  prove below(finer.levels[step], @levels[position.step + 1])
}

proof fn moving_keeps_order(
  before: [Ratio],
  source: Scale,
  positions: [Position],
  after: [Ratio],
  target: Scale,
) {
  require is_scale(before), positions.size == before.size, after.size == before.size
  require every i, position in positions {
    source.is_at(position, before[i]) and target.is_at(position, after[i]) and is_unit(after[i])
  }

  claim is_scale(after)
  claim if target.is_under(source) {
    every i, level in after { at_most(level, before[i]) }
  }

  claim if source.is_under(target) {
    every i, level in after { at_most(before[i], level) }
  }

  last = before.size - 1
  source.ends_have_end_positions(positions[0], before[0])
  target.ends_have_end_positions(positions[0], after[0])
  source.ends_have_end_positions(positions[last], before[last])
  target.ends_have_end_positions(positions[last], after[last])

  // The levels' order gives the positions' order on one scale, which gives the new levels' on the
  // other.
  prove every i in 0..after.size, j in i + 1..after.size { below(after[i], after[j]) } by {
    source.positions_follow_levels(positions[i], before[i], positions[j], before[j])

    // This is the way back, from positions to levels.
    target.positions_follow_levels(positions[i], after[i], positions[j], after[j])
  }

  // Whichever scale is lower has the lower level at each position.
  prove every i, position in positions {
    (if target.is_under(source) { at_most(after[i], before[i]) })
      and (if source.is_under(target) { at_most(before[i], after[i]) })
  } by {
    source.lower_scale_has_lower_level(position, before[i], target, after[i])

    // This is for when the target is the lower one.
    target.lower_scale_has_lower_level(position, after[i], source, before[i])
  }
}

proof fn Scale.lower_scale_has_lower_level(
  self,
  position: Position,
  level: Ratio,
  other: Scale,
  other_level: Ratio,
) {
  require @is_at(position, level), other.is_at(position, other_level)
  claim if @is_under(other) { at_most(level, other_level) }

  step = position.step
  if @is_under(other) {
    ratio.blends_follow_ends(
      level,
      @levels[step],
      @levels[step + 1],
      other_level,
      other.levels[step],
      other.levels[step + 1],
      position.fraction,
    )
  }
}

pub proof fn squares_are_under_even_levels(squares: Scale, even: Scale, steps: Int) {
  require squares.levels.size == steps + 1, even.levels.size == steps + 1
  require every k, level in squares.levels { level.is_fraction(k * k, steps * steps) }
  require every k, level in even.levels { level.is_fraction(k, steps) }
  claim squares.is_under(even)
}

// The levels that were reached, and then the pending ones from last to first, make a finer scale.
pub spec fn is_partway(reached: [Ratio], pending: [Ratio], onto: Scale) -> Bool {
  reached.size > 0
    and reached[0].is_whole(0)
    and is_rising(reached)
    and (every level in pending { is_unit(level) and below(reached[reached.size - 1], level) })
    and (every i in 0..pending.size, j in i + 1..pending.size { below(pending[j], pending[i]) })
    and (if pending.size > 0 { pending[0] } else { reached[reached.size - 1] }).is_whole(1)
    and every level in onto.levels { has_level(reached, level) or has_level(pending, level) }
}
