// The levels of plausibility that an estimate has a range for.

import ./ratio { Ratio, at_most, below, equal, is_blend, is_unit }

part proofs/scale

// Rising levels, from 0 to 1.
pub type Scale { pub readonly levels: List<Ratio> }
  claim is_scale(@levels)

// A place on a scale: this fraction of the way from the level at `step` to the next one.
pub data Position { step: Size, fraction: Ratio }

// How many equal steps a curve is drawn in.
pub type Steps = Size where it >= 1

// The scale that has only 0 and 1.
pub fn Scale.ends() -> Scale {
  claim result.levels.size == 2

  Scale { levels: [Ratio(0), Ratio(1)] }
}

pub fn Scale.of(take levels: List<Ratio>) -> Scale {
  proved require is_scale(levels)
  claim result.levels == old levels

  Scale { levels }
}

// The scale that rises in equal steps.
pub fn Scale.even(steps: Steps) -> Scale {
  claim result.levels.size == steps + 1
  claim every k, level in result.levels { level.is_fraction(k, steps) }

  levels = List.filled_by(steps + 1, k => Ratio.fraction(k, steps) else panic("steps isn't 0"))

  Scale { levels }
}

// The squares of the levels of `Scale.even`.
pub fn Scale.squares(steps: Steps) -> Scale {
  claim result.levels.size == steps + 1
  claim every k, level in result.levels { level.is_fraction(k * k, steps * steps) }

  levels =
    List.filled_by(steps + 1, k => Ratio.fraction(k * k, steps * steps) else panic("steps isn't 0"))
  prove every i in 0..levels.size, j in i + 1..levels.size { below(levels[i], levels[j]) } by {
    ratio.order_of_fractions(levels[j], j * j, steps * steps, levels[i], i * i, steps * steps)
  }

  Scale { levels }
}

// Returns this scale with a level added at each of some equal steps.
pub fn Scale.with_steps(self, steps: Steps) -> Scale {
  claim result.includes(self) and result.has_steps(steps)

  even = Scale.even(steps)
  finer = @merged(even)
  prove every k in 0..=steps {
    has_level(finer.levels, even.levels[k]) and even.levels[k].is_fraction(k, steps)
  }

  finer
}

// Returns the scale that has the levels of both.
pub fn Scale.merged(self, other: Scale) -> Scale {
  claim result.includes(self) and result.includes(other)
  claim result.comes_from(self, other)

  // Both scales end at 1, so they run out together.
  var levels = List<Ratio>(), i = 0, j = 0
  while i < @levels.size and j < other.levels.size {
    decreases @levels.size - i + other.levels.size - j
    invariant (i == @levels.size) == (j == other.levels.size)
    invariant is_rising(levels)
    invariant if levels.is_empty() { i == 0 and j == 0 } else { levels[0].is_whole(0) }
    invariant if i == @levels.size { levels[levels.size - 1].is_whole(1) }
    invariant if i < @levels.size and not levels.is_empty() {
      below(levels[levels.size - 1], @levels[i]) and below(levels[levels.size - 1], other.levels[j])
    }

    // No level of this scale has been skipped.
    invariant every k in 0..i { has_level(levels, @levels[k]) }

    // Nor has one of the other's.
    invariant every k in 0..j { has_level(levels, other.levels[k]) }

    order = @levels[i].compare(other.levels[j])
    levels.push(if order <= 0 { @levels[i] } else { other.levels[j] })
    if order <= 0 { i += 1 }
    if order >= 0 { j += 1 }
  }

  Scale { levels }
}

pub fn Scale.locate(self, level: Ratio) -> Position {
  proved require is_unit(level)
  claim @is_at(result, level)

  // Most estimates are shapes, whose one step runs from 0 to 1.
  if @levels.size == 2 { return Position { step: 0, fraction: level } }

  // Level 1 is at the end of the last step, since no step starts there.
  step = @levels[1..@levels.size - 1].partition_point(start => not level.is_below(start))
  fraction = level.progress(@levels[step], @levels[step + 1])
  proof {
    ratio.blend_leaves_start(level, @levels[step], @levels[step + 1], fraction)
    ratio.blend_reaches_end(level, @levels[step], @levels[step + 1], fraction)
  }

  Position { step, fraction }
}

pub fn Scale.level_at(self, position: Position) -> Ratio {
  proved require position.step + 1 < @levels.size and is_unit(position.fraction)
  claim is_blend(result, @levels[position.step], @levels[position.step + 1], position.fraction)
  claim is_unit(result)

  level = @levels[position.step].toward(@levels[position.step + 1], position.fraction)
  proof {
    ratio.blend_leaves_start(
      level,
      @levels[position.step],
      @levels[position.step + 1],
      position.fraction,
    )
    ratio.blend_reaches_end(
      level,
      @levels[position.step],
      @levels[position.step + 1],
      position.fraction,
    )
  }

  level
}

// Moves each level from its position on `source` to the same position on `target`.
pub fn Scale.moved(self, source: Scale, target: Scale) -> Scale {
  proved require source.levels.size == target.levels.size
  claim result.levels.size == @levels.size
  claim if target.is_under(source) { result.is_under(self) }
  claim if source.is_under(target) { @is_under(result) }
  claim every i, level in @levels, k, from in source.levels {
    if equal(level, from) { equal(result.levels[i], target.levels[k]) }
  }

  positions = @levels.map(level => source.locate(level))
  levels = positions.map(position => target.level_at(position))
  proof moving_keeps_order(@levels, source, positions, levels, target)
  prove every i, level in @levels, k, from in source.levels {
    if equal(level, from) { equal(levels[i], target.levels[k]) }
  } by {
    source.position_is_within_step(positions[i], level)
    target.position_is_within_step(positions[i], levels[i])
  }

  Scale { levels }
}

// The terms that claims use.

pub spec fn is_scale(levels: [Ratio]) -> Bool {
  levels.size >= 2
    and levels[0].is_whole(0)
    and levels[levels.size - 1].is_whole(1)
    and is_rising(levels)
}

pub spec fn is_rising(levels: [Ratio]) -> Bool {
  (every level in levels { is_unit(level) })
    and every i in 0..levels.size, j in i + 1..levels.size { below(levels[i], levels[j]) }
}

pub spec fn has_level(levels: [Ratio], level: Ratio) -> Bool {
  any kept in levels { equal(kept, level) }
}

pub spec fn Scale.includes(self, other: Scale) -> Bool {
  every level in other.levels { has_level(@levels, level) }
}

// Each level is one of a's or b's.
pub spec fn Scale.comes_from(self, a: Scale, b: Scale) -> Bool {
  every level in @levels { has_level(a.levels, level) or has_level(b.levels, level) }
}

// The scale has 0, 1 / steps, 2 / steps and so on, up to 1.
pub spec fn Scale.has_steps(self, steps: Int) -> Bool {
  every k in 0..=steps {
    any level in @levels { level.is_fraction(k, steps) }
  }
}

// Each level is at most the one with the same index on the other scale.
pub spec fn Scale.is_under(self, other: Scale) -> Bool {
  @levels.size == other.levels.size
    and every i, level in @levels { at_most(level, other.levels[i]) }
}

// Each level has one position, since only the last step includes its end.
pub spec fn Scale.is_position(self, position: Position) -> Bool {
  position.step + 1 < @levels.size
    and is_unit(position.fraction)
    and (position.step + 2 == @levels.size or not position.fraction.is_whole(1))
}

pub spec fn Scale.is_at(self, position: Position, level: Ratio) -> Bool {
  @is_position(position)
    and is_blend(level, @levels[position.step], @levels[position.step + 1], position.fraction)
}

pub spec fn is_earlier(a: Position, b: Position) -> Bool {
  a.step < b.step or (a.step == b.step and below(a.fraction, b.fraction))
}
