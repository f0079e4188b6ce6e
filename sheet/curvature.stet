// How far a formula's true ends can stray from straight lines between two levels.
//
// Let t run from 0 at the lower level to 1 at the higher. Each given cell's ends move in straight
// lines, and so does a figure that stays some fixed fraction of the way across its range. Choosing
// such a figure for every cell gives an outcome that moves along a smooth path, and a true end
// follows whichever path is furthest out.

part of sheet

// Limits on the sizes of a cell's first derivative by t, its speed, and of its second, its
// curvature, along any such path. Only a limit is needed, so long fractions are rounded up.
data Motion { speed: Ratio, curvature: Ratio }

// Returns a limit on the size of the answer's second derivative by t, on the way from this sheet to
// the one at a higher level.
pub fn Sheet.curvature_toward(self, inner: Sheet) -> Ratio {
  var motions = List<Motion>()
  for place, range in @ranges {
    motion = if @live_rule(place) is some(rule) {
      @motion_of(place, rule, motions[rule.left], motions[rule.right])
    } else {
      Motion { speed: range.shift_to(inner.ranges[place]), curvature: Ratio(0) }
    }

    motions.push(Motion { speed: motion.speed.rough(:up), curvature: motion.curvature.rough(:up) })
  }

  motions[motions.size - 1].curvature
}

fn Sheet.motion_of(self, place: Size, rule: Rule, x: Motion, y: Motion) -> Motion {
  proved require rule.is_safe_in(@ranges)

  (left, right) = (@ranges[rule.left].rough(), @ranges[rule.right].rough())
  match rule.operation {
    :add | :subtract => Motion {
      speed: x.speed.add(y.speed),
      curvature: x.curvature.add(y.curvature),
    }

    // (xy)' = x'y + xy', and (xy)'' = x''y + xy'' + 2x'y'.
    :multiply => {
      (x_size, y_size) = (left.largest_size(), right.largest_size())
      Motion {
        speed: x.speed.mul(y_size).add(x_size.mul(y.speed)),
        curvature: x.curvature.mul(y_size)
          .add(x_size.mul(y.curvature))
          .add(Ratio(2).mul(x.speed).mul(y.speed)),
      }
    }

    // For z = x / y, z' = (x' - zy') / y, and z'' = (x'' - zy'' - 2z'y') / y.
    :divide => {
      z_size = @ranges[place].rough().largest_size()
      over_y = Range.only(Ratio(1)).apply(:divide, right).largest_size()
      speed = x.speed.add(z_size.mul(y.speed)).mul(over_y)
      Motion {
        speed,
        curvature: x.curvature
          .add(z_size.mul(y.curvature))
          .add(Ratio(2).mul(speed).mul(y.speed))
          .mul(over_y),
      }
    }
  }
}
