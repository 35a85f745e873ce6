// How far each point of a span strays from where its member's ends would carry it, in eight lanes.
import ./lanes { Lanes, Vecs, lane_count, zeros }

// From t = 0 to t = 1 it's the line from `start` to `end`, plus
// `arch × (even + odd × (1 - 2t) + crown × arch)`, where arch = t(1 - t).
pub data Curve { start: Vecs = Vecs {}, end: Vecs = Vecs {}, even: Vecs, odd: Vecs, crown: Vecs }

pub inline fn Curve.at(self, t: Lanes) -> Vecs {
  arch = t * (1.0 - t)
  bent = @even + @odd.scaled(1.0 - t * 2.0) + @crown.scaled(arch)
  @start + (@end - @start).scaled(t) + bent.scaled(arch)
}

// The first derivative of `at`.
inline fn Curve.slope(self, t: Lanes) -> Vecs {
  (arch, fall) = (t * (1.0 - t), 1.0 - t * 2.0)
  @end - @start + (@even + @crown.scaled(arch * 2.0)).scaled(fall) + @odd.scaled(1.0 - arch * 6.0)
}

// The second.
inline fn Curve.bend(self, t: Lanes) -> Vecs {
  (arch, fall) = (t * (1.0 - t), 1.0 - t * 2.0)
  @crown.scaled(2.0 - arch * 12.0) - @even * 2.0 - @odd.scaled(fall * 6.0)
}

// A curve is searched in this many equal parts, which are too short to have two peaks that count.
pub const part_count = lane_count

// Returns the square of the farthest stray at the ends, or in one of those parts, counting from 0.
pub inline fn Curve.peak_squared(self, part: Lanes) -> Lanes {
  width = 1.0 / F64(part_count)
  (from, to) = (part * width, (1.0 + part) * width)
  var t = (from + to) * 0.5

  // This is Newton's method. Where there's no peak to aim for, it goes uphill to the part's end.
  for _ in 0..4 {
    (stray, slope) = (@at(t), @slope(t))
    rise = stray.dot(slope)
    rounding_off = -(slope.length_squared() + stray.dot(@bend(t)))
    uphill = rise.if_above(zeros, to, from)
    t = rounding_off.if_above(zeros, t + rise / rounding_off, uphill).max(from).min(to)
  }

  // A dip next to one of the curve's ends can send the search away from it.
  @at(t).length_squared().max(@start.length_squared()).max(@end.length_squared())
}
