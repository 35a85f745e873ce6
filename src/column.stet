// A beam with a push or a pull along it. A push makes it easier to bend, until it buckles, and a
// pull makes it harder.
import math { pi }
import ./beam { Beam, Diagram, Stiffness }
import ./mechanics { Movement, Vec, Wrench, zero }

// A stiffness matrix for bending in one plane. Its rows are the angles of the start and the end to
// the chord between them, and the tilt of that chord.
type Rates = [[F64; 3]; 3]

pub type Column { beam: Beam, stretch: F64, twist: F64, wide: Rates, deep: Rates }

// Returns none if it buckles between its ends, even with the nodes there fixed.
pub fn Column.of(beam: Beam, stiffness: Stiffness, tension: Diagram) -> Column? {
  Column {
    beam,
    stretch: stiffness.stretch / beam.length,
    twist: stiffness.twist / beam.length,
    wide: try bending(beam, stiffness.wide, stiffness.shear, tension),
    deep: try bending(beam, stiffness.deep, stiffness.shear, tension),
  }
}

// Returns what the nodes at the start and the end have to apply, to move its ends so.
pub inline fn Column.end_wrenches(self, start: Movement, end: Movement) -> (Wrench, Wrench) {
  along = @beam.along
  pull = Wrench {
    force: along * (@stretch * (end.shift - start.shift).dot(along)),
    moment: along * (@twist * (end.turn - start.turn).dot(along)),
  }

  tilt = along.cross(end.shift - start.shift) / @beam.length
  (at_start, at_end) = @bent(start.turn - tilt, end.turn - tilt, tilt)
  (at_start - pull, at_end + pull)
}

// The same, for turning it as a whole by one radian about an axis. Only its tension resists that.
pub fn Column.tilted(self, axis: Vec) -> (Wrench, Wrench) { @bent(zero, zero, axis) }

inline fn Column.bent(self, start: Vec, end: Vec, tilt: Vec) -> (Wrench, Wrench) {
  var moments = [zero; 3]
  for row in 0..3 {
    moments[row] = about(@beam.deep, @wide[row], start, end, tilt)
      + about(@beam.wide, @deep[row], start, end, tilt)
  }

  force = (moments[2] - moments[0] - moments[1]).cross(@beam.along) / @beam.length
  (Wrench { force: -force, moment: moments[0] }, Wrench { force, moment: moments[1] })
}

inline fn about(hinge: Vec, rates: [F64; 3], start: Vec, end: Vec, tilt: Vec) -> Vec {
  hinge * (rates[0] * start.dot(hinge) + rates[1] * end.dot(hinge) + rates[2] * tilt.dot(hinge))
}

// A tension that changes along the beam is followed in pieces. In each it changes by no more than
// this part of EI / length², which keeps a buckling load right to about a ten-thousandth. The most
// pieces are enough for 300 times the load that would buckle the beam as a mast.
const slight_change = 0.01
const most_pieces = 64

fn bending(beam: Beam, rigidity: F64, shear: F64, tension: Diagram) -> Rates? {
  change = tension.end - tension.start
  needed = change.abs() * beam.length * beam.length / (rigidity * slight_change)
  count = if needed <= 1.0 { 1 } else { needed.cbrt().ceil().to_int_clamped(1, most_pieces) }
  (length, step) = (beam.length / F64(count), change / F64(count))
  var rates = try piece(length, rigidity, shear, tension.start + 0.5 * step, step)
  for i in 1..count {
    next = try piece(length, rigidity, shear, tension.start + (F64(i) + 0.5) * step, step)
    rates = try joined(rates, next, F64(i))
  }

  if beam.start_pinned and not release(edit rates, 0) { return none }
  if beam.end_pinned and not release(edit rates, 1) { return none }
  rates
}

// This is exact for an even tension (Engesser's theory), and first-order in its change.
fn piece(length: F64, rigidity: F64, shear: F64, tension: F64, change: F64) -> Rates? {
  if not tension > -shear { return none }
  square = tension / (1.0 + tension / shear) * length * length / (4.0 * rigidity)
  if not square > -pi * pi { return none }

  // Its shape is the sum of an arc, an S-curve and a tilt.
  (in_bending, in_shear) = (stiffening(square), 4.0 * rigidity / (shear * length * length))
  arc_rate = rigidity / length * (1.0 + square * in_bending)
  curve_rate = rigidity / length / (in_bending + in_shear)
  (with_tilt, with_curve) = (change * length / 12.0, change * length / (60.0 + 180.0 * in_shear))
  [
    [curve_rate + arc_rate - 2.0 * with_curve, curve_rate - arc_rate, -with_tilt],
    [curve_rate - arc_rate, curve_rate + arc_rate + 2.0 * with_curve, with_tilt],
    [-with_tilt, with_tilt, tension * length],
  ]
}

// Returns (x coth x - 1) / x². It's given x², which is negative for a push.
fn stiffening(square: F64) -> F64 {
  if square.abs() < 0.01 {
    return 1.0 / 3.0 - square * (1.0 / 45.0 - square * (2.0 / 945.0 - square * (1.0 / 4725.0)))
  }

  x = square.abs().sqrt()
  (x / (if square > 0.0 { x.tanh() } else { x.tan() }) - 1.0) / square
}

// Glues one piece to the end of a length of so many others. Returns none if they buckle there.
fn joined(first: Rates, next: Rates, count: F64) -> Rates? {
  // The last two rows are the angle to the chord where they meet, and the first one's extra tilt.
  var both = [[0.0; 5]; 5]
  add_part(edit both, first, [
    [1.0, 0.0, 0.0, 0.0, -1.0],
    [0.0, 0.0, 0.0, 1.0, -1.0],
    [0.0, 0.0, 1.0, 0.0, 1.0],
  ])
  add_part(edit both, next, [
    [0.0, 0.0, 0.0, 1.0, count],
    [0.0, 1.0, 0.0, 0.0, count],
    [0.0, 0.0, 1.0, 0.0, -count],
  ])
  if not (release(edit both, 3) and release(edit both, 4)) { return none }
  var rates = [[0.0; 3]; 3]
  for i in 0..3 {
    for j in 0..3 { rates[i][j] = both[i][j] }
  }

  rates
}

// `angles` has each of the part's three angles, in terms of the whole's five.
inline fn add_part(edit whole: [[F64; 5]; 5], part: Rates, angles: [[F64; 5]; 3]) {
  for i, row in part {
    for k in 0..5 {
      moment = row[0] * angles[0][k] + row[1] * angles[1][k] + row[2] * angles[2][k]
      for j in 0..5 { whole[k][j] += moment * angles[i][j] }
    }
  }
}

// Lets one of the movements find its own place, which leaves zeros in its row and column. Returns
// false if nothing resists it.
inline fn release<n>(edit rates: [[F64; n]; n], free: Size) -> Bool {
  own = copy rates[free]
  if not own[free] > 0.0 { return false }
  for i in 0..n {
    ratio = own[i] / own[free]
    for j in 0..n {
      rates[i][j] = if j == free { 0.0 } else { rates[i][j] - ratio * own[j] }
    }
  }

  true
}
