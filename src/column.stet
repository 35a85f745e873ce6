// A beam with a push or a pull along it. A push makes it easier to bend, until it buckles, and a
// pull makes it harder.
import math { pi }
import ./beam { Beam, Diagram, Stiffness }
import ./mechanics { Movement, Vec, Wrench }

// A stiffness matrix for bending in one plane. Its rows are the turn of the start, the turn of the
// end, and the end's shift away from the start.
type Rates = [[F64; 3]; 3]

pub type Column { beam: Beam, stretch: F64, twist: F64, wide: Rates, deep: Rates }

// Returns none if it buckles between its ends, even with the nodes there held still.
pub fn Column.of(beam: Beam, stiffness: Stiffness, tension: Diagram) -> Column? {
  Column {
    beam,
    stretch: stiffness.stretch / beam.length,
    twist: stiffness.twist / beam.length,
    wide: try bending(beam, stiffness.wide, stiffness.shear, tension),
    deep: try bending(beam, stiffness.deep, stiffness.shear, tension),
  }
}

// Returns what the nodes at the start and the end have to apply, to move its ends so.
pub inline fn Column.end_wrenches(self, start: Movement, end: Movement) -> (Wrench, Wrench) {
  along = @beam.along
  pull = Wrench {
    force: along * (@stretch * (end.shift - start.shift).dot(along)),
    moment: along * (@twist * (end.turn - start.turn).dot(along)),
  }

  (wide_start, wide_end) = bent(@wide, @beam.wide, @beam.deep, start, end)
  (deep_start, deep_end) = bent(@deep, @beam.deep, -@beam.wide, start, end)
  (wide_start + deep_start - pull, wide_end + deep_end + pull)
}

inline fn bent(
  rates: Rates,
  toward: Vec,
  hinge: Vec,
  start: Movement,
  end: Movement,
) -> (Wrench, Wrench) {
  (a, b, shift) =
    (start.turn.dot(hinge), end.turn.dot(hinge), (end.shift - start.shift).dot(toward))
  var needed = [0.0; 3]
  for i, row in rates { needed[i] = row[0] * a + row[1] * b + row[2] * shift }
  force = toward * needed[2]
  (Wrench { force: -force, moment: hinge * needed[0] }, Wrench { force, moment: hinge * needed[1] })
}

// A tension that changes along the beam is followed in pieces. In each it changes by no more than
// this part of EI / length², which keeps a buckling load right to about a ten-thousandth. The most
// pieces are enough for 300 times the load that would buckle the beam as a mast.
const slight_change = 0.01
const most_pieces = 64

fn bending(beam: Beam, rigidity: F64, shear: F64, tension: Diagram) -> Rates? {
  change = tension.end - tension.start
  needed = change.abs() * beam.length * beam.length / (rigidity * slight_change)
  count = if needed <= 1.0 { 1 } else { needed.cbrt().ceil().to_int_clamped(1, most_pieces) }
  (length, step) = (beam.length / F64(count), change / F64(count))
  var rates = try piece(length, rigidity, shear, tension.start + 0.5 * step, step)
  for i in 1..count {
    next = try piece(length, rigidity, shear, tension.start + (F64(i) + 0.5) * step, step)
    rates = try joined(rates, next)
  }

  if beam.start_pinned and not release(edit rates, 0) { return none }
  if beam.end_pinned and not release(edit rates, 1) { return none }
  rates
}

// This is exact for an even tension (Engesser's theory), and first-order in its change.
fn piece(length: F64, rigidity: F64, shear: F64, tension: F64, change: F64) -> Rates? {
  if not tension > -shear { return none }
  square = tension / (1.0 + tension / shear) * length * length / (4.0 * rigidity)
  if not square > -pi * pi { return none }

  // The piece's shape is the sum of an arc, an S-curve and a tilt of its chord.
  (arc, curve, tilt) = ([-1.0, 1.0, 0.0], [1.0, 1.0, -2.0 / length], [0.0, 0.0, 1.0 / length])
  (in_bending, in_shear) = (stiffening(square), 4.0 * rigidity / (shear * length * length))
  arc_rate = rigidity / length * (1.0 + square * in_bending)
  curve_rate = rigidity / length / (in_bending + in_shear)
  (with_tilt, with_curve) = (change * length / 12.0, change * length / (60.0 + 180.0 * in_shear))
  var rates = [[0.0; 3]; 3]
  for i in 0..3 {
    for j in 0..3 {
      rates[i][j] = arc_rate * arc[i] * arc[j]
        + curve_rate * curve[i] * curve[j]
        + tension * length * tilt[i] * tilt[j]
        + with_tilt * (arc[i] * tilt[j] + tilt[i] * arc[j])
        + with_curve * (arc[i] * curve[j] + curve[i] * arc[j])
    }
  }

  rates
}

// Returns (x coth x - 1) / x², given x². That's negative for a push.
fn stiffening(square: F64) -> F64 {
  if square.abs() < 0.01 {
    return 1.0 / 3.0 - square * (1.0 / 45.0 - square * (2.0 / 945.0 - square * (1.0 / 4725.0)))
  }

  x = square.abs().sqrt()
  (x / (if square > 0.0 { x.tanh() } else { x.tan() }) - 1.0) / square
}

// Glues two lengths end to end. Returns none if they buckle where they meet.
fn joined(first: Rates, second: Rates) -> Rates? {
  // The last two rows are the turn and the shift at that point.
  var both = [[0.0; 5]; 5]
  for i, row in [0, 3, 4] {
    for j, column in [0, 3, 4] { both[row][column] += first[i][j] }
  }

  parts = [(3, 0, 1.0), (1, 1, 1.0), (2, 2, 1.0), (4, 2, -1.0)]
  for (row, i, row_sign) in parts {
    for (column, j, column_sign) in parts {
      both[row][column] += second[i][j] * row_sign * column_sign
    }
  }

  if not (release(edit both, 3) and release(edit both, 4)) { return none }
  var rates = [[0.0; 3]; 3]
  for i in 0..3 {
    for j in 0..3 { rates[i][j] = both[i][j] }
  }

  rates
}

// Lets one of the movements find its own place, which leaves zeros in its row and column. Returns
// false if nothing resists it.
inline fn release<n>(edit rates: [[F64; n]; n], free: Size) -> Bool {
  own = copy rates[free]
  if not own[free] > 0.0 { return false }
  for i in 0..n {
    ratio = own[i] / own[free]
    for j in 0..n {
      rates[i][j] = if j == free { 0.0 } else { rates[i][j] - ratio * own[j] }
    }
  }

  true
}
