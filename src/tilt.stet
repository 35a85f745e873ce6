// A chair's turn about a line on the floor. Loads and the floor's forces are given in the room's
// axes, and the stiffness matrix is in the chair's.
import ./mechanics { Vec, up, vec, zero }

pub data Tilt {
  pivot: Vec = zero,
  inward: Vec = vec(0.0, 1.0, 0.0),  // A level unit vector, toward the side that rises.
  cos: F64 = 1.0,
  sin: F64 = 0.0,
}

pub fn Tilt.degrees(self) -> F64 { @sin.atan2(@cos).to_degrees() }

pub fn Tilt.point_in_room(self, at: Vec) -> Vec { at + @change(at - @pivot, @sin) }

pub fn Tilt.force_on_chair(self, force: Vec) -> Vec { force + @change(force, -@sin) }

// Returns what the turn adds to a vector, which is exactly zero for a chair that's level.
fn Tilt.change(self, v: Vec, sin: F64) -> Vec {
  across = v.dot(@inward)
  @inward * (across * (@cos - 1.0) - v.z * sin) + up * (across * sin + v.z * (@cos - 1.0))
}

test "a chair on its back has its front in the air, and its weight toward its back" {
  tilt = Tilt { pivot: vec(0.0, 400.0, 0.0), inward: vec(0.0, -1.0, 0.0), cos: 0.0, sin: 1.0 }
  expect tilt.degrees() == 90.0
  expect tilt.point_in_room(vec(7.0, 0.0, 0.0)) == vec(7.0, 400.0, 400.0)
  expect tilt.point_in_room(vec(7.0, 400.0, 900.0)) == vec(7.0, 1300.0, 0.0)
  expect tilt.force_on_chair(-up) == vec(0.0, 1.0, 0.0)
}
