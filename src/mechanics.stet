// Forces and small movements in three dimensions.
import vectors { Vec3 }

pub type Vec = Vec3<F64>

pub fn vec(x: F64, y: F64, z: F64) -> Vec { Vec3 { x, y, z } }

pub const zero = vec(0.0, 0.0, 0.0)
pub const up = vec(0.0, 0.0, 1.0)

pub const gravity = vec(0.0, 0.0, -9.80665)  // In N/kg.

// In millimeters. It's far more than rounding, and far less than anyone can cut.
pub const negligible_length = 1e-6

// `axis` is a unit vector.
pub fn runs_along(run: Vec, axis: Vec) -> Bool { axis.cross(run).length() < 1e-6 * run.length() }

// A node can shift along three axes, and turn about them.
pub const freedoms = 6

pub data Movement { shift: Vec = zero, turn: Vec = zero }
pub data Wrench { force: Vec = zero, moment: Vec = zero }

pub Wrench is vector

pub fn Movement.of(parts: [F64; freedoms]) -> Movement {
  Movement { shift: vec(parts[0], parts[1], parts[2]), turn: vec(parts[3], parts[4], parts[5]) }
}

pub fn Wrench.parts(self) -> [F64; freedoms] {
  [@force.x, @force.y, @force.z, @moment.x, @moment.y, @moment.z]
}

// Returns a force, with its moment about the origin.
pub fn Wrench.of_force(force: Vec, at: Vec) -> Wrench { Wrench { force, moment: at.cross(force) } }

// The numbers are so large, or so far apart in size, that floating point can't give a sound answer.
pub data Unsolvable {}
