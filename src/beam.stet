// One straight beam between two nodes: how it resists the movement of its ends, and what forces
// that leaves inside it. It deforms in shear too (Timoshenko's theory), since wood is soft in
// shear.
import ./curve { Curve }
import ./lanes { Vecs }
import ./mechanics { Movement, Vec, Wrench }
import ./timber { Section, Wood }

pub data Beam {
  length: F64,
  along: Vec,  // These three are unit vectors, and a right-handed set.
  wide: Vec,
  deep: Vec,
  start_pinned: Bool = false,  // A pinned end passes on torque, but no bending.
  end_pinned: Bool = false,
}

// Turns the section so that its depth is as near to `depth_direction` as it can be. Returns none if
// the beam has no length, or runs in that direction.
pub fn Beam.between(start: Vec, end: Vec, depth_direction: Vec) -> Beam? {
  along = try (end - start).normalize()
  wide = try depth_direction.cross(along).normalize()
  Beam { length: (end - start).length(), along, wide, deep: along.cross(wide) }
}

pub inline fn Beam.is_pinned(self) -> Bool { @start_pinned or @end_pinned }

// The products EA, GJ, EI and GA, which are all that the beam needs of its wood and section.
pub data Stiffness { stretch: F64, twist: F64, wide: F64, deep: F64, shear: F64 }

pub fn Stiffness.of(wood: Wood, section: Section) -> Stiffness {
  Stiffness {
    stretch: wood.elasticity * section.area(),
    twist: wood.rigidity * section.torsion_constant(),
    wide: wood.elasticity * section.wide_inertia(),
    deep: wood.elasticity * section.deep_inertia(),
    shear: wood.rigidity * section.area() * 5.0 / 6.0,
  }
}

// A quantity along the beam, from t = 0 to t = 1: a straight line, plus `bulge × t × (1 - t)`.
pub data Diagram { start: F64, end: F64, bulge: F64 = 0.0 }

pub Diagram is vector

pub fn Diagram.at(self, t: F64) -> F64 { @start + (@end - @start + @bulge * (1.0 - t)) * t }

fn Diagram.mean(self) -> F64 { (@start + @end) / 2.0 + @bulge / 6.0 }

// Returns the largest magnitude anywhere along the beam.
pub fn Diagram.peak(self) -> F64 {
  at_ends = max(@start.abs(), @end.abs())
  if (@end - @start).abs() >= @bulge.abs() { return at_ends }
  max(at_ends, @at(0.5 + (@end - @start) / (2.0 * @bulge)).abs())
}

// The shear force is the slope of the bending moment.
pub fn Diagram.slope(self, length: F64) -> Diagram {
  Diagram { start: @end - @start + @bulge, end: @end - @start - @bulge } / length
}

// The forces inside a beam. A positive moment bows it toward its `wide` or `deep` axis.
pub data Forces { tension: Diagram, torque: F64, wide: Diagram, deep: Diagram }

// Returns the forces when the ends have moved so, and `load` (in N/mm) is spread evenly between
// them.
pub inline fn Beam.forces(
  self,
  stiffness: Stiffness,
  start: Movement,
  end: Movement,
  load: Vec,
) -> Forces {
  tension = stiffness.stretch / @length * (end.shift - start.shift).dot(@along)
  half_load = load.dot(@along) * @length / 2.0
  Forces {
    tension: Diagram { start: tension + half_load, end: tension - half_load },
    torque: stiffness.twist / @length * (end.turn - start.turn).dot(@along),
    wide: @bending(@wide, stiffness.wide, stiffness.shear, start, end, load),
    deep: @bending(@deep, stiffness.deep, stiffness.shear, start, end, load),
  }
}

// Returns the moment that bows the beam toward one of its axes.
inline fn Beam.bending(
  self,
  toward: Vec,
  rigidity: F64,
  shear: F64,
  start: Movement,
  end: Movement,
  load: Vec,
) -> Diagram {
  bulge = load.dot(toward) * @length * @length / 2.0

  // The end moments have to supply whatever angle to the chord the load alone doesn't.
  from_load = bulge * (@length / (12.0 * rigidity))
  hinge = @along.cross(toward)
  chord = (end.shift - start.shift).dot(toward) * (1.0 / @length)
  at_start = start.turn.dot(hinge) - chord - from_load
  at_end = chord - end.turn.dot(hinge) - from_load

  // These are the angles at the near and far ends for a unit moment at one end.
  near = @length / (3.0 * rigidity) + 1.0 / (shear * @length)
  far = @length / (6.0 * rigidity) - 1.0 / (shear * @length)
  match (@start_pinned, @end_pinned) {
    (true, true) => Diagram { start: 0.0, end: 0.0, bulge }
    (true, false) => Diagram { start: 0.0, end: at_end / near, bulge }
    (false, true) => Diagram { start: at_start / near, end: 0.0, bulge }
    (false, false) => {
      even = (at_start + at_end) * (rigidity / @length)
      odd = (at_start - at_end) * (0.5 / (near - far))
      Diagram { start: even + odd, end: even - odd, bulge }
    }
  }
}

// Returns what the nodes at the start and the end have to apply, to hold the beam so.
pub inline fn Beam.end_wrenches(self, forces: Forces) -> (Wrench, Wrench) {
  Forces { tension, torque, wide, deep } = forces
  wide_shear = wide.slope(@length)
  deep_shear = deep.slope(@length)
  start = Wrench {
    force: -(@along * tension.start + @wide * wide_shear.start + @deep * deep_shear.start),
    moment: @deep * wide.start - @wide * deep.start - @along * torque,
  }

  end = Wrench {
    force: @along * tension.end + @wide * wide_shear.end + @deep * deep_shear.end,
    moment: @along * torque - @deep * wide.end + @wide * deep.end,
  }

  (start, end)
}

// Returns how much more the beam's own end has turned than its own start. At a pin, that's not how
// the node has turned.
pub inline fn Beam.turn_along(self, stiffness: Stiffness, forces: Forces) -> Vec {
  (wide, deep) = (forces.wide.mean() / stiffness.wide, forces.deep.mean() / stiffness.deep)
  (@along * (forces.torque / stiffness.twist) - @deep * wide + @wide * deep) * @length
}

// Returns how far each point has moved from its place on the straight line between the ends.
pub inline fn Beam.bow(self, stiffness: Stiffness, forces: Forces) -> Curve {
  Forces { tension, wide, deep, .. } = forces
  bent = @length * @length / 12.0
  (per_wide, per_deep) = (@wide * (bent / stiffness.wide), @deep * (bent / stiffness.deep))
  crown = per_wide * wide.bulge + per_deep * deep.bulge
  from_ends = (per_wide * (wide.start + wide.end) + per_deep * (deep.start + deep.end)) * 3.0
  sheared = (@wide * wide.bulge + @deep * deep.bulge) / stiffness.shear
  stretched = @along * ((tension.start - tension.end) * @length / (2.0 * stiffness.stretch))
  Curve {
    even: Vecs.all(crown + from_ends + sheared + stretched),
    odd: Vecs.all(per_wide * (wide.start - wide.end) + per_deep * (deep.start - deep.end)),
    crown: Vecs.all(crown),
  }
}
