// The beam of ../beam.stet as six separate springs, for eight cases or eight sections at once.
//
// A beam strains in six modes, which a Block holds in this order: stretch, twist, an arc toward its
// width and one toward its depth, and an S-curve toward each. The force in a mode depends on that
// mode's strain alone, so a new section only changes six spring rates.
import ../beam { Beam }
import ../frame { Span }
import ../lanes { Lanes, Vecs, by_lane, splat, zeros }
import ../timber { Section, Wood }
import ./sparse { Block }

// Of a node's movement or load, these are the shift or force, and the turn or moment.
pub inline fn linear(block: Block) -> Vecs { Vecs { x: block[0], y: block[1], z: block[2] } }
pub inline fn angular(block: Block) -> Vecs { Vecs { x: block[3], y: block[4], z: block[5] } }

pub inline fn add_force(edit block: Block, force: Vecs) {
  block[0] += force.x
  block[1] += force.y
  block[2] += force.z
}

inline fn add_wrench(edit block: Block, force: Vecs, moment: Vecs) {
  add_force(edit block, force)
  block[3] += moment.x
  block[4] += moment.y
  block[5] += moment.z
}

// A section in each lane, with the reciprocals that save dividing by its properties.
pub data Shape {
  width: Lanes,
  depth: Lanes,
  per_width: Lanes,
  per_depth: Lanes,
  torsion: Lanes,
  per_torsion: Lanes,
}

pub inline fn Shape.new(width: Lanes, depth: Lanes) -> Shape {
  (per_width, per_depth) = (width.inverse(), depth.inverse())
  aspect = (width * per_depth).min(depth * per_width)
  factor = 1.0 / 3.0 - aspect * 0.21 * (1.0 - aspect.squared().squared() * (1.0 / 12.0))
  torsion = factor * width * depth * width.min(depth).squared()
  Shape { width, depth, per_width, per_depth, torsion, per_torsion: torsion.inverse() }
}

pub simd fn Shape.of(section: Section) -> Shape {
  Shape.new(splat(F64(section.width)), splat(F64(section.depth)))
}

// The last section fills any lanes that are left over.
pub simd fn Shape.of_each(sections: [Section]) -> Shape {
  last = sections.size - 1
  Shape.new(
    by_lane(lane => F64(sections[min(lane, last)].width)),
    by_lane(lane => F64(sections[min(lane, last)].depth)),
  )
}

pub inline fn Shape.area(self) -> Lanes { @width * @depth }
pub inline fn Shape.per_area(self) -> Lanes { @per_width * @per_depth }

// While its nodes are fixed, each of the two arcs takes up a fraction of a load's bulge, which is
// its uptake.
pub data Springs { rates: Block, uptakes: [Lanes; 2] }

pub inline fn Springs.of(beam: Beam, wood: Wood, shape: Shape) -> Springs {
  per_length = 1.0 / beam.length
  stretch = shape.area() * (wood.elasticity * per_length)
  in_shear = 1.2 * wood.elasticity / wood.rigidity * per_length * per_length
  wide = bending(beam, stretch, shape.width, in_shear)
  deep = bending(beam, stretch, shape.depth, in_shear)
  twist = shape.torsion * (wood.rigidity * per_length)
  Springs {
    rates: [stretch, twist, wide.arc, deep.arc, wide.curve, deep.curve],
    uptakes: [wide.uptake, deep.uptake],
  }
}

// An arc's uptake when neither end is pinned, whatever the section.
pub const unpinned_uptake = 1.0 / 6.0

data Bending { arc: Lanes, curve: Lanes, uptake: Lanes }

inline fn bending(beam: Beam, stretch: Lanes, thickness: Lanes, in_shear: F64) -> Bending {
  arc = stretch * thickness.squared() * (1.0 / 12.0)
  sheared = thickness.squared() * in_shear  // An S-curve's give in shear, over that in bending.
  if not beam.is_pinned() {
    return Bending { arc, curve: arc * 3.0 / (1.0 + sheared), uptake: splat(unpinned_uptake) }
  }

  left = splat(skew(beam).abs() * 3.0) / (4.0 + sheared)
  Bending { arc: arc * left, curve: zeros, uptake: left * unpinned_uptake }
}

// One pin leaves one way to bend, which is the arc with this much of the S-curve.
inline fn skew(beam: Beam) -> F64 { F64(Int(beam.end_pinned) - Int(beam.start_pinned)) }

// Returns the strain in each mode, when the ends have moved so.
pub inline fn strains(beam: Beam, start: Block, end: Block) -> Block {
  shift = linear(end) - linear(start)
  (turn, both) = (angular(end) - angular(start), angular(end) + angular(start))
  to_chord = -2.0 / beam.length
  wide_curve = both.along(beam.deep).plus_scaled(shift.along(beam.wide), to_chord)
  deep_curve = (-both.along(beam.wide)).plus_scaled(shift.along(beam.deep), to_chord)
  wide_arc = (-turn.along(beam.deep)).plus_scaled(wide_curve, skew(beam))
  deep_arc = turn.along(beam.wide).plus_scaled(deep_curve, skew(beam))
  [shift.along(beam.along), turn.along(beam.along), wide_arc, deep_arc, wide_curve, deep_curve]
}

// Returns the bulges that a load, in N/mm, gives the diagrams of the two bending moments.
pub inline fn bulges(beam: Beam, load: Vecs) -> [Lanes; 2] {
  half_square = beam.length * beam.length * 0.5
  [load.along(beam.wide) * half_square, load.along(beam.deep) * half_square]
}

// Adds what a span puts on its two nodes, given the force in each mode and the load along it.
pub inline fn bear_on_nodes(span: Span, forces: Block, load: Vecs, edit nodes: [Block]) {
  beam = span.beam
  wide_curve = forces[4].plus_scaled(forces[2], skew(beam))
  deep_curve = forces[5].plus_scaled(forces[3], skew(beam))
  to_chord = -2.0 / beam.length
  pull = Vecs.of(beam.along, forces[0])
    .plus_along(beam.wide, wide_curve * to_chord)
    .plus_along(beam.deep, deep_curve * to_chord)
  turn = Vecs.of(beam.along, forces[1])
    .plus_along(beam.deep, -forces[2])
    .plus_along(beam.wide, forces[3])
  both = Vecs.of(beam.wide, deep_curve).plus_along(beam.deep, -wide_curve)
  half = load * (beam.length * 0.5)
  add_wrench(edit nodes[span.start], half + pull, both + turn)
  add_wrench(edit nodes[span.end], half - pull, both - turn)
}

// A quantity that's `mean + half_drop` at a beam's start and `mean - half_drop` at its end, and has
// a bulge as a beam.Diagram does.
pub data Diagram { mean: Lanes, half_drop: Lanes, bulge: Lanes }

pub data Forces { in_modes: Block, tension: Diagram, wide: Diagram, deep: Diagram }

pub inline fn Forces.of(span: Span, springs: Springs, load: Vecs, moved: [Block]) -> Forces {
  beam = span.beam
  var in_modes = strains(beam, moved[span.start], moved[span.end])
  for mode in 0..in_modes.size { in_modes[mode] *= springs.rates[mode] }
  [wide, deep] = bulges(beam, load)
  in_modes[2] = in_modes[2].plus_product(-springs.uptakes[0], wide)
  in_modes[3] = in_modes[3].plus_product(-springs.uptakes[1], deep)

  [tension, _, wide_arc, deep_arc, wide_curve, deep_curve] = in_modes
  half_load = load.along(beam.along) * (beam.length * 0.5)
  Forces {
    in_modes,
    tension: Diagram { mean: tension, half_drop: half_load, bulge: zeros },
    wide: Diagram {
      mean: wide_arc,
      half_drop: wide_curve.plus_scaled(wide_arc, skew(beam)),
      bulge: wide,
    },
    deep: Diagram {
      mean: deep_arc,
      half_drop: deep_curve.plus_scaled(deep_arc, skew(beam)),
      bulge: deep,
    },
  }
}

pub inline fn Forces.torque(self) -> Lanes { @in_modes[1] }
