// The rules of ../strength.stet, for one member and its joints in eight lanes.
import math { pi }
import ../beam { Beam }
import ../curve { Curve, part_count }
import ../design { Design, Joint }
import ../frame { Frame, Span }
import ../lanes { Lanes, Mask, Vecs, splat, zeros }
import ../mechanics { Vec }
import ../timber { Wood }
import ./modes { Diagram, Forces, Shape, Springs, angular, linear }
import ./sparse { Block }

// A bow that's plainly below this part of its limit isn't worked out, and doesn't count.
const notable = 0.9

pub data Usage {
  worst: Lanes = zeros,
  per_newton: Lanes = zeros,  // About the most that a stray 1 N, anywhere on the chair, adds to it.
}

Usage is vector

pub inline fn Usage.and_also(self, other: Usage) -> Usage {
  Usage { worst: @worst.max(other.worst), per_newton: @per_newton + other.per_newton }
}

// These allow for forces that are wrong by `error` newtons. A usage that overflowed says nothing.
pub inline fn Usage.at_least(self, error: Lanes) -> Lanes {
  least = @worst.plus_product(-error, @per_newton)
  splat(F64.infinity()).if_above(least, least, zeros)
}

// An error that leaves the chair balanced, as one in the feet's shares does, is never measured. So
// a usage is also let off this much.
pub const unmeasured = 1e-6

pub inline fn Usage.surely_over(self, error: Lanes) -> Mask {
  @at_least(error).above(splat(1.0 + unmeasured))
}

pub inline fn Usage.surely_within(self, error: Lanes) -> Mask {
  splat(1.0).above(@worst.max(splat(notable)).plus_product(error, @per_newton))
}

// A member with its section, and its load in N/mm.
pub data Piece { member: Size, shape: read Shape, load: read Vecs }

// Only reads the movements of the member's own nodes. Passes each span's forces to `visit`.
pub inline fn of_piece(
  design: Design,
  frame: Frame,
  piece: Piece,
  moved: [Block],
  visit: fn(Span, Forces),
) -> Usage {
  member = design.members[piece.member]
  spans = frame.spans_of(piece.member)
  chord = Chord.of(frame, member.wood, piece, moved)
  rates = Rates.of(member.wood, piece.shape)
  var peaks = Peaks {}, joints = Usage {}, bow_squared = zeros, stray = Vecs {}
  for i, span in spans {
    forces = Forces.of(span, Springs.of(span.beam, member.wood, piece.shape), piece.load, moved)
    visit(span, forces)
    peaks.add(forces, piece.shape, rates, span.beam.length)
    if i == 0 and member.start_joint is some(joint) {
      joints = joints.and_also(of_joint(joint, piece.shape, forces, 1.0, span.beam, frame.size))
    }

    if i == spans.size - 1 and member.end_joint is some(joint) {
      joints = joints.and_also(of_joint(joint, piece.shape, forces, -1.0, span.beam, frame.size))
    }

    if design.bow_limit is some(limit) {
      next = if i == spans.size - 1 { Vecs {} } else { chord.stray(frame, span.end, moved) }
      bow = span_bow(span.beam, member.wood, piece.shape, forces, stray, next, limit)
      (bow_squared, stray) = (bow_squared.max(bow), next)
    }
  }

  safe = peaks.usage(design, frame, piece, rates).and_also(joints) * design.safety
  limit = design.bow_limit else return safe

  length = frame.lengths[piece.member]
  give =
    weak_give(member.wood, piece.shape) + piece.shape.per_torsion * (1.0 / member.wood.rigidity)
  safe.and_also(Usage {
    worst: bow_squared.sqrt() * (1.0 / limit),
    per_newton: give * (frame.size * length * length / limit),
  })
}

// The same for just its joints. Only reads the movements of the nodes on its first and last spans.
pub inline fn of_joints(design: Design, frame: Frame, piece: Piece, moved: [Block]) -> Usage {
  member = design.members[piece.member]
  spans = frame.spans_of(piece.member)
  var joints = Usage {}
  for side in [1.0, -1.0] {
    joint = (if side > 0.0 { member.start_joint } else { member.end_joint }) else continue
    span = spans[if side > 0.0 { 0 } else { spans.size - 1 }]
    forces = Forces.of(span, Springs.of(span.beam, member.wood, piece.shape), piece.load, moved)
    joints = joints.and_also(of_joint(joint, piece.shape, forces, side, span.beam, frame.size))
  }

  joints * design.safety
}

// Returns 1 / EI for the weaker axis.
inline fn weak_give(wood: Wood, shape: Shape) -> Lanes {
  shape.per_area() * shape.per_width.max(shape.per_depth).squared() * (12.0 / wood.elasticity)
}

// Returns the part of a member's buckling load that 1 N is.
pub inline fn column_rate(design: Design, frame: Frame, member: Size, shape: Shape) -> Lanes {
  free_length = frame.lengths[member] * (if design.members[member].can_sway() { 2.0 } else { 1.0 })
  weak_give(design.members[member].wood, shape) * (free_length * free_length * (1.0 / (pi * pi)))
}

// The part of the wood's strength that a unit of each force uses.
data Rates { tension: Lanes, wide: Lanes, deep: Lanes, shear: Lanes, torque: Lanes }

inline fn Rates.of(wood: Wood, shape: Shape) -> Rates {
  bending = shape.per_area() * (6.0 / wood.bending)
  shear = shape.per_area() * (1.5 / wood.shear)
  (per_short, per_long) =
    (shape.per_width.max(shape.per_depth), shape.per_width.min(shape.per_depth))
  Rates {
    tension: shape.per_area() * (1.0 / wood.crushing),
    wide: bending * shape.per_width,
    deep: bending * shape.per_depth,
    shear,
    torque: shear * (per_short * 2.0).plus_scaled(per_long, 1.2),
  }
}

// The largest values along a member. The last two are parts of the wood's strength.
data Peaks {
  on_edge: Lanes = zeros,
  thrust: Lanes = zeros,
  bent: Lanes = zeros,
  sheared: Lanes = zeros,
}

inline fn Peaks.add(edit self, forces: Forces, shape: Shape, rates: Rates, length: F64) {
  Forces { tension, wide, deep, .. } = forces
  on_edge = Diagram {
    mean: shape.width.if_above(shape.depth, wide.mean, deep.mean),
    half_drop: shape.width.if_above(shape.depth, wide.half_drop, deep.half_drop),
    bulge: shape.width.if_above(shape.depth, wide.bulge, deep.bulge),
  }

  @on_edge = @on_edge.max(peak(on_edge, on_edge.bulge.inverse()))
  @thrust = @thrust.max(tension.half_drop.abs() - tension.mean)
  @bent = @bent.max(corners(forces, rates, rates.wide)).max(corners(forces, rates, -rates.wide))
  across = shear_squared(forces, 1.0).max(shear_squared(forces, -1.0)).sqrt() * (1.0 / length)
  @sheared = @sheared.max((across * rates.shear).plus_product(forces.torque().abs(), rates.torque))
}

inline fn peak(diagram: Diagram, per_bulge: Lanes) -> Lanes {
  Diagram { mean, half_drop, bulge } = diagram
  at_ends = mean.abs() + half_drop.abs()
  between = mean.plus_scaled(bulge, 0.25).plus_product(half_drop.squared(), per_bulge).abs()
  bulge.abs().if_above(half_drop.abs() * 2.0, at_ends.max(between), at_ends)
}

// Returns the peak over two opposite corners. The sign of `wide_rate` says which two.
inline fn corners(forces: Forces, rates: Rates, wide_rate: Lanes) -> Lanes {
  Forces { tension, wide, deep, .. } = forces
  mean = (deep.mean * rates.deep).plus_product(wide.mean, wide_rate)
  half_drop = (deep.half_drop * rates.deep).plus_product(wide.half_drop, wide_rate)
  bulge = (deep.bulge * rates.deep).plus_product(wide.bulge, wide_rate)
  (pull, pull_half_drop) = (tension.mean * rates.tension, tension.half_drop * rates.tension)
  per_bulge = bulge.inverse()
  peak(Diagram { mean: mean + pull, half_drop: half_drop + pull_half_drop, bulge }, per_bulge).max(
    peak(Diagram { mean: mean - pull, half_drop: half_drop - pull_half_drop, bulge }, per_bulge)
  )
}

// Returns the square of the shear force times the length. `side` is 1 at the start, or -1 at the
// end.
inline fn shear_squared(forces: Forces, side: F64) -> Lanes {
  wide = forces.wide.bulge.plus_scaled(forces.wide.half_drop, -2.0 * side)
  deep = forces.deep.bulge.plus_scaled(forces.deep.half_drop, -2.0 * side)
  wide.squared().plus_product(deep, deep)
}

// The caller has yet to multiply this by the safety factor.
inline fn Peaks.usage(self, design: Design, frame: Frame, piece: Piece, rates: Rates) -> Usage {
  member = design.members[piece.member]
  column = column_rate(design, frame, piece.member, piece.shape)
  rolling = column * piece.shape.per_torsion * (design.safety / member.wood.rigidity)
  Usage {
    worst: @bent
      .plus_product(@thrust, column)
      .plus_product(@on_edge.squared(), rolling)
      .max(@sheared),
    per_newton: (rates.tension + rates.shear + column).plus_scaled(
      (rates.wide + rates.deep + rates.torque).plus_product(@on_edge * 2.0, rolling),
      frame.size,
    ),
  }
}

inline fn of_joint(
  joint: Joint,
  shape: Shape,
  forces: Forces,
  side: F64,
  beam: Beam,
  lever: F64,
) -> Usage {
  narrow = (shape.per_width * F64(joint.rated_for.width)).max(splat(1.0))
  shallow = (shape.per_depth * F64(joint.rated_for.depth)).max(splat(1.0))
  bent = if joint.moment is some(rating) { shallow * (1.0 / rating) } else { zeros }
  twisted = narrow.max(shallow) * (1.0 / joint.twist)
  (pulled, sheared) = (1.0 / joint.pull, 1.0 / joint.shear)

  tension = forces.tension.mean.plus_scaled(forces.tension.half_drop, side)
  pull = if joint.moment is none { tension.abs() } else { tension.max(zeros) }
  moment = forces.deep.mean.plus_scaled(forces.deep.half_drop, side).abs()
  sideways = forces.wide.mean.plus_scaled(forces.wide.half_drop, side)
  used = (pull * pulled).plus_scaled(shear_squared(forces, side).sqrt(), sheared / beam.length)
    .plus_product(moment, bent)
    .plus_product(forces.torque().squared().plus_product(sideways, sideways).sqrt(), twisted)
  Usage {
    worst: used * narrow * shallow,
    per_newton: splat(pulled + sheared).plus_scaled(bent + twisted, lever) * narrow * shallow,
  }
}

// How a member would move if it only followed its ends.
data Chord { first: Size, run: Vec, turn: Vecs, strain: Lanes }

inline fn Chord.of(frame: Frame, wood: Wood, piece: Piece, moved: [Block]) -> Chord {
  spans = frame.spans_of(piece.member)
  (head, tail) = (spans[0], spans[spans.size - 1])
  (first, last) = (head.start, tail.end)
  start_turn = if head.beam.start_pinned {
    angular(moved[head.end]) - turn_along(head, wood, piece, moved)
  } else {
    angular(moved[first])
  }

  end_turn = if tail.beam.end_pinned {
    angular(moved[tail.start]) + turn_along(tail, wood, piece, moved)
  } else {
    angular(moved[last])
  }

  run = frame.positions[last] - frame.positions[first]
  scaled = run * (1.0 / run.length_squared())
  roll = (start_turn + end_turn).along(scaled * 0.5)
  closing = linear(moved[first]) - linear(moved[last])
  Chord {
    first,
    run,
    turn: closing.cross(scaled).plus_along(run, roll),
    strain: -closing.along(scaled),
  }
}

// As Beam.turn_along does.
simd fn turn_along(span: Span, wood: Wood, piece: Piece, moved: [Block]) -> Vecs {
  (beam, shape) = (span.beam, piece.shape)
  forces = Forces.of(span, Springs.of(beam, wood, shape), piece.load, moved)
  bending = shape.per_area() * (12.0 * beam.length / wood.elasticity)
  wide = forces.wide.mean.plus_scaled(forces.wide.bulge, 1.0 / 6.0) * shape.per_width.squared()
  deep = forces.deep.mean.plus_scaled(forces.deep.bulge, 1.0 / 6.0) * shape.per_depth.squared()
  Vecs.of(beam.along, forces.torque() * shape.per_torsion * (beam.length / wood.rigidity))
    .plus_along(beam.deep, -wide * bending)
    .plus_along(beam.wide, deep * bending)
}

// Returns how far a node has moved from there.
inline fn Chord.stray(self, frame: Frame, node: Size, moved: [Block]) -> Vecs {
  offset = frame.positions[node] - frame.positions[@first]
  turned = linear(moved[@first]) + @turn.cross(offset)
  linear(moved[node])
    - turned.plus_along(@run, @strain * (offset.dot(@run) / @run.length_squared()))
}

// The terms of a Curve, toward one of a span's axes.
data Sag { even: Lanes, odd: Lanes, crown: Lanes }

inline fn Sag.of(moment: Diagram, bending: Lanes, shearing: Lanes) -> Sag {
  crown = moment.bulge * bending
  Sag {
    even: crown.plus_product(moment.mean * 6.0, bending).plus_product(moment.bulge, shearing),
    odd: moment.half_drop * 2.0 * bending,
    crown,
  }
}

inline fn Sag.at_most(self) -> Lanes {
  (@even.abs() * 0.25).plus_scaled(@odd.abs(), 0.1).plus_scaled(@crown.abs(), 0.0625)
}

// Returns the square of the span's bow, given its ends' strays, or zero if that isn't notable.
inline fn span_bow(
  beam: Beam,
  wood: Wood,
  shape: Shape,
  forces: Forces,
  start: Vecs,
  end: Vecs,
  limit: F64,
) -> Lanes {
  bending = shape.per_area() * (beam.length * beam.length / wood.elasticity)
  shearing = shape.per_area() * (1.2 / wood.rigidity)
  wide = Sag.of(forces.wide, bending * shape.per_width.squared(), shearing)
  deep = Sag.of(forces.deep, bending * shape.per_depth.squared(), shearing)
  stretched = forces.tension.half_drop * shape.per_area() * (beam.length / wood.elasticity)

  // The square of a sum is at most twice the sum of the squares.
  squares = start.length_squared().max(end.length_squared())
    + wide.at_most().squared()
    + deep.at_most().squared()
    + (stretched * 0.25).squared()
  if squares.above(splat(0.5 * notable * notable * limit * limit)) == 0 { return zeros }

  path = Curve {
    start,
    end,
    even: Vecs.of(beam.wide, wide.even)
      .plus_along(beam.deep, deep.even)
      .plus_along(beam.along, stretched),
    odd: Vecs.of(beam.wide, wide.odd).plus_along(beam.deep, deep.odd),
    crown: Vecs.of(beam.wide, wide.crown).plus_along(beam.deep, deep.crown),
  }

  var farthest = zeros
  for part in 0..part_count { farthest = farthest.max(path.peak_squared(splat(F64(part)))) }
  farthest
}
