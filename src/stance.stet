// Decides whether the chair stays up under a case's loads, and on which feet. The chair counts as
// rigid here.
import ./design { Case, Design }
import ./footprint { Edge, Foot, Point }
import ./frame { Frame }
import ./loading { PointLoad }
import ./mechanics { Unsolvable, Vec, Wrench, negligible_length }
import ./tilt { Tilt }

// All the loads as one force through a point on the floor, and a moment about the vertical.
pub data Resultant { force: Vec, center: Point, yaw: F64 }

// The way that the chair is nearest to tipping. Both numbers are negative if it does tip.
pub data Tipping {
  over: List<Size>,  // The feet that it would turn on.
  inside: F64,       // How far inside those feet the load meets the floor.
  push: F64?,        // The extra level force at the top that would tip it, unless it has no height.
}

pub data Stance {
  feet: List<Foot>,
  shares: List<F64>,  // One way to share the load that balances it, and has no foot pulling.
  resultant: Resultant,
  tipping: Tipping,
  tilt: Tilt = Tilt {},
}

pub type Fall =
  | tips(Tipping)
  | lifts_off
  | grounds(Size)  // In a lean, this node meets the floor before the loads balance.

pub type Outcome = stands(Stance) | falls(Fall)

pub fn of_case(design: Design, frame: Frame, case: Case, loads: [PointLoad]) -> Outcome {
  (a, b) = case.lean else return on_all_feet(frame, loads)
  inward = design.inward_from(a, b) else panic("the reader checks the feet of a lean")
  on_two_feet(frame, a, b, inward, loads)
}

fn on_all_feet(frame: Frame, loads: [PointLoad]) -> Outcome {
  resultant = resultant_of(loads) else return :falls(:lifts_off)
  edge = frame.footprint.weakest_edge(resultant.center)
  tipping = Tipping.at_edge(frame, edge, resultant, loads)
  if tipping.inside <= 0.0 { return :falls(:tips(tipping)) }
  shares = frame.footprint.some_shares(resultant.center)
  :stands(Stance { feet: frame.footprint.feet, shares, resultant, tipping })
}

// Tilts the chair on the feet a and b until the loads' resultant meets the line between them.
fn on_two_feet(frame: Frame, a: Size, b: Size, inward: Vec, loads: [PointLoad]) -> Outcome {
  (start, end) = (frame.positions[a], frame.positions[b])
  level = resultant_of(loads) else return :falls(:lifts_off)
  inside = (level.center - start.xy()).dot(inward.xy())
  if inside < 0.0 {
    return :falls(:tips(Tipping.at_edge(frame, Edge { from: a, to: b, inside }, level, loads)))
  }

  // At an angle, the moment that would set the chair back down is
  // `righting × cos - toppling × sin`.
  righting = -level.force.z * inside
  var toppling = 0.0
  for load in loads {
    toppling -= load.at.z * load.force.z + (load.at - start).dot(inward) * load.force.dot(inward)
  }

  angle = righting.atan2(toppling)
  tilt = Tilt { pivot: start, inward, cos: angle.cos(), sin: angle.sin() }
  if frame.positions.find_where(at => tilt.point_in_room(at).z < -negligible_length) is some(node) {
    return :falls(:grounds(node))
  }

  tilted = loads.map(load => load.tilted(tilt))
  resultant = resultant_of(tilted) else panic("tilting doesn't change the total force")
  gap = (end - start).length()
  from_a = (resultant.center - start.xy()).dot((end - start).xy()) / gap
  nearer = if from_a < gap / 2.0 { a } else { b }
  tipping = Tipping.of([nearer], min(from_a, gap - from_a), resultant, tilted)
  if tipping.inside <= 0.0 { return :falls(:tips(tipping)) }

  feet = [Foot { node: a, at: start.xy() }, Foot { node: b, at: end.xy() }]
  :stands(Stance { feet, shares: [1.0 - from_a / gap, from_a / gap], resultant, tipping, tilt })
}

// Returns none if the loads don't press the chair onto the floor.
fn resultant_of(loads: [PointLoad]) -> Resultant? {
  var total = Wrench {}
  for load in loads { total += Wrench.of_force(load.force, load.at) }
  Wrench { force, moment } = total
  if not (force.is_finite() and moment.is_finite()) { fail Unsolvable {} }
  if force.z >= 0.0 { return none }
  center = Point { x: -moment.y / force.z, y: moment.x / force.z }
  if not center.is_finite() { fail Unsolvable {} }
  Resultant { force, center, yaw: moment.z - center.cross(force.xy()) }
}

// A load that's outside an edge may be past one of its ends too, and then that foot is the nearest.
fn Tipping.at_edge(frame: Frame, edge: Edge, resultant: Resultant, loads: [PointLoad]) -> Tipping {
  for (foot, other) in [(edge.from, edge.to), (edge.to, edge.from)] {
    at = frame.positions[foot].xy()
    away = resultant.center - at
    if edge.inside < 0.0 and away.dot(frame.positions[other].xy() - at) < 0.0 {
      return Tipping.of([foot], -away.length(), resultant, loads)
    }
  }

  Tipping.of([edge.from, edge.to], edge.inside, resultant, loads)
}

fn Tipping.of(over: [Size], inside: F64, resultant: Resultant, loads: [PointLoad]) -> Tipping {
  var height = 0.0
  for load in loads { height = max(height, load.at.z) }
  push = if height > 0.0 { -resultant.force.z * inside / height } else { none }
  Tipping { over, inside, push }
}
