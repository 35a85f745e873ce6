// Decides whether the chair stays up under a case's loads, and on which feet. The chair counts as
// rigid here.
import ./footprint { Foot, Point }
import ./frame { Frame }
import ./loading { PointLoad }
import ./mechanics { Unsolvable, Vec, Wrench }

// All the loads as one force through a point on the floor, and a moment about the vertical.
pub data Resultant { force: Vec, center: Point, yaw: F64 }

// The way that the chair is nearest to tipping. Both numbers are negative if it does tip.
pub data Tipping {
  over: List<Size>,  // The feet that it would turn on.
  inside: F64,       // How far inside those feet the load meets the floor.
  push: F64?,        // The extra level force at the top that would tip it, unless it has no height.
}

pub data Stance {
  feet: List<Foot>,
  shares: List<F64>,  // One way to share the load that balances it, and has no foot pulling.
  resultant: Resultant,
  tipping: Tipping,
}

pub type Fall = tips(Tipping) | lifts_off

pub type Outcome = stands(Stance) | falls(Fall)

pub fn on_all_feet(frame: Frame, loads: [PointLoad]) -> Outcome {
  resultant = resultant_of(loads) else return :falls(:lifts_off)
  edge = frame.footprint.weakest_edge(resultant.center)
  tipping = Tipping.of([edge.from, edge.to], edge.inside, resultant, loads)
  if tipping.inside <= 0.0 { return :falls(:tips(tipping)) }
  shares = frame.footprint.some_shares(resultant.center)
  :stands(Stance { feet: frame.footprint.feet, shares, resultant, tipping })
}

// Returns none if the loads don't press the chair onto the floor.
fn resultant_of(loads: [PointLoad]) -> Resultant? {
  var total = Wrench {}
  for load in loads { total += Wrench.of_force(load.force, load.at) }
  Wrench { force, moment } = total
  if not (force.is_finite() and moment.is_finite()) { fail Unsolvable {} }
  if force.z >= 0.0 { return none }
  center = Point { x: -moment.y / force.z, y: moment.x / force.z }
  if not center.is_finite() { fail Unsolvable {} }
  Resultant { force, center, yaw: moment.z - center.cross(force.xy()) }
}

fn Tipping.of(over: [Size], inside: F64, resultant: Resultant, loads: [PointLoad]) -> Tipping {
  var height = 0.0
  for load in loads { height = max(height, load.at.z) }
  push = if height > 0.0 { -resultant.force.z * inside / height } else { none }
  Tipping { over, inside, push }
}
