// Works out the floor's force on each foot.
//
// The floor grips no more than it has to. Each foot takes its share of the whole load, sideways as
// well as down, so a foot that's about to lift takes no sideways load either. Of the shares that
// balance, the feet take those that leave the least energy in the frame.
import math
import ./contact { Energy }
import ./footprint { Point }
import ./mechanics { Unsolvable, Vec, vec, zero }
import ./stance { Stance }

// A change in a force that's below this part of it is too small to count.
pub const settled = 1e-9

// Nearly every search settles in these rounds. One that doesn't goes on with shorter steps.
pub const full_rounds = 60
const max_rounds = 2000

// How the feet give way, relative to the frame's anchor. The feet are in the footprint's order.
pub data Compliance {
  // `by_axis[3 * j + axis][i]` is the shift of foot i, for 1 N on foot j along that axis.
  by_axis: List<List<Vec>>,
}

pub fn Compliance.shift(self, foot: Size, pushed: Size, force: Vec) -> Vec {
  units = @by_axis[3 * pushed..3 * pushed + 3]
  units[0][foot] * force.x + units[1][foot] * force.y + units[2][foot] * force.z
}

// Returns a force for each of the stance's feet. `shifts` are those of the footprint's feet under
// the loads alone.
pub fn floor_forces(stance: Stance, compliance: Compliance, shifts: [Vec]) -> List<Vec> {
  offsets = stance.feet.map(foot => foot.at - stance.resultant.center)
  var now = Sharing.of(stance, offsets, stance.shares)

  // With two or three feet, balance leaves no choice.
  if offsets.size <= 3 { return now.forces() }

  // A load that twists the chair makes the pushes depend on the shares, so this takes rounds.
  enough = settled * stance.resultant.force.length()
  var step = 1.0, last_way = List.filled(offsets.size, 0.0)
  for round in 0..max_rounds {
    shares = contact.least_energy_shares(now.energy(compliance, shifts), offsets, now.shares)
    next = Sharing.of(stance, offsets, shares)
    if now.change_to(next) <= enough { return next.forces() }
    if round < full_rounds {
      now = next
      continue
    }

    // The shares may be swinging to and fro, so each turn back halves the step.
    way = List.filled_by(shares.size, foot => shares[foot] - now.shares[foot])
    step = if math.dot(way, last_way) < 0.0 { step / 2.0 } else { min(step * 1.1, 1.0) }
    partway = List.filled_by(shares.size, foot => now.shares[foot] + way[foot] * step)
    (now, last_way) = (Sharing.of(stance, offsets, partway), way)
  }

  fail Unsolvable {}
}

// One way to share the load, which balances it. Each list has an item for each foot.
data Sharing {
  shares: List<F64>,
  pushes: List<Vec>,  // The force for a share of 1.
  twists: List<Vec>,  // The part of the force that goes around the center, and resists the yaw.

  // The part by which all of the twists grow, as the load moves onto this foot. A foot that's
  // farther out has more leverage, so for that one it's negative.
  growths: List<F64>,
}

fn Sharing.of(stance: Stance, offsets: [Point], shares: [F64]) -> Sharing {
  force = stance.resultant.force
  var spread = 0.0, reach = 0.0
  for foot, offset in offsets {
    spread += shares[foot] * offset.length_squared()
    reach = max(reach, offset.length())
  }

  // A foot at the center can have all of the load. Then a yaw that's only rounding mustn't count.
  yaw = stance.resultant.yaw
  swirl = if yaw.abs() <= settled * force.length() * reach { 0.0 } else { yaw / spread }
  around = offsets.map(offset => vec(offset.y, -offset.x, 0.0) * swirl)
  Sharing {
    shares,
    pushes: around.map(twist => twist - force),
    twists: List.filled_by(offsets.size, foot => around[foot] * shares[foot]),
    growths: offsets.map(offset => if swirl == 0.0 {
      0.0
    } else {
      1.0 - offset.length_squared() / spread
    }),
  }
}

fn Sharing.forces(self) -> List<Vec> {
  List.filled_by(@shares.size, foot => @pushes[foot] * @shares[foot])
}

fn Sharing.change_to(self, next: Sharing) -> F64 {
  var squared = 0.0
  for foot, twist in @twists { squared += (next.twists[foot] - twist).length_squared() }
  squared.sqrt()
}

// Returns the energy for shares that are near these. A foot's share brings its push, and its growth
// of all the twists. Without that growth the yaw wouldn't balance, the anchor would hold the rest,
// and the answer would depend on which node that is.
fn Sharing.energy(self, compliance: Compliance, shifts: [Vec]) -> Energy {
  count = @shares.size
  var with_pushes = List<F64>(), with_twists = 0.0, with_loads = 0.0
  for i in 0..count {
    var twisted = zero
    for j, twist in @twists { twisted += compliance.shift(i, j, twist) }
    with_pushes.push(@pushes[i].dot(twisted))
    with_twists += @twists[i].dot(twisted)
    with_loads += @twists[i].dot(shifts[i])
  }

  Energy {
    quadratic: List.filled_by(count, i => List.filled_by(count, j => {
      @pushes[i].dot(compliance.shift(i, j, @pushes[j]))
        + @growths[j] * with_pushes[i]
        + @growths[i] * (with_pushes[j] + @growths[j] * with_twists)
    })),
    linear: List.filled_by(count, i => @pushes[i].dot(shifts[i]) + @growths[i] * with_loads),
  }
}
