// Works out the floor's force on each foot.
//
// The floor grips no more than it has to. Each foot takes its share of the whole load, sideways as
// well as down, so a foot that's about to lift takes no sideways load either.
import ./contact { Energy }
import ./footprint { Point }
import ./mechanics { Vec, vec }
import ./stance { Stance }

// A change in a force that's below this part of it is too small to count.
pub const settled = 1e-9

pub const max_rounds = 20

// How the feet give way, relative to the frame's anchor. The feet are in the footprint's order.
pub data Compliance {
  // `by_axis[3 * j + axis][i]` is the shift of foot i, for 1 N on foot j along that axis.
  by_axis: List<List<Vec>>,
}

fn Compliance.shift(self, foot: Size, pushed: Size, force: Vec) -> Vec {
  units = @by_axis[3 * pushed..3 * pushed + 3]
  units[0][foot] * force.x + units[1][foot] * force.y + units[2][foot] * force.z
}

// Returns a force for each of the stance's feet. `shifts` are those of the footprint's feet under
// the loads alone.
pub fn floor_forces(stance: Stance, compliance: Compliance, shifts: [Vec]) -> List<Vec> {
  offsets = stance.feet.map(foot => foot.at - stance.resultant.center)
  var shares = copy stance.shares, pushes = whole_pushes(stance, offsets, shares)

  // With two or three feet, balance leaves no choice. With more, a load that twists the chair makes
  // the pushes and the shares depend on each other. One round settles that if the feet are on a
  // circle, as a rectangle's are. Every round ends with forces that balance.
  rounds = if offsets.size > 3 { max_rounds } else { 0 }
  for _ in 0..rounds {
    shares = contact.least_energy_shares(energy(pushes, compliance, shifts), offsets, shares)
    earlier = replace(edit pushes, whole_pushes(stance, offsets, shares))
    if (pushes[0] - earlier[0]).length() <= settled * pushes[0].length() { break }
  }

  List.filled_by(offsets.size, foot => pushes[foot] * shares[foot])
}

// Returns each foot's force for a share of 1. Its part that goes around the center resists the yaw.
fn whole_pushes(stance: Stance, offsets: [Point], shares: [F64]) -> List<Vec> {
  force = stance.resultant.force
  var spread = 0.0, reach = 0.0
  for foot, offset in offsets {
    spread += shares[foot] * offset.length_squared()
    reach = max(reach, offset.length())
  }

  // A foot at the center can have all of the load. Then a yaw that's only rounding mustn't count.
  yaw = stance.resultant.yaw
  swirl = if yaw.abs() <= settled * force.length() * reach { 0.0 } else { yaw / spread }
  offsets.map(offset => vec(offset.y, -offset.x, 0.0) * swirl - force)
}

fn energy(pushes: [Vec], compliance: Compliance, shifts: [Vec]) -> Energy {
  count = pushes.size
  Energy {
    quadratic: List.filled_by(count, i => {
      List.filled_by(count, j => pushes[i].dot(compliance.shift(i, j, pushes[j])))
    }),
    linear: List.filled_by(count, i => pushes[i].dot(shifts[i])),
  }
}
