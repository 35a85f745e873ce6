// The forces of ../holding.stet, which keep the feet from sliding, in eight lanes.
import ../footprint { Foot }
import ../holding { no_weight }
import ../lanes { Lanes, Mask, Vecs, every_lane, lane_count, splat }
import ../mechanics { up }
import ../supports { Compliance }

// Rounding could decide whether a foot is held, if its share is within this factor of the limit.
const doubt = 100.0

// Returns the feet that holding.held_feet would hold in a lane, by their positions in the
// footprint, or none if that's in doubt.
pub fn held_in(shares: [Lanes], lane: Size) -> List<Size>? {
  var held = List<Size>()
  for foot, share in shares {
    if share.of[lane] > no_weight * doubt {
      held.push(foot)
    } else if not share.of[lane] < no_weight / doubt {
      return none
    }
  }

  held
}

// Returns the lanes in which just these feet are surely held.
pub inline fn lanes_on(shares: [Lanes], held: [Size]) -> Mask {
  var lanes = every_lane
  for foot, share in shares {
    lanes &= if held.has(foot) {
      share.above(splat(no_weight * doubt))
    } else {
      splat(no_weight / doubt).above(share)
    }
  }

  lanes
}

// Returns the force to add on each foot, for one chair with a case in each lane. It's a NaN in the
// lanes that have no answer.
pub fn by_case(
  feet: [Foot],
  shares: [Lanes],
  compliance: Compliance,
  shifts: [Vecs],
) -> List<Vecs> {
  var forces = List.filled(feet.size, Vecs {})
  for lane in 0..lane_count {
    found = if held_in(shares, lane) is some(held) {
      holding.grips(feet, held, compliance, shifts.map(shift => shift.lane(lane))) catch _ { none }
    } else {
      none
    }

    for foot, force in found else List.filled(feet.size, up * F64.nan()) {
      forces[foot].add_to_lane(lane, force)
    }
  }

  forces
}
