// Eight load cases side by side, and how the chair stands under them, by ../stance.stet's rules.
import ../design { Design }
import ../footprint { Point }
import ../frame { Frame }
import ../lanes { Lanes, Vecs, lane_count, splat, zeros }
import ../mechanics { Vec, negligible_length }

// The sum of some forces, and of each force times its x, its y and its z.
pub data Totals {
  force: Vecs = Vecs {},
  by_x: Vecs = Vecs {},
  by_y: Vecs = Vecs {},
  by_z: Vecs = Vecs {},
}

pub Totals is vector

pub inline fn Totals.of(force: Vecs, at: Vec) -> Totals {
  Totals { force, by_x: force * at.x, by_y: force * at.y, by_z: force * at.z }
}

pub inline fn Totals.scaled(self, factor: Lanes) -> Totals {
  Totals {
    force: @force.scaled(factor),
    by_x: @by_x.scaled(factor),
    by_y: @by_y.scaled(factor),
    by_z: @by_z.scaled(factor),
  }
}

fn Totals.add_to_lane(edit self, lane: Size, force: Vec, at: Vec) {
  @force.add_to_lane(lane, force)
  @by_x.add_to_lane(lane, force * at.x)
  @by_y.add_to_lane(lane, force * at.y)
  @by_z.add_to_lane(lane, force * at.z)
}

// The two feet that a case leans on. All of this is zero in a lane that doesn't lean.
pub data Lean {
  gap: Lanes = zeros,
  nodes: [Lanes; 2] = [zeros; 2],
  pivot: Vecs = Vecs {},  // The first foot.
  along: Vecs = Vecs {},  // The unit vector toward the second.
  inward: Vecs = Vecs {},
}

// The loads are in the room's axes, and leave out the chair's own weight.
pub data Cases {
  at_nodes: Map<Int, Vecs> = Map(),
  along_members: List<Vecs>,  // In N/mm.
  totals: Totals = Totals {},
  heft: Lanes = zeros,  // The loads' sizes, added together.
  lean: Lean = Lean {},
}

// `chosen` has the case for each lane.
pub fn Cases.of(design: Design, frame: Frame, chosen: [Size; lane_count]) -> Cases {
  var cases = Cases { along_members: List.filled(design.members.size, Vecs {}) }
  for lane, index in chosen {
    for load in design.cases[index].loads {
      cases.heft.of[lane] += load.force.length()
      match load.on {
        :node(node) => {
          cases.at_nodes.get_or_insert(node, Vecs {}).add_to_lane(lane, load.force)
          cases.totals.add_to_lane(lane, load.force, frame.positions[node])
        }
        :member(member) => {
          cases.along_members[member].add_to_lane(lane, load.force / frame.lengths[member])
          cases.totals.add_to_lane(lane, load.force, frame.centers[member])
        }
      }
    }

    (a, b) = design.cases[index].lean else continue
    inward = design.inward_from(a, b) else panic("the reader checks the feet of a lean")
    run = frame.positions[b] - frame.positions[a]
    edit lean = cases.lean
    (lean.gap.of[lane], lean.nodes[0].of[lane], lean.nodes[1].of[lane]) =
      (run.length(), F64(a), F64(b))
    lean.pivot.add_to_lane(lane, frame.positions[a])
    lean.along.add_to_lane(lane, run / run.length())
    lean.inward.add_to_lane(lane, inward)
  }

  cases
}

pub data Tilt { inward: Vecs, cos: Lanes, sin: Lanes }

pub inline fn Tilt.force_on_chair(self, force: Vecs) -> Vecs {
  across = (force.x * @inward.x).plus_product(force.y, @inward.y)
  change = (across * (@cos - 1.0)).plus_product(force.z, @sin)
  Vecs {
    x: force.x.plus_product(@inward.x, change),
    y: force.y.plus_product(@inward.y, change),
    z: (force.z * @cos).plus_product(-across, @sin),
  }
}

pub data Stance {
  tilt: Tilt,
  force: Vecs,  // This and the next two are the loads' resultant.
  center: Vecs,
  yaw: Lanes,
  heft: Lanes,  // With the chair's weight. It's a NaN if the loads are too extreme to estimate.

  // The chair surely stands if this is above 1, and surely falls if it's below -1. In between,
  // rounding could decide.
  steadiness: Lanes,
}

// Returns the way from the center to a point on the floor.
pub inline fn Stance.offset(self, at: Point) -> Vecs {
  Vecs { x: splat(at.x) - @center.x, y: splat(at.y) - @center.y }
}

// Returns a foot's share of the load, in the lanes that lean.
pub inline fn Lean.share(self, foot_node: Size, stance: Stance) -> Lanes {
  second = (stance.center - @pivot).dot(@along) / @gap
  node = splat(F64(foot_node))
  if_second = (node - @nodes[1]).abs().if_above(zeros, zeros, second)
  (node - @nodes[0]).abs().if_above(zeros, if_second, 1.0 - second)
}

// A moment that's this part of the loads, times their distance from the origin, is far more than
// rounding.
const sure_moment = 1e-7

// Beyond this, or its reciprocal, the square of a force may be out of range.
const extreme_force = 1e100

// `own` is the chair's own weight.
pub simd fn Cases.stance(self, frame: Frame, own: Totals) -> Stance {
  Totals { force, by_z, .. } = @totals + own
  Lean { gap, pivot, along, inward, .. } = @lean
  by_x = @totals.by_x + own.by_x - force.scaled(pivot.x)
  by_y = @totals.by_y + own.by_y - force.scaled(pivot.y)
  total = @heft - own.force.z
  heft = total.max(total.inverse()).if_above(splat(extreme_force), splat(F64.nan()), total)
  sure = heft * (sure_moment * (frame.size + frame.positions[0].length()))

  by_inward = by_x.scaled(inward.x) + by_y.scaled(inward.y)
  (righting, toppling) = (by_z.dot(inward) - by_inward.z, -by_z.z - by_inward.dot(inward))
  scale = (righting.squared() + toppling.squared()).sqrt().inverse()
  tilt = Tilt {
    inward,
    cos: gap.if_above(zeros, toppling * scale, splat(1.0)),
    sin: gap.if_above(zeros, righting * scale, zeros),
  }

  swing = by_inward.scaled(tilt.cos - 1.0) - by_z.scaled(tilt.sin)
  (x, y) = (by_x + swing.scaled(inward.x), by_y + swing.scaled(inward.y))
  z = by_inward.scaled(tilt.sin) + by_z.scaled(tilt.cos)
  offset = Vecs { x: x.z - z.x, y: y.z - z.y }.scaled(force.z.inverse())
  yaw = x.y - y.x - (offset.x * force.y - offset.y * force.x)

  center = pivot + offset
  from_first = offset.dot(along)
  var on_two = righting.min(-force.z * from_first).min(-force.z * (gap - from_first))
  if gap.above(zeros) != 0 { on_two = on_two.min(clearance(frame, pivot, tilt) * sure) }
  holding = gap.if_above(zeros, on_two, on_all_feet(frame, center, -force.z))
  Stance { tilt, force, center, yaw, heft, steadiness: holding / sure }
}

// Returns the least moment that holds the chair down about an edge of its outline.
inline fn on_all_feet(frame: Frame, center: Vecs, weight: Lanes) -> Lanes {
  footprint = frame.footprint
  var least = splat(F64.infinity())
  var from = footprint.feet[footprint.corners[footprint.corners.size - 1]].at
  for corner in footprint.corners {
    to = footprint.feet[corner].at
    edge = (to - from) / (to - from).length()
    least = (
      weight * ((center.y - splat(from.y)) * edge.x - (center.x - splat(from.x)) * edge.y)
    ).min(least)
    from = to
  }

  least
}

// Says, on the scale of steadiness, whether the tilted chair keeps out of the floor.
inline fn clearance(frame: Frame, pivot: Vecs, tilt: Tilt) -> Lanes {
  up = Vecs { ..tilt.inward.scaled(tilt.sin), z: tilt.cos }
  var lowest = zeros
  for at in frame.positions {
    lowest = lowest.min((Vecs.of(at, splat(1.0)) - pivot).dot(up))
  }

  lowest * (2.0 / negligible_length) + 2.0
}
