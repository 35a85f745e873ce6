// Rules out sections with which a leg would buckle, by balance alone.
//
// Whatever the frame's stiffness, the feet that are away from an edge of the outline have to resist
// the loads' moment about that edge. If their legs would all buckle first, the chair fails.
import ../lanes { Lanes, Vecs, lane_count, splat, zeros }
import ../mechanics { Vec }
import ../timber { Section }
import ./cases { Cases, Stance }
import ./model { Chair, Model, case_in }
import ./modes { Shape }
import ./usage

// A member that's alone at a foot, and its direction from there.
data Leg { member: Size, rising: Vec }

// Returns the leg on each foot, if it has one among these members.
fn legs_among(model: Model, members: [Size]) -> List<Leg?> {
  model.frame.footprint.feet.map(foot => {
    touching = model.frame.spans.filter(span => span.start == foot.node or span.end == foot.node)
    [span] = touching else return none
    if not members.has(span.member) { return none }
    Leg {
      member: span.member,
      rising: if span.start == foot.node { span.beam.along } else { -span.beam.along },
    }
  })
}

// Returns those of a group's sections with which its legs, if it has any, might not buckle.
pub fn strong_enough(
  model: Model,
  chair: Chair,
  members: [Size],
  sections: [Section],
) -> List<Section> {
  legs = legs_among(model, members)
  if legs.all(leg => leg is none) { return sections }

  // The case that's nearest to buckling them now is the only one that's tried.
  weight = model.weight_by_area(chair, members)
  shape = chair.shapes[members[0]]
  var worst = 0, highest = 0.0
  for panel, cases in model.panels {
    stance = cases.stance(model.frame, weight.at(shape.area()))
    for lane, used in least_usage(model, legs, shape, cases, stance).of {
      if used > highest {
        (worst, highest) = (case_in(model.design, panel, lane), used)
      }
    }
  }

  case = Cases.of(model.design, model.frame, [worst; lane_count])
  var kept = List<Section>()
  for batch in sections.chunks(lane_count) {
    slim = Shape.of_each(batch)
    used = least_usage(model, legs, slim, case, case.stance(model.frame, weight.at(slim.area())))
    for lane, section in batch {
      if not used.of[lane] > 1.0 { kept.push(section) }
    }
  }

  kept
}

// A leg is let off this part of the loads, which is more than a report can be out of balance.
const slack = 1e-4

// Returns the least that the worst leg's usage can be, or zero if the chair may not stand.
simd fn least_usage(
  model: Model,
  legs: [Leg?],
  shape: Shape,
  cases: Cases,
  stance: Stance,
) -> Lanes {
  footprint = model.frame.footprint
  var nearest = splat(F64.infinity())
  for foot in footprint.feet {
    nearest = nearest.min(stance.offset(foot.at).length_squared())
  }

  most_swirl = stance.yaw.abs() / nearest

  // The largest share of the load that each foot can take.
  var limits = List.filled(legs.size, splat(F64.infinity())), leaning = zeros
  for i, foot in footprint.feet {
    leg = legs[i] else continue
    if cases.at_nodes.has(foot.node) { continue }
    sideways = most_swirl * stance.offset(foot.at).length_squared().sqrt()
    slant = stance.tilt.sin + splat(leg.rising.xy().length())
    thrust = -stance.tilt.force_on_chair(stance.force).along(leg.rising) - sideways * slant
    rate = usage.column_rate(model.design, model.frame, leg.member, shape) * model.design.safety
    limits[i] =
      thrust.if_above(zeros, rate.inverse().plus_scaled(stance.heft, slack) / thrust, limits[i])
    leaning = leaning.max(cases.lean.share(foot.node, stance) / limits[i])
  }

  var level = zeros, from = footprint.corners[footprint.corners.size - 1]
  for to in footprint.corners {
    (start, edge) = (footprint.feet[from].at, footprint.feet[to].at - footprint.feet[from].at)
    var most = zeros
    for i, foot in footprint.feet {
      if i != from and i != to { most += limits[i] * edge.cross(foot.at - start).abs() }
    }

    offset = stance.offset(start)
    (level, from) = (level.max((offset.x * edge.y - offset.y * edge.x) / most), to)
  }

  stance.steadiness.if_above(splat(1.0), cases.lean.gap.if_above(zeros, leaning, level), zeros)
}
