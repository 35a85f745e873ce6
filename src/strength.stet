// Sets the forces in a member or a joint against what it can take. A usage of 1 is the limit, with
// the maker's safety factor counted.
import math { pi }
import ./beam { Forces, Stiffness }
import ./curve { Curve }
import ./design { Design, Joint }
import ./frame { Frame }
import ./lanes { Vecs, by_lane, zeros }
import ./mechanics { Unsolvable }
import ./statics { Solution }
import ./timber { Section }

// How all of the members and joints do, in one case and on one floor.
pub data Strengths { members: List<MemberCheck>, joints: List<JointCheck> }

// Every member is checked at its own section, and so are the joints.
pub spec fn checks_each(
  design: Design,
  frame: Frame,
  sections: [Section],
  solution: Solution,
  strengths: Strengths,
) -> Bool {
  strengths.members.size == design.members.size
    and sections.size >= design.members.size
    and (every i, check in strengths.members {
      if check_member(design, frame, solution, i, sections[i]) returns own { identical(check, own) }
    })
    and (if check_joints(design, frame, solution, sections) returns own {
      identical(strengths.joints, own)
    })
}

pub fn Strengths.of(
  design: Design,
  frame: Frame,
  sections: [Section],
  solution: Solution,
) -> Strengths {
  claim if succeeds { checks_each(design, frame, sections, solution, result) }

  members = List.filled_by(design.members.size, index => {
    check_member(design, frame, solution, index, sections[index])
  })

  joints = check_joints(design, frame, solution, sections)
  if members.any(it => not it.usage.is_finite()) or joints.any(it => not it.usage.is_finite()) {
    fail Unsolvable {}
  }

  Strengths { members, joints }
}

pub spec fn are_within(strengths: Strengths) -> Bool {
  (every member in strengths.members { member.usage <= 1.0 })
    and (every joint in strengths.joints { joint.usage <= 1.0 })
}

pub fn Strengths.are_exceeded(self) -> Bool {
  @members.any(member => is_overloaded(member.usage))
    or @joints.any(joint => is_overloaded(joint.usage))
}

pub fn is_overloaded(usage: F64) -> Bool { not usage <= 1.0 }

pub type Limit = bending | buckling | shear | bow

pub data MemberCheck {
  moment: F64,  // The largest about either axis.
  stress: F64,  // The largest along the grain.
  bow: F64,
  usage: F64,
  limit: Limit,  // What the usage comes from.
}

fn check_member(
  design: Design,
  frame: Frame,
  solution: Solution,
  index: Size,
  section: Section,
) -> MemberCheck {
  member = design.members[index]
  wood = member.wood
  var deep_moment = 0.0, wide_moment = 0.0, thrust = 0.0, stress = 0.0, fibers = 0.0, shear = 0.0
  for span in frame.first_spans[index]..frame.first_spans[index + 1] {
    forces = solution.forces[span]
    deep_moment = max(deep_moment, forces.deep.peak())
    wide_moment = max(wide_moment, forces.wide.peak())
    thrust = max(thrust, -min(forces.tension.start, forces.tension.end))
    stress = max(stress, corner_peak(forces, section, 1.0, 1.0))
    fibers = max(fibers, corner_peak(forces, section, wood.crushing, wood.bending))
    shear = max(shear, shear_stress(forces, section, frame.spans[span].beam.length))
  }

  // A member can buckle as a column (Euler), or roll over as a thin beam that's bent on edge.
  stiffness = Stiffness.of(wood, section)
  weakest = min(stiffness.wide, stiffness.deep)
  length = frame.lengths[index]
  free_length = if member.can_sway() { 2.0 * length } else { length }
  on_edge = if section.depth >= section.width { deep_moment } else { wide_moment }
  column = design.safety * thrust * (free_length / pi).powi(2) / weakest
  rolling = design.safety * on_edge * (free_length / pi) / (weakest * stiffness.twist).sqrt()

  // Nearing either kind of buckling magnifies the bending, so their usages add.
  (bent, buckled) = (design.safety * fibers, column + rolling * rolling)
  sheared = design.safety * shear / wood.shear
  bow = bow_of(frame, solution, index, stiffness)
  bowed = if design.bow_limit is some(allowed) { bow / allowed } else { 0.0 }
  usage = max(bent + buckled, max(sheared, bowed))
  limit: Limit = match usage {
    _ if usage == bent + buckled => if buckled > bent { :buckling } else { :bending }
    _ if usage == sheared => :shear
    else => :bow
  }

  MemberCheck { moment: max(deep_moment, wide_moment), stress, bow, usage, limit }
}

// Returns the peak, along the span and over its four corners, of the axial stress divided by
// `axial_unit` plus the bending stresses divided by `bending_unit`.
fn corner_peak(forces: Forces, section: Section, axial_unit: F64, bending_unit: F64) -> F64 {
  axial = forces.tension * (1.0 / (section.area() * axial_unit))
  deep = forces.deep * (1.0 / (section.deep_modulus() * bending_unit))
  wide = forces.wide * (1.0 / (section.wide_modulus() * bending_unit))
  max(
    max((axial + deep + wide).peak(), (axial + deep - wide).peak()),
    max((axial - deep + wide).peak(), (axial - deep - wide).peak()),
  )
}

fn magnitude(a: F64, b: F64) -> F64 { (a * a + b * b).sqrt() }

fn shear_stress(forces: Forces, section: Section, length: F64) -> F64 {
  (wide, deep) = (forces.wide.slope(length), forces.deep.slope(length))
  across = max(magnitude(wide.start, deep.start), magnitude(wide.end, deep.end))
  1.5 * across / section.area() + forces.torque.abs() / section.torsion_modulus()
}

// Each lane searches one part of a span.
const parts = by_lane(lane => F64(lane))

// Returns the farthest that a member moves from where it would be if it only turned and stretched
// with its ends.
simd fn bow_of(frame: Frame, solution: Solution, member: Size, stiffness: Stiffness) -> F64 {
  (from, to) = (frame.first_spans[member], frame.first_spans[member + 1])
  (head, tail) = (frame.spans[from], frame.spans[to - 1])
  (first, last) = (head.start, tail.end)
  (start, end) = (solution.movements[first], solution.movements[last])
  chord = frame.positions[last] - frame.positions[first]

  // A pinned end needn't turn with its node, so its own turn is found from the next node along.
  start_turn = if head.beam.start_pinned {
    solution.movements[head.end].turn - head.beam.turn_along(stiffness, solution.forces[from])
  } else {
    start.turn
  }

  end_turn = if tail.beam.end_pinned {
    solution.movements[tail.start].turn + tail.beam.turn_along(stiffness, solution.forces[to - 1])
  } else {
    end.turn
  }

  roll = chord * chord.dot(start_turn + end_turn) / 2.0
  turn = (chord.cross(end.shift - start.shift) + roll) / chord.length_squared()
  strain = chord.dot(end.shift - start.shift) / chord.length_squared()

  var farthest = zeros, stray = Vecs {}
  for index in from..to {
    span = frame.spans[index]
    offset = frame.positions[span.end] - frame.positions[first]
    stretch = chord * (strain * offset.dot(chord) / chord.length_squared())
    next = Vecs.all(solution.movements[span.end].shift - start.shift - turn.cross(offset) - stretch)
    path = Curve { ..span.beam.bow(stiffness, solution.forces[index]), start: stray, end: next }
    (farthest, stray) = (path.peak_squared(parts).max(farthest), next)
  }

  (farthest.of.max() else panic("there are eight lanes")).sqrt()
}

pub data JointForces { pull: F64, shear: F64, moment: F64, twist: F64 }

pub data JointCheck { member: Size, node: Size, forces: JointForces, usage: F64 }

// Returns a check for each joint, in the order of the members.
fn check_joints(
  design: Design,
  frame: Frame,
  solution: Solution,
  sections: [Section],
) -> List<JointCheck> {
  // No joint is left out.
  claim every i, member in design.members {
    (member.start_joint is none or result.any(check => is_joint_of(frame, check, i, true)))
      and (member.end_joint is none or result.any(check => is_joint_of(frame, check, i, false)))
  }

  var checks = List<JointCheck>()
  for index, member in design.members {
    if member.start_joint is some(joint) {
      checks.push(
        check_joint(design, frame, solution, index, sections[index], joint, is_start: true)
      )
    }

    if member.end_joint is some(joint) {
      checks.push(
        check_joint(design, frame, solution, index, sections[index], joint, is_start: false)
      )
    }
  }

  checks
}

spec fn is_joint_of(frame: Frame, check: JointCheck, member: Int, is_start: Bool) -> Bool {
  (from, to) = (frame.first_spans.get(member) else 0, frame.first_spans.get(member + 1) else 0)
  span = frame.spans.get(if is_start { from } else { to - 1 }) else return false
  check.member == member and check.node == if is_start { span.start } else { span.end }
}

fn check_joint(
  design: Design,
  frame: Frame,
  solution: Solution,
  member: Size,
  section: Section,
  joint: Joint,
  is_start: Bool,
) -> JointCheck {
  claim is_joint_of(frame, result, member, is_start)

  at = if is_start { frame.first_spans[member] } else { frame.first_spans[member + 1] - 1 }
  span = frame.spans[at]
  (node, t) = if is_start { (span.start, 0.0) } else { (span.end, 1.0) }
  forces = joint_forces(joint, solution.forces[at], span.beam.length, t)
  JointCheck { member, node, forces, usage: design.safety * joint_usage(joint, section, forces) }
}

fn joint_forces(joint: Joint, forces: Forces, length: F64, t: F64) -> JointForces {
  // A push bears on a tenon's shoulder, but a pin has to carry it.
  tension = forces.tension.at(t)
  JointForces {
    pull: if joint.moment is none { tension.abs() } else { max(tension, 0.0) },
    shear: magnitude(forces.wide.slope(length).at(t), forces.deep.slope(length).at(t)),
    moment: forces.deep.at(t).abs(),
    twist: magnitude(forces.wide.at(t), forces.torque),
  }
}

// A joint on a member that's smaller than its rated size is weaker, as the member's own section is.
// The four usages are added, which is the cautious way to combine them.
fn joint_usage(joint: Joint, section: Section, forces: JointForces) -> F64 {
  width = min(F64(section.width) / F64(joint.rated_for.width), 1.0)
  depth = min(F64(section.depth) / F64(joint.rated_for.depth), 1.0)
  bent = if joint.moment is some(rating) { forces.moment / (rating * depth) } else { 0.0 }
  twisted = forces.twist / (joint.twist * min(width, depth))
  (forces.pull / joint.pull + forces.shear / joint.shear + bent + twisted) / (width * depth)
}
