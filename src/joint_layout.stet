// Finds the joints that have to fit, and which way each tenon goes. None of that depends on the
// members' sizes, so it's done once, as the file is read.
import ./beam { Beam }
import ./design { Design, Fitting, Joint, Member, Mortise, Tenon }
import ./mechanics { Vec, negligible_length, runs_along }
import ./mistakes { bad }
import ./timber { Side }

// Sines or cosines that are this close differ only by rounding.
const rounding = 1e-9

const sine_of_30_degrees = 0.5

data End { member: Size, node: Size, joint: Joint }

// Each joint that has a least size or a tenon is listed, with those figures.
pub spec fn leave_none_out(members: [Member], fittings: [Fitting]) -> Bool {
  every i, member in members {
    is_listed(fittings, i, member.nodes.first(), member.start_joint)
      and is_listed(fittings, i, member.nodes.last(), member.end_joint)
  }
}

spec fn is_listed(fittings: [Fitting], member: Int, node: Size?, joint: Joint?) -> Bool {
  if joint is some(kind) and (kind.tenon is not none or kind.least is not none) {
    any fitting in fittings {
      fitting.member == member
        and fitting.node == node
        and fitting.least == kind.least
        and fitting.mortise?.tenon == kind.tenon
    }
  }
}

// Wherever two tenons enter at one node, they need room for a miter.
pub spec fn miter_where_they_meet(fittings: [Fitting]) -> Bool {
  every a, one in fittings {
    every b, other in fittings {
      if a != b
          and one.node == other.node
          and other.mortise is not none
          and one.mortise is some(mortise) {
        mortise.is_mitered
      }
    }
  }
}

// Fails if a tenon has no host, or can't enter it.
pub fn find(design: Design) -> List<Fitting> {
  claim if succeeds { leave_none_out(design.members, result) }
  claim if succeeds { miter_where_they_meet(result) }

  ends = ends_with_figures(design)
  tenons_at = tenons_by_node(design.nodes.size, ends)
  ends.map(end => Fitting {
    member: end.member,
    node: end.node,
    least: end.joint.least,
    mortise: end.joint.tenon.map(tenon => {
      mortise_for(design, end, tenon, is_mitered: tenons_at[end.node] > 1)
    }),
  })
}

fn has_figures(joint: Joint) -> Bool { joint.tenon is not none or joint.least is not none }

spec fn has_end(ends: [End], member: Int, node: Size?, joint: Joint?) -> Bool {
  if joint is some(kind) and (kind.tenon is not none or kind.least is not none) {
    any end in ends {
      end.member == member and end.node == node and identical(end.joint, kind)
    }
  }
}

spec fn has_all_ends(ends: [End], members: [Member]) -> Bool {
  every i, member in members {
    has_end(ends, i, member.nodes.first(), member.start_joint)
      and has_end(ends, i, member.nodes.last(), member.end_joint)
  }
}

fn ends_with_figures(design: Design) -> List<End> {
  claim has_all_ends(result, design.members)

  var ends = List<End>()
  for index, member in design.members {
    invariant has_all_ends(ends, design.members[..index])

    if member.start_joint is some(joint) and has_figures(joint) {
      ends.push(End { member: index, node: member.nodes[0], joint })
    }

    if member.end_joint is some(joint) and has_figures(joint) {
      ends.push(End { member: index, node: member.nodes[member.nodes.size - 1], joint })
    }
  }

  ends
}

// Each of these ends that has a tenon is counted at its node, and so is any second one.
spec fn are_counted(ends: [End], counts: [Size]) -> Bool {
  every a, one in ends {
    if one.joint.tenon is not none {
      counts.get(one.node) is some(count) and count > 0 and every b, other in ends {
        if a != b and other.node == one.node and other.joint.tenon is not none { count > 1 }
      }
    }
  }
}

fn tenons_by_node(node_count: Size, ends: [End]) -> List<Size> {
  claim are_counted(ends, result)

  var counts = List<Size>.filled(node_count, 0)
  for at, end in ends {
    invariant are_counted(ends[..at], counts)

    if end.joint.tenon is not none { counts[end.node] += 1 }
  }

  counts
}

fn mortise_for(design: Design, end: End, tenon: Tenon, is_mitered: Bool) -> Mortise {
  claim if succeeds { result.tenon == tenon and result.is_mitered == is_mitered }

  member = design.members[end.member]
  place = "{member.name} has a tenon at {design.nodes[end.node].name}"
  host = design.nodes[end.node].host
    else fail bad("{place}, but no host, since every member there has a joint")
  host_name = design.members[host].name
  entering = axes_at(design, member, end.node) else panic("the reader checks each span")
  holding = axes_at(design, design.members[host], end.node)
    else fail bad("{place}, where {host_name} doubles back and has no direction")
  if entering.along.cross(holding.along).length() < sine_of_30_degrees - rounding {
    fail bad("{place}, at less than 30° to {host_name}")
  }

  into = side_along(holding, entering.along)
  across = side_along(entering, direction_of(holding, into.other()))
  cosine = direction_of(holding, into).dot(entering.along).abs()
  Mortise { tenon, host, into, across, cosine, is_mitered }
}

// Returns a member's directions at one of its nodes, from the nodes on either side, or at an end
// from its last span. Returns none if those two are too close to tell apart.
fn axes_at(design: Design, member: Member, node: Size) -> Beam? {
  i = member.nodes.find(node) else panic("the member goes through the node")
  before = design.nodes[member.nodes[max(i - 1, 0)]].at
  after = design.nodes[member.nodes[min(i + 1, member.nodes.size - 1)]].at
  line = after - before
  if line.length() < negligible_length { return none }
  if not runs_along(line, member.depth_direction) {
    return Beam.between(before, after, member.depth_direction)
  }

  // This is a bend, and on both sides of it the depth is in the bend's plane.
  Beam.between(before, after, design.nodes[node].at - before)
}

fn direction_of(beam: Beam, side: Side) -> Vec {
  if side is :width { beam.wide } else { beam.deep }
}

// Returns the side that points more nearly along a unit vector, or the width if they tie.
fn side_along(beam: Beam, line: Vec) -> Side {
  if beam.deep.dot(line).abs() > beam.wide.dot(line).abs() + rounding { :depth } else { :width }
}
