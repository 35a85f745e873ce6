// Finds the joints that have to fit, and which way each tenon goes. None of that depends on the
// members' sizes, so it's done once, as the file is read.
import ./beam { Beam }
import ./design { Design, Fitting, Joint, Member, Mortise, Tenon }
import ./mechanics { Vec, negligible_length, runs_along }
import ./timber { Side }
import ./words { bad }

// Sines or cosines that are this close differ only by rounding.
const rounding = 1e-9

const sine_of_30_degrees = 0.5

data End { member: Size, node: Size, joint: Joint }

// Fails if a tenon has no host, or can't enter it.
pub fn find(design: Design) -> List<Fitting> {
  ends = ends_with_figures(design)
  hosts = hosts_by_node(design)
  var tenons_at = List.filled(design.nodes.size, 0)
  for end in ends {
    if end.joint.tenon is not none { tenons_at[end.node] += 1 }
  }

  ends.map(end => Fitting {
    member: end.member,
    node: end.node,
    least: end.joint.least,
    mortise: end.joint.tenon.map(tenon => {
      mortise_for(design, end, tenon, hosts[end.node], is_mitered: tenons_at[end.node] > 1)
    }),
  })
}

fn has_figures(joint: Joint) -> Bool { joint.tenon is not none or joint.least is not none }

fn ends_with_figures(design: Design) -> List<End> {
  var ends = List<End>()
  for index, member in design.members {
    if member.start_joint is some(joint) and has_figures(joint) {
      ends.push(End { member: index, node: member.nodes[0], joint })
    }

    if member.end_joint is some(joint) and has_figures(joint) {
      ends.push(End { member: index, node: member.nodes[member.nodes.size - 1], joint })
    }
  }

  ends
}

fn hosts_by_node(design: Design) -> List<Size?> {
  var hosts = List<Size?>.filled(design.nodes.size, none)
  for index, member in design.members {
    for i, node in member.nodes {
      has_joint = (i == 0 and member.start_joint is not none)
        or (i == member.nodes.size - 1 and member.end_joint is not none)
      if not has_joint { hosts[node] = index }
    }
  }

  hosts
}

fn mortise_for(design: Design, end: End, tenon: Tenon, found: Size?, is_mitered: Bool) -> Mortise {
  member = design.members[end.member]
  place = "{member.name} has a tenon at {design.nodes[end.node].name}"
  host = found else fail bad("{place}, but no host, since every member there has a joint")
  host_name = design.members[host].name
  entering = axes_at(design, member, end.node) else panic("the reader checks each span")
  holding = axes_at(design, design.members[host], end.node)
    else fail bad("{place}, where {host_name} doubles back and has no direction")
  if entering.along.cross(holding.along).length() < sine_of_30_degrees - rounding {
    fail bad("{place}, at less than 30° to {host_name}")
  }

  into = side_along(holding, entering.along)
  across = side_along(entering, direction_of(holding, into.other()))
  cosine = direction_of(holding, into).dot(entering.along).abs()
  Mortise { tenon, host, into, across, cosine, is_mitered }
}

// Returns a member's directions at one of its nodes, from the nodes on either side, or at an end
// from its last span. Returns none if those two are too close to tell apart.
fn axes_at(design: Design, member: Member, node: Size) -> Beam? {
  i = member.nodes.find(node) else panic("the member goes through the node")
  before = design.nodes[member.nodes[max(i - 1, 0)]].at
  after = design.nodes[member.nodes[min(i + 1, member.nodes.size - 1)]].at
  line = after - before
  if line.length() < negligible_length { return none }
  if not runs_along(line, member.depth_direction) {
    return Beam.between(before, after, member.depth_direction)
  }

  // This is a bend, and on both sides of it the depth is in the bend's plane.
  Beam.between(before, after, design.nodes[node].at - before)
}

fn direction_of(beam: Beam, side: Side) -> Vec {
  if side is :width { beam.wide } else { beam.deep }
}

// Returns the side that points more nearly along a unit vector, or the width if they tie.
fn side_along(beam: Beam, line: Vec) -> Side {
  if beam.deep.dot(line).abs() > beam.wide.dot(line).abs() + rounding { :depth } else { :width }
}
