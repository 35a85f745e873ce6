// A chair as its maker described it. The floor is at z = 0, and z points up.
import ./mechanics { Vec, negligible_length, up }
import ./timber { Millimeters, Section, Side, Wood }

pub data Node {
  name: Text,
  at: Vec,
  host: Size? = none,  // The member that has no joint here. There can't be two.
}

pub fn Node.is_foot(self) -> Bool { @at.z == 0.0 }

// How far a member goes into its host, and the wood to leave beyond that, in millimeters.
pub data Tenon { length: Millimeters, wall: Wall }

pub type Wall = Int where it >= 0

// A kind of joint, with what it can take on a member of the size that it's rated for.
pub data Joint {
  name: Text,
  rated_for: Section,
  moment: F64?,  // Bending in the member's depth. A pin has none, since it turns freely.
  twist: F64,    // Torque and sideways bending together.
  pull: F64,
  shear: F64,
  tenon: Tenon? = none,
  least: Section? = none,  // The smallest member that can have this joint.
}

// One piece of wood, which runs through two or more nodes.
pub data Member {
  name: Text,
  wood: Wood,
  section: Section,
  nodes: List<Size>,
  start_joint: Joint?,
  end_joint: Joint?,
  is_upright: Bool,  // Its ends are farther apart in height than across the floor.
  depth_direction: Vec,
}

// Whether one end might move sideways if it buckles, as a leg's or a cantilever's can.
pub fn Member.can_sway(self) -> Bool { @is_upright or @start_joint is none or @end_joint is none }

// One end of a member, whose joint has a least size or a tenon, and so might not fit.
pub data Fitting { member: Size, node: Size, least: Section?, mortise: Mortise? }

// How a tenon sits in its host, which is the member that has no joint at that node.
pub data Mortise {
  tenon: Tenon,
  host: Size,
  into: Side,        // Of the host. Its other side is the face.
  across: Side,      // Of the member. This one lies across the face.
  cosine: F64,       // Of the angle between the member and the side that it goes into.
  is_mitered: Bool,  // Another tenon enters at this node.
}

pub type Part = node(Size) | member(Size)

// A force at a node, or spread evenly along a member.
pub data Load { on: Part, force: Vec }

pub data Case {
  name: Text,
  loads: List<Load> = [],
  lean: (Size, Size)? = none,  // The two feet that the chair is balanced on.
}

pub data Design {
  nodes: List<Node> = [],
  members: List<Member> = [],
  fittings: List<Fitting> = [],  // In the members' order, with a start before an end.
  cases: List<Case> = [],
  safety: F64 = 1.0,  // Forces are multiplied by this before they're set against a strength.
  bow_limit: F64? = none,
  stock: List<Millimeters> = [],
  // The members to slim, and keep alike.
  slim_lines: List<List<Size>> = [],
  flush_lines: List<List<Size>> = [],  // The members to bring to one depth, once they're slimmed.
}

pub fn Design.drawn_sections(self) -> List<Section> { @members.map(member => member.section) }

pub fn Design.has_tenons(self) -> Bool { @fittings.any(fitting => fitting.mortise is not none) }

// Returns the level unit vector that points from the line through two feet toward the other feet.
// Returns none if there are feet on both sides of it.
pub fn Design.inward_from(self, a: Size, b: Size) -> Vec? {
  left = try up.cross(@nodes[b].at - @nodes[a].at).normalize()
  feet = @nodes.filter(node => node.is_foot())
  distances = feet.map(foot => (foot.at - @nodes[a].at).dot(left))
  if distances.all(distance => distance > -negligible_length) { return left }
  if distances.all(distance => distance < negligible_length) { -left } else { none }
}

// Returns the length through the member's nodes.
pub fn Design.length_of(self, member: Member) -> F64 {
  var length = 0.0
  for i in 1..member.nodes.size {
    length += (@nodes[member.nodes[i]].at - @nodes[member.nodes[i - 1]].at).length()
  }

  length
}
