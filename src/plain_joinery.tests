// The rules for joints, straight from README.md, to compare with. This works from the members and
// nodes alone, and not from a design's fittings. Every joint has to have a host.
import ./design { Design, Joint, Member }
import ./mechanics { Vec }
import ./timber { Section }

// A piece's unit vectors at a node.
pub data Axes { along: Vec, wide: Vec, deep: Vec }

fn axes(design: Design, member: Member, node: Size) -> Axes {
  near = member.nodes.find(node) else panic("it goes through the node")
  line = design.nodes[member.nodes.get(near + 1) else node].at
    - design.nodes[member.nodes.get(near - 1) else node].at
  along = line / line.length()
  upright = member.depth_direction - along * member.depth_direction.dot(along)
  deep = upright / upright.length()
  Axes { along, wide: along.cross(deep), deep }
}

// Returns the size that points more nearly along the line, its direction, and then the other's.
fn Axes.nearer(self, line: Vec, section: Section) -> (Int, Vec, Int, Vec) {
  if @wide.dot(line).abs() >= @deep.dot(line).abs() {
    (section.width, @wide, section.depth, @deep)
  } else {
    (section.depth, @deep, section.width, @wide)
  }
}

pub data End {
  member: Size,
  node: Size,
  joint: Joint,
  host: Size,
  entering: Axes,
  holding: Axes,
  tenons_here: Size,
}

fn joint_at(member: Member, node: Size) -> Joint? {
  if member.nodes.first() == node { return member.start_joint }
  if member.nodes.last() == node { member.end_joint } else { none }
}

pub fn ends(design: Design) -> List<End> {
  var all = List<End>()
  for index, member in design.members {
    for node in member.nodes {
      joint = joint_at(member, node) else continue
      host = design.members.find_where(it => it.nodes.has(node) and joint_at(it, node) is none)
        else panic("every joint has a host")
      all.push(End {
        member: index,
        node,
        joint,
        host,
        entering: axes(design, member, node),
        holding: axes(design, design.members[host], node),
        tenons_here: design.members.count(it => joint_at(it, node)?.tenon is not none),
      })
    }
  }

  all
}

// Whether the member or the host would be large enough for this joint, at this size.
pub fn End.suits(self, piece: Size, size: Section, sections: [Section]) -> Bool {
  if piece == @member {
    least = @joint.least else return true
    return size.width >= least.width and size.depth >= least.depth
  }

  tenon = @joint.tenon else return true
  (into, _, face, along_face) = @holding.nearer(@entering.along, size)
  (across, _, _, _) = @entering.nearer(along_face, sections[@member])
  face >= across
    and into >= tenon.length + tenon.wall
    and (@tenons_here == 1 or into >= 2 * tenon.length)
}

pub fn fits(design: Design, sections: [Section]) -> Bool {
  ends(design)
    .all(end => [end.member, end.host].all(piece => end.suits(piece, sections[piece], sections)))
}

// Returns the length between a member's shoulders, if it has a tenon, and that of its blank.
pub fn lengths(design: Design, sections: [Section], index: Size) -> (F64?, F64) {
  member = design.members[index]
  tenoned = ends(design).filter(end => end.joint.tenon is not none)
  own = tenoned.filter(end => end.member == index)
  between = design.length_of(member) - own.sum(end => {
    (into, direction, _, _) = end.holding.nearer(end.entering.along, sections[end.host])
    F64(into) / 2.0 / direction.dot(end.entering.along).abs()
  })

  var blank = between + own.sum(end => F64(end.joint.tenon?.length else 0))
  for tip in [member.nodes[0], member.nodes[member.nodes.size - 1]] {
    heights = tenoned.filter(end => end.host == index and end.node == tip).map(end => {
      (_, _, _, along_face) = end.holding.nearer(end.entering.along, sections[index])
      end.entering.nearer(along_face, sections[end.member]).2
    })

    blank += F64(heights.max() else 0) / 2.0
  }

  (if own.is_empty() { none } else { between }, blank)
}
