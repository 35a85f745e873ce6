// All that acts on the chair in one case, including its own weight.
import ./design { Case, Design, Load }
import ./frame { Frame }
import ./mechanics { Vec, gravity, zero }
import ./tilt { Tilt }
import ./timber { Section }

pub data Loading {
  at_nodes: List<Vec>,
  along_members: List<Vec>,  // In N/mm.
}

pub data PointLoad { at: Vec, force: Vec }

// The sum of those loads that are on a node.
spec fn load_on_node(loads: [Load], node: Int) -> Vec {
  last = loads.last() else return zero
  earlier = load_on_node(loads[..loads.size - 1], node)
  if last.on is :node(on) and on == node { earlier + last.force } else { earlier }
}

// The weight of 1 mm of a member at this section, plus those loads that are on it, spread evenly.
spec fn load_on_member(
  loads: [Load],
  index: Int,
  density: F64,
  section: Section,
  length: F64,
) -> Vec {
  last = loads.last() else return gravity * (density * (F64(section.width) * F64(section.depth)))
  earlier = load_on_member(loads[..loads.size - 1], index, density, section, length)
  if last.on is :member(on) and on == index { earlier + last.force / length } else { earlier }
}

pub fn Loading.of(design: Design, sections: [Section], case: Case) -> Loading {
  // Each of the case's loads is counted once, on its own part, and so is each member's weight.
  claim result.at_nodes.size == design.nodes.size
  claim result.along_members.size == design.members.size
  claim every node, force in result.at_nodes { identical(force, load_on_node(case.loads, node)) }
  claim every i, member in design.members {
    if design.length_of(member) returns length {
      identical(
        result.along_members[i],
        load_on_member(case.loads, i, member.wood.density, sections[i], length),
      )
    }
  }

  var at_nodes = List.filled(design.nodes.size, zero)
  var along_members = List.filled_by(design.members.size, i => {
    gravity * (design.members[i].wood.density * sections[i].area())
  })

  for load in case.loads {
    match load.on {
      :node(node) => at_nodes[node] += load.force
      :member(i) => along_members[i] += load.force / design.length_of(design.members[i])
    }
  }

  Loading { at_nodes, along_members }
}

pub fn Loading.in_chair_axes(self, tilt: Tilt) -> Loading {
  Loading {
    at_nodes: @at_nodes.map(force => tilt.force_on_chair(force)),
    along_members: @along_members.map(force => tilt.force_on_chair(force)),
  }
}

pub fn PointLoad.tilted(self, tilt: Tilt) -> PointLoad {
  PointLoad { at: tilt.point_in_room(@at), force: @force }
}

// Returns the same loads for a rigid chair, with each span's gathered at its middle.
pub fn Loading.as_points(self, frame: Frame) -> List<PointLoad> {
  // There's one for each node, and then one for each span.
  claim result.size == @at_nodes.size + frame.spans.size
  claim every node, force in @at_nodes {
    identical(result[node], PointLoad { at: frame.positions[node], force })
  }

  claim every i, span in frame.spans {
    point = result[@at_nodes.size + i]
    identical(point.at, (frame.positions[span.start] + frame.positions[span.end]) / 2.0)
      and identical(point.force, @along_members[span.member] * span.beam.length)
  }

  var points = List.filled_by(@at_nodes.size, i => {
    PointLoad { at: frame.positions[i], force: @at_nodes[i] }
  })

  for span in frame.spans {
    middle = (frame.positions[span.start] + frame.positions[span.end]) / 2.0
    points.push(PointLoad { at: middle, force: @along_members[span.member] * span.beam.length })
  }

  points
}
