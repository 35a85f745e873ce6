// All that acts on the chair in one case, including its own weight.
import ./design { Case, Design }
import ./frame { Frame }
import ./mechanics { Vec, gravity, zero }
import ./tilt { Tilt }
import ./timber { Section }

pub data Loading {
  at_nodes: List<Vec>,
  along_members: List<Vec>,  // In N/mm.
}

pub data PointLoad { at: Vec, force: Vec }

pub fn Loading.of(design: Design, sections: [Section], case: Case) -> Loading {
  var at_nodes = List.filled(design.nodes.size, zero)
  var along_members = List.filled_by(design.members.size, i => {
    gravity * (design.members[i].wood.density * sections[i].area())
  })

  for load in case.loads {
    match load.on {
      :node(node) => at_nodes[node] += load.force
      :member(i) => along_members[i] += load.force / design.length_of(design.members[i])
    }
  }

  Loading { at_nodes, along_members }
}

pub fn Loading.in_chair_axes(self, tilt: Tilt) -> Loading {
  Loading {
    at_nodes: @at_nodes.map(force => tilt.force_on_chair(force)),
    along_members: @along_members.map(force => tilt.force_on_chair(force)),
  }
}

pub fn PointLoad.tilted(self, tilt: Tilt) -> PointLoad {
  PointLoad { at: tilt.point_in_room(@at), force: @force }
}

// Returns the same loads for a rigid chair, with each span's gathered at its middle.
pub fn Loading.as_points(self, frame: Frame) -> List<PointLoad> {
  var points = List.filled_by(@at_nodes.size, i => {
    PointLoad { at: frame.positions[i], force: @at_nodes[i] }
  })

  for span in frame.spans {
    middle = (frame.positions[span.start] + frame.positions[span.end]) / 2.0
    points.push(PointLoad { at: middle, force: @along_members[span.member] * span.beam.length })
  }

  points
}
