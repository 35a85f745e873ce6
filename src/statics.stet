// Solves every load case with one factoring of the stiffness matrix.
//
// A first solve finds how the feet give way, under unit forces and under each case's loads. That
// decides the floor's forces, and a second solve applies them together with the loads.
import ./balance
import ./beam { Forces, Stiffness }
import ./design { Case, Design }
import ./frame { Elastic, Frame }
import ./lanes { lane_count }
import ./loading { Loading, PointLoad }
import ./mechanics { Movement, Unsolvable, Vec, Wrench, up, vec }
import ./stance { Fall, Stance }
import ./supports { Compliance }
import ./timber { Section }

// A case in which the chair stands.
pub type Solution {
  pub readonly stance: Stance,
  pub readonly supports: List<PointLoad>,  // One for each of the stance's feet.
  pub readonly movements: List<Movement>,  // One for each node.
  pub readonly forces: List<Forces>,       // One for each span.
  loads: List<PointLoad>,
  frame_size: F64,
}
  // No case is reported with support forces that don't balance its loads.
  claim balance.holds_up(@loads, @supports, @frame_size)

pub type Response = stands(Solution) | falls(Fall)

// A case on its way to a Solution.
data Standing {
  stance: Stance,
  loads: List<PointLoad>,  // In the room's axes, as the floor's forces are.
  loading: Loading,        // In the chair's axes, as the wrenches are.
  wrenches: List<Wrench>,  // The loads on each node, with its part of those on the spans.
  floor_forces: List<Vec> = [],
}

// A chair with its sections chosen and its matrix factored, which is ready for any cases.
pub type Solver {
  design: read Design,
  frame: read Frame,
  sections: [Section],
  stiffnesses: List<Stiffness>,
  elastic: Elastic,
  compliance: Compliance,
}

// `sections` has an item for each member.
pub fn Solver.new(design: Design, frame: Frame, sections: [Section]) -> Solver {
  stiffnesses =
    List.filled_by(sections.size, i => Stiffness.of(design.members[i].wood, sections[i]))
  elastic = frame.factor(stiffnesses) else fail Unsolvable {}
  compliance = compliance_of(frame, elastic)
  Solver { design, frame, sections, stiffnesses, elastic, compliance }
}

fn compliance_of(frame: Frame, elastic: Elastic) -> Compliance {
  axes = [vec(1.0, 0.0, 0.0), vec(0.0, 1.0, 0.0), up]
  units = frame.footprint.feet.flat_map(foot => axes.map(force => (foot.node, force)))

  // One panel at a time keeps this small for a frame with many feet.
  var by_axis = List<List<Vec>>()
  for panel in units.chunks(lane_count) {
    by_axis.append(foot_shifts(frame, elastic, panel.map(((node, force)) => {
      var loading = List.filled(frame.positions.size, Wrench {})
      loading[node] = Wrench { force }
      loading
    })))
  }

  Compliance { by_axis }
}

fn foot_shifts(frame: Frame, elastic: Elastic, loadings: [List<Wrench>]) -> List<List<Vec>> {
  elastic.movements(loadings).map(moved => frame.footprint.feet.map(foot => moved[foot.node].shift))
}

// Returns a response for each case.
pub fn Solver.solve(self, cases: [Case]) -> List<Response> {
  claim if succeeds { result.size == cases.size }

  Solver { design, frame, sections, stiffnesses, elastic, .. } = self
  var standing = List<Standing>(), falls = List<Fall?>()
  for case in cases {
    in_room = Loading.of(design, sections, case)
    on_level = in_room.as_points(frame)
    match stance.of_case(design, frame, case, on_level) {
      :falls(fall) => falls.push(fall)
      :stands(stance) => {
        loads = on_level.map(load => load.tilted(stance.tilt))
        loading = in_room.in_chair_axes(stance.tilt)
        wrenches = node_wrenches(frame, stiffnesses, loading)
        standing.push(Standing { stance, loading, loads, wrenches })
        falls.push(none)
      }
    }
  }

  @add_floor_forces(edit standing)
  var movements = elastic.movements(standing.map(case => case.wrenches))

  var responses = List<Response>()
  for fall in reverse falls {
    if fall is some(how) {
      responses.push(:falls(how))
    } else {
      (some(case), some(moved)) =
        (standing.pop(), movements.pop()) else panic("every case that doesn't fall was solved")
      responses.push(:stands(checked_solution(frame, stiffnesses, case, moved)))
    }
  }

  responses.reverse()
  responses
}

// A span's load reaches its nodes as the opposite of what would hold its ends still.
fn node_wrenches(frame: Frame, stiffnesses: [Stiffness], loading: Loading) -> List<Wrench> {
  var wrenches = loading.at_nodes.map(force => Wrench { force })
  for span in frame.spans {
    load = loading.along_members[span.member]
    held = span.beam.forces(stiffnesses[span.member], Movement {}, Movement {}, load)
    (at_start, at_end) = span.beam.end_wrenches(held)
    wrenches[span.start] -= at_start
    wrenches[span.end] -= at_end
  }

  wrenches
}

fn Solver.add_floor_forces(self, edit standing: [Standing]) {
  under_loads = foot_shifts(@frame, @elastic, standing.map(case => case.wrenches))
  for i, edit case in standing {
    case.floor_forces = supports.floor_forces(case.stance, @compliance, under_loads[i])
    for k, foot in case.stance.feet {
      case.wrenches[foot.node].force += case.stance.tilt.force_on_chair(case.floor_forces[k])
    }
  }
}

fn checked_solution(
  frame: Frame,
  stiffnesses: [Stiffness],
  take case: Standing,
  take movements: List<Movement>,
) -> Solution {
  Standing { stance, loading, loads, floor_forces, .. } = take case
  forces = frame.spans.map(span => {
    load = loading.along_members[span.member]
    span.beam.forces(stiffnesses[span.member], movements[span.start], movements[span.end], load)
  })

  var applied = copy loading.at_nodes, supports = List<PointLoad>()
  for i, foot in stance.feet {
    applied[foot.node] += stance.tilt.force_on_chair(floor_forces[i])
    supports.push(PointLoad { at: Vec.of(foot.at, 0.0), force: floor_forces[i] })
  }

  if not balance.nodes_rest(frame, applied, forces, loads) { fail Unsolvable {} }
  if not balance.holds_up(loads, supports, frame.size) { fail Unsolvable {} }
  Solution { stance, supports, movements, forces, loads, frame_size: frame.size }
}
