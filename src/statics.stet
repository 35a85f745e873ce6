// Solves every load case, with its feet sliding and with them held, from one factoring of the
// stiffness matrix.
//
// `Solver.solve` lets the feet slide. A first solve finds how they give way, under unit forces and
// under each case's loads. That decides the floor's forces, and a second solve applies them
// together with the loads. `Solver.hold` starts from that answer, adds the sideways forces of
// ./holding.stet, and solves once more.
import ./balance
import ./beam { Forces, Stiffness }
import ./design { Case, Design }
import ./frame { Elastic, Frame }
import ./holding
import ./lanes { lane_count }
import ./loading { Loading, PointLoad }
import ./mechanics { Movement, Unsolvable, Vec, Wrench, up, vec }
import ./stance { Fall, Stance }
import ./supports { Compliance }
import ./timber { Section }

// A case in which the chair stands.
pub type Solution {
  pub readonly stance: Stance,
  pub readonly supports: List<PointLoad>,  // One for each of the stance's feet.
  pub readonly movements: List<Movement>,  // One for each node.
  pub readonly forces: List<Forces>,       // One for each span.
  loads: List<PointLoad>,
  loading: Loading,
  frame_size: F64,
}
  // No case is reported with support forces that don't balance its loads.
  claim balance.is_balanced(@loads, @supports, @frame_size)

pub type Response = stands(Solution) | falls(Fall)

// Whether the response is to this very case, on a chair with these sections and their weight.
pub spec fn answers(
  design: Design,
  frame: Frame,
  sections: [Section],
  case: Case,
  response: Response,
) -> Bool {
  if placing(design, frame, sections, case) returns placed {
    match placed {
      :falls(fall) => response is :falls(reported) and identical(reported, fall)
      :stands(standing) =>
        response is :stands(solution) and carries(design, frame, sections, standing, solution)
    }
  }
}

// The floor balances those loads, each span has the forces that its section, its load and its ends'
// movements give it, and those balance at each node.
spec fn carries(
  design: Design,
  frame: Frame,
  sections: [Section],
  case: Standing,
  solution: Solution,
) -> Bool {
  identical(solution.stance, case.stance)
    and identical(solution.loads, case.loads)
    and identical(solution.loading, case.loading)
    and balance.is_balanced(case.loads, solution.supports, frame.size)
    and solution.supports.size == case.stance.feet.size
    and (every i, foot in case.stance.feet {
      identical(solution.supports[i].at, Vec.of(foot.at, 0.0))
    })
    and (if span_forces(design, frame, sections, case.loading, solution.movements) returns forces {
      identical(solution.forces, forces)
    })
    and (if rests(frame, case, solution.supports, solution.forces) returns answer { answer })
}

// A case's loads, on a chair that stays up under them.
data Standing {
  stance: Stance,
  loads: List<PointLoad>,  // In the room's axes, as the floor's forces are.
  loading: Loading,        // In the chair's axes.
}

type Placed = stands(Standing) | falls(Fall)

fn placing(design: Design, frame: Frame, sections: [Section], case: Case) -> Placed {
  // The loads are the case's and the weight of these sections, moved only by the chair's tilt.
  claim if succeeds and result is :stands(standing) {
    written = Loading.of(design, sections, case)
    points = written.as_points(frame)
    tilt = standing.stance.tilt
    identical(standing.loading, written.in_chair_axes(tilt))
      and standing.loads.size == points.size
      and every i, point in points {
        identical(standing.loads[i], PointLoad {
          at: tilt.point_in_room(point.at),
          force: point.force,
        })
      }
  }

  in_room = Loading.of(design, sections, case)
  on_level = in_room.as_points(frame)
  match stance.of_case(design, frame, case, on_level) {
    :falls(fall) => :falls(fall)
    :stands(stance) => {
      loads = on_level.map(load => load.tilted(stance.tilt))
      :stands(Standing { stance, loads, loading: in_room.in_chair_axes(stance.tilt) })
    }
  }
}

// A chair with its sections chosen and its matrix factored, which is ready for any cases.
pub type Solver {
  pub readonly design: read Design,
  pub readonly frame: read Frame,
  pub readonly sections: [Section],
  stiffnesses: List<Stiffness>,
  elastic: Elastic,
  compliance: Compliance,
}

// `sections` has an item for each member.
pub fn Solver.new(design: Design, frame: Frame, sections: [Section]) -> Solver {
  claim if succeeds {
    identical(result.design, design)
      and identical(result.frame, frame)
      and identical(result.sections, sections)
  }

  stiffnesses = stiffnesses_of(design, sections)
  elastic = frame.factor(stiffnesses) else fail Unsolvable {}
  compliance = compliance_of(frame, elastic)
  Solver { design, frame, sections, stiffnesses, elastic, compliance }
}

fn stiffnesses_of(design: Design, sections: [Section]) -> List<Stiffness> {
  List.filled_by(sections.size, i => Stiffness.of(design.members[i].wood, sections[i]))
}

fn compliance_of(frame: Frame, elastic: Elastic) -> Compliance {
  axes = [vec(1.0, 0.0, 0.0), vec(0.0, 1.0, 0.0), up]
  units = frame.footprint.feet.flat_map(foot => axes.map(force => (foot.node, force)))

  // One panel at a time keeps this small for a frame with many feet.
  var by_axis = List<List<Vec>>()
  for panel in units.chunks(lane_count) {
    by_axis.append(foot_shifts(frame, elastic, panel.map(((node, force)) => {
      var loading = List.filled(frame.positions.size, Wrench {})
      loading[node] = Wrench { force }
      loading
    })))
  }

  Compliance { by_axis }
}

fn foot_shifts(frame: Frame, elastic: Elastic, loadings: [List<Wrench>]) -> List<List<Vec>> {
  elastic.movements(loadings).map(moved => frame.footprint.feet.map(foot => moved[foot.node].shift))
}

// Returns a response for each case.
pub fn Solver.solve(self, cases: [Case]) -> List<Response> {
  claim if succeeds { result.size == cases.size }
  claim if succeeds {
    every i, case in cases { answers(@design, @frame, @sections, case, result[i]) }
  }

  Solver { design, frame, sections, stiffnesses, elastic, compliance } = self
  placed = cases.map(case => placing(design, frame, sections, case))

  // A case that falls keeps its lane, with no loads.
  var wrenches = placed.map(each => match each {
    :stands(case) => node_wrenches(frame, stiffnesses, case.loading)
    :falls(_) => List()
  })

  under_loads = foot_shifts(frame, elastic, wrenches)
  var floor_forces = List.filled(cases.size, List<Vec>())
  for i, each in placed {
    :stands(case) = each else continue
    floor_forces[i] = supports.floor_forces(case.stance, compliance, under_loads[i])
    add_floor(edit wrenches[i], case.stance, floor_forces[i])
  }

  movements = elastic.movements(wrenches)
  List.filled_by(cases.size, i => match placed[i] {
    :falls(fall) => Response.falls(fall)
    :stands(case) => Response.stands(
      checked_solution(design, frame, sections, case, floor_forces[i], movements[i])
    )
  })
}

fn Solution.case(self) -> Standing {
  Standing { stance: @stance, loads: @loads, loading: @loading }
}

// Whether `held` balances the same loads as `sliding`, with the same upward force on each foot.
pub spec fn keeps_loads(
  design: Design,
  frame: Frame,
  sections: [Section],
  sliding: Solution,
  held: Solution,
) -> Bool {
  carries(design, frame, sections, sliding.case(), held) and every i, support in held.supports {
    sliding.supports.get(i) is some(before) and identical(support.force.z, before.force.z)
  }
}

pub fn Solution.held_feet(self) -> List<Size> {
  holding.held_feet(@stance.feet, @supports.map(support => support.force.z))
}

// Solves a case again, with its held feet kept from sliding.
pub fn Solver.hold(self, sliding: Solution) -> Solution {
  claim if succeeds { keeps_loads(@design, @frame, @sections, sliding, result) }

  Solver { design, frame, sections, stiffnesses, elastic, compliance } = self
  (case, footprint) = (sliding.case(), frame.footprint)
  shifts = footprint.feet.map(foot => sliding.movements[foot.node].shift)
  held = sliding.held_feet().map(node => footprint.place_of(node))
  grips = holding.grips(footprint.feet, held, compliance, shifts)
  floor_forces = List.filled_by(case.stance.feet.size, i => {
    force = sliding.supports[i].force
    grip = grips[footprint.place_of(case.stance.feet[i].node)]
    vec(force.x + grip.x, force.y + grip.y, force.z)
  })

  var wrenches = node_wrenches(frame, stiffnesses, case.loading)
  add_floor(edit wrenches, case.stance, floor_forces)
  checked_solution(design, frame, sections, case, floor_forces, elastic.movements([wrenches])[0])
}

fn add_floor(edit wrenches: [Wrench], stance: Stance, floor_forces: [Vec]) {
  for k, foot in stance.feet {
    wrenches[foot.node].force += stance.tilt.force_on_chair(floor_forces[k])
  }
}

// A span's load reaches its nodes as the opposite of what it would take to fix its ends.
fn node_wrenches(frame: Frame, stiffnesses: [Stiffness], loading: Loading) -> List<Wrench> {
  var wrenches = loading.at_nodes.map(force => Wrench { force })
  for span in frame.spans {
    load = loading.along_members[span.member]
    fixed_end_forces = span.beam.forces(stiffnesses[span.member], Movement {}, Movement {}, load)
    (at_start, at_end) = span.beam.end_wrenches(fixed_end_forces)
    wrenches[span.start] -= at_start
    wrenches[span.end] -= at_end
  }

  wrenches
}

fn span_forces(
  design: Design,
  frame: Frame,
  sections: [Section],
  loading: Loading,
  movements: [Movement],
) -> List<Forces> {
  stiffnesses = stiffnesses_of(design, sections)
  frame.spans.map(span => {
    load = loading.along_members[span.member]
    span.beam.forces(stiffnesses[span.member], movements[span.start], movements[span.end], load)
  })
}

fn rests(frame: Frame, case: Standing, supports: [PointLoad], forces: [Forces]) -> Bool {
  var applied = copy case.loading.at_nodes
  for i, foot in case.stance.feet {
    applied[foot.node] += case.stance.tilt.force_on_chair(supports[i].force)
  }

  balance.nodes_rest(frame, applied, forces, case.loads)
}

fn checked_solution(
  design: Design,
  frame: Frame,
  sections: [Section],
  case: Standing,
  floor_forces: [Vec],
  movements: [Movement],
) -> Solution {
  claim if succeeds { carries(design, frame, sections, case, result) }

  Standing { stance, loads, loading } = case
  forces = span_forces(design, frame, sections, loading, movements)
  supports = List.filled_by(stance.feet.size, i => {
    PointLoad { at: Vec.of(stance.feet[i].at, 0.0), force: floor_forces[i] }
  })

  if not rests(frame, case, supports, forces) { fail Unsolvable {} }
  if not balance.holds_up(loads, supports, frame.size) { fail Unsolvable {} }
  Solution { stance, supports, movements, forces, loads, loading, frame_size: frame.size }
}
