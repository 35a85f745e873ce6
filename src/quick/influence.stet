// How a chair responds to each thing that a new section for one group would change.
//
// A spring with a new rate acts as the old one with an extra force in it. So the new chair moves as
// the old one does under the loads, the floor's forces and six extra forces for each of the group's
// spans. Each of those is a source, and this module solves the old chair once for a unit of each.
import ../frame { Frame, Span }
import ../lanes { Lanes, lane_count }
import ../mechanics { freedoms }
import ./cases { Cases, Tilt }
import ./dense { Common }
import ./model { Chair, Model }
import ./modes { Springs }
import ./sparse { Block, zero_block }

// The effects of eight sources, on each node and on each of the group's spans.
pub data Effects { movements: List<Block>, strains: List<Block> = [] }

pub type Influence {
  pub readonly members: List<Size>,
  pub readonly spans: List<Span>,
  pub readonly springs: List<Springs>,  // Each span's, in the old chair.

  // The first sources are the spans' modes, and then come three forces on each foot.
  effects: List<Effects>,
  panels: Size,  // How many of those are in use.
  // How much an extra force in one mode takes off the strain in another.
  pub readonly relief: Common,
}

// `space` may be an earlier influence's effects, which saves allocating new ones.
pub fn Influence.new(
  model: Model,
  chair: Chair,
  members: [Size],
  take space: List<Effects>,
) -> Influence {
  (spans, coupled) = coupled_spans_first(model.frame, members)
  panels = (freedoms * spans.size + 3 * model.frame.footprint.feet.size).ceil_div(lane_count)
  var effects = take space
  while effects.size < panels { effects.push(Effects { movements: model.new_panel() }) }
  effects[..panels].parallel_each((panel, edit each) => {
    set_unit_loads(edit each.movements, model, spans, panel * lane_count)
    each.solve(model, chair, spans)
  })

  relief = Common.new(spans.size, coupled, (span, mode, source) => {
    -effects[source / lane_count].strains[span][mode].of[source % lane_count]
  })

  springs = spans.map(span => model.springs(span, chair.shapes[span.member]))
  Influence { members, spans, springs, effects, panels, relief }
}

pub inline fn Influence.foot_source(self, foot: Size) -> Size { freedoms * @spans.size + 3 * foot }

pub inline fn Influence.by_panel(self) -> [Effects] { @effects[..@panels] }

pub fn Influence.into_space(take self) -> List<Effects> { take @effects }

// Returns a span's strains from the eight sources that include this one.
pub inline fn Influence.strains(self, source: Size, span: Size) -> read Block {
  @effects[source / lane_count].strains[span]
}

// Returns the members' spans, and how many of them are coupled. A span with a free end, such as a
// foot's, isn't, since it strains no other.
fn coupled_spans_first(frame: Frame, members: [Size]) -> (List<Span>, Size) {
  var degrees = List.filled(frame.positions.size, 0)
  for span in frame.spans {
    degrees[span.start] += 1
    degrees[span.end] += 1
  }

  var coupled = List<Span>(), free = List<Span>()
  for member in members {
    for span in frame.spans_of(member) {
      if min(degrees[span.start], degrees[span.end]) == 1 {
        free.push(span)
      } else {
        coupled.push(span)
      }
    }
  }

  (coupled + free, coupled.size)
}

// Returns 1 in one lane, if there is such a lane, and 0 in the others.
inline fn unit(at: Int) -> Lanes {
  lanes.by_lane(lane => if lane == at { 1.0 } else { 0.0 })
}

// Sets the loads to those of the eight sources from `first` on.
simd fn set_unit_loads(edit panel: [Block], model: Model, spans: [Span], first: Size) {
  sparse.clear(edit panel)
  var lane = -first
  for span in spans {
    var forces = zero_block
    for mode in 0..freedoms { forces[mode] = unit(lane + mode) }
    modes.bear_on_nodes(span, forces, lanes.Vecs {}, edit panel)
    lane += freedoms
  }

  for foot in model.frame.footprint.feet {
    for axis in 0..3 { panel[foot.node][axis] += unit(lane + axis) }
    lane += 3
  }
}

// Begins with the loads in place of the movements.
simd fn Effects.solve(edit self, model: Model, chair: Chair, spans: [Span]) {
  model.pattern.solve(chair.factor, edit @movements)
  @strains.clear()
  for span in spans {
    @strains.push(modes.strains(span.beam, @movements[span.start], @movements[span.end]))
  }
}

// A case's loads are linear in the cosine and sine of the tilt, and in the group's area. So they're
// always a mix of six sources, which have the group at no area or this one, for three tilts.
pub const case_sources = 6
const source_area = 1000.0
const source_areas = Lanes { of: [0.0, 0.0, 0.0, 1.0, 1.0, 1.0, 0.0, 0.0] } * source_area
const source_cosines = Lanes { of: [1.0, 0.0, 0.0, 1.0, 0.0, 0.0, 0.0, 0.0] }
const source_sines = Lanes { of: [0.0, 1.0, 0.0, 0.0, 1.0, 0.0, 0.0, 0.0] }

// `case` has the same case in every lane.
pub fn Influence.case_effects(self, model: Model, chair: Chair, case: Cases) -> Effects {
  tilt = Tilt { inward: case.lean.inward, cos: source_cosines, sin: source_sines }
  areas = chair.areas_with(@members, source_areas)
  var effects = Effects { movements: model.new_panel() }
  model.set_node_loads(edit effects.movements, chair, areas, case, tilt)
  effects.solve(model, chair, @spans)
  effects
}

// Returns how much of each of those six it takes.
pub inline fn case_mix(tilt: Tilt, area: Lanes) -> [Lanes; case_sources] {
  heavy = area * (1.0 / source_area)
  (light, rest) = (1.0 - heavy, 1.0 - tilt.cos - tilt.sin)
  [
    light * tilt.cos,
    light * tilt.sin,
    light * rest,
    heavy * tilt.cos,
    heavy * tilt.sin,
    heavy * rest,
  ]
}
