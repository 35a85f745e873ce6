// What the quick checks work out once for a design, and once for each choice of sections.
import ../design { Design }
import ../frame { Frame, Span }
import ../lanes { Lanes, Vecs, lane_count, splat, zeros }
import ../mechanics { freedoms, gravity }
import ../supports { Compliance }
import ../timber { Section }
import ./cases { Cases, Tilt, Totals }
import ./modes { Shape, Springs }
import ./sparse { Block, Link, Pattern, zero_block }

pub type Model {
  pub readonly design: read Design,
  pub readonly frame: read Frame,
  pub readonly pattern: Pattern,
  pub readonly panels: List<Cases>,  // The last case fills any lanes that are left over.
  links: List<Link?>,                // One for each span.
}

pub fn Model.new(design: Design, frame: Frame) -> Model {
  edges = frame.spans.map(span => (span.start, span.end))
  feet = frame.footprint.feet.map(foot => foot.node)
  pattern = Pattern.new(frame.positions.size, edges, frame.anchor, feet)
  links = frame.spans.map(span => pattern.link(span.start, span.end))
  panels = List.filled_by(design.cases.size.ceil_div(lane_count), panel => {
    var chosen: [Size; lane_count] = [0; lane_count]
    for lane in 0..lane_count { chosen[lane] = case_in(design, panel, lane) }
    Cases.of(design, frame, chosen)
  })

  Model { design, frame, pattern, panels, links }
}

pub fn case_in(design: Design, panel: Size, lane: Size) -> Size {
  min(panel * lane_count + lane, design.cases.size - 1)
}

pub fn Model.new_panel(self) -> List<Block> { List.filled(@frame.positions.size, zero_block) }

// A chair with its sections chosen, and its matrix factored.
pub data Chair {
  sections: List<Section>,
  shapes: List<Shape>,
  factor: List<Block>,
  compliance: Compliance,
}

// Returns each member's area, with another for those in a group.
pub fn Chair.areas_with(self, members: [Size], area: Lanes) -> List<Lanes> {
  var areas = @shapes.map(shape => shape.area())
  for member in members { areas[member] = area }
  areas
}

// Returns none if rounding or overflow spoils the matrix.
pub fn Model.chair(self, sections: [Section]) -> Chair? {
  shapes = sections.map(Shape.of)
  var factor = @assemble(shapes)
  if not @pattern.factor(edit factor) { return none }
  compliance = @compliance(factor)
  Chair { sections, shapes, factor, compliance }
}

const identity = identity_block()

fn identity_block() -> Block {
  var block = zero_block
  for row in 0..freedoms { block[row].of[row] = 1.0 }
  block
}

simd fn Model.assemble(self, shapes: [Shape]) -> List<Block> {
  var blocks = List.filled_by(@pattern.block_count(), _ => sparse.load(zero_block))
  for i, span in @frame.spans {
    rates = @springs(span, shapes[span.member]).rates

    // With a unit movement in each lane, these say how each mode depends on one end.
    start = modes.strains(span.beam, identity, zero_block)
    end = modes.strains(span.beam, zero_block, identity)
    add_springs(edit blocks[span.start], rates, start, start)
    add_springs(edit blocks[span.end], rates, end, end)
    link = @links[i] else continue
    if link.is_first_column {
      add_springs(edit blocks[link.block], rates, end, start)
    } else {
      add_springs(edit blocks[link.block], rates, start, end)
    }
  }

  blocks
}

inline fn add_springs(edit block: Block, rates: Block, rows: Block, columns: Block) {
  var sum = sparse.load(block)
  for mode in 0..freedoms {
    forces = rows[mode] * rates[mode]
    for column in 0..freedoms {
      sum[column] = sum[column].plus_scaled(forces, columns[mode].of[column])
    }
  }

  sparse.store(edit block, sum)
}

pub inline fn Model.springs(self, span: Span, shape: Shape) -> Springs {
  Springs.of(span.beam, @design.members[span.member].wood, shape)
}

fn Model.compliance(self, factor: [Block]) -> Compliance {
  feet = @frame.footprint.feet
  var compliance = Compliance { by_axis: [] }, panel = @new_panel()
  for first in 0..3 * feet.size by lane_count {
    count = min(lane_count, 3 * feet.size - first)
    for node in @pattern.base { panel[node] = zero_block }
    for lane in 0..count {
      panel[feet[(first + lane) / 3].node][(first + lane) % 3].of[lane] = 1.0
    }

    @pattern.solve_base(factor, edit panel)
    for lane in 0..count {
      compliance.by_axis.push(feet.map(foot => modes.linear(panel[foot.node]).lane(lane)))
    }
  }

  compliance
}

// Returns the weight of 1 mm of a member that has this area.
pub inline fn Model.weight(self, member: Size, area: Lanes) -> Vecs {
  Vecs { z: area * (gravity.z * @design.members[member].wood.density) }
}

pub simd fn Model.own_weight(self, areas: [Lanes]) -> Totals {
  var totals = Totals {}
  for member, area in areas {
    totals += Totals.of(@weight(member, area) * @frame.lengths[member], @frame.centers[member])
  }

  totals
}

// The chair's own weight, as it depends on the area of one group's section.
pub data Weight { others: Totals, per_area: Totals }

pub fn Model.weight_by_area(self, chair: Chair, members: [Size]) -> Weight {
  var units = List.filled(chair.shapes.size, zeros)
  for member in members { units[member] = splat(1.0) }
  Weight { others: @own_weight(chair.areas_with(members, zeros)), per_area: @own_weight(units) }
}

pub inline fn Weight.at(self, area: Lanes) -> Totals { @others + @per_area.scaled(area) }

// Returns all that's spread along a member, in the chair's axes.
pub inline fn Model.load_along(self, member: Size, area: Lanes, cases: Cases, tilt: Tilt) -> Vecs {
  tilt.force_on_chair(cases.along_members[member] + @weight(member, area))
}

// Sets a panel to the loads that are put straight on the nodes, in the chair's axes.
pub simd fn set_point_loads(edit panel: [Block], cases: Cases, tilt: Tilt) {
  sparse.clear(edit panel)
  for node, force in cases.at_nodes {
    modes.add_force(edit panel[node], tilt.force_on_chair(force))
  }
}

// The same, with what the spans put on nodes that are fixed. `areas` sets their weight.
pub simd fn Model.set_node_loads(
  self,
  edit panel: [Block],
  chair: Chair,
  areas: [Lanes],
  cases: Cases,
  tilt: Tilt,
) {
  set_point_loads(edit panel, cases, tilt)
  for member, area in areas {
    load = @load_along(member, area, cases, tilt)
    for span in @frame.spans_of(member) {
      var uptakes = [splat(modes.unpinned_uptake); 2]
      if span.beam.is_pinned() { uptakes = @springs(span, chair.shapes[member]).uptakes }
      [wide, deep] = modes.bulges(span.beam, load)
      modes.bear_on_nodes(
        span,
        [zeros, zeros, -uptakes[0] * wide, -uptakes[1] * deep, zeros, zeros],
        load,
        edit panel,
      )
    }
  }
}
