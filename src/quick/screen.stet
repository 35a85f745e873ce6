// Rules out a group's sections eight at a time, without solving the whole chair for any of them.
//
// A section that fails nearly always fails as another one did, in the same case and at the same
// member. So this only looks for the weaknesses that it's been told to watch, and only solves for
// the extra forces of ./influence.stet. That's the whole chair's answer, apart from rounding.
import ../holding
import ../lanes { Lanes, Mask, Vecs, every_lane, lane_count, splat, zeros }
import ../mechanics { freedoms }
import ../timber { Section }
import ./cases { Cases, Stance }
import ./dense { Factored }
import ./estimate { Weakness }
import ./floor { Floor }
import ./grips
import ./influence { Effects, Influence, case_mix, case_sources }
import ./model { Chair, Model, Weight }
import ./modes { Shape }
import ./sparse { Block, load, store, zero_block }
import ./symmetric
import ./usage { Piece, Usage }

// A member to look at, or just its joints.
data Place { member: Size, extent: Extent }

type Extent = whole | joints

// A case, and where to look in it on each floor.
data Watch {
  case: Size,
  sliding: List<Place> = [],
  held: List<Place> = [],
  loads: Cases,
  effects: Effects,
}

pub type Screen {
  pub readonly model: read Model,
  chair: read Chair,
  rounding: F64,  // How wrong that chair's forces may be, as a part of the loads.
  pub readonly influence: read Influence,
  weight: Weight,
  watches: List<Watch> = [],
}

pub fn Screen.new(model: Model, chair: Chair, rounding: F64, influence: Influence) -> Screen {
  Screen {
    model,
    chair,
    rounding,
    influence,
    weight: model.weight_by_area(chair, influence.members),
  }
}

// The weakness that was given last is looked for first.
pub fn Screen.watch(edit self, weakness: Weakness) {
  case = weakness.case
  var watch = if @watches.find_where(known => known.case == case) is some(index) {
    @watches.remove(index)
  } else {
    loads = Cases.of(@model.design, @model.frame, [case; lane_count])
    effects = @influence.case_effects(@model, @chair, loads)
    Watch { case, loads, effects }
  }

  if weakness.member is some(member) {
    edit places = if weakness.feet is :held { watch.held } else { watch.sliding }
    places.insert(0, Place { member, extent: :whole })

    // A long member's joints are much quicker to look at, and are often what fails.
    drawn = @model.design.members[member]
    if drawn.nodes.size > 4 and drawn.start_joint is not none and drawn.end_joint is not none {
      places.insert(0, Place { member, extent: :joints })
    }
  }

  @watches.insert(0, watch)
}

// Returns the position of the first of up to eight sections that may pass. Those before it fail.
pub fn Screen.first_left(self, sections: [Section], edit batch: Batch) -> Size? {
  require 0 < sections.size <= lane_count

  if @watches.is_empty() { return 0 }
  batch.fit(@influence)
  failing = batch.failing(self, sections)
  if failing == every_lane { none } else { (~failing).trailing_zeros() }
}

// The space in which eight sections are tried. Its vectors have a Block for each of the group's
// spans.
pub type Batch {
  shape: Shape,
  diagonal: List<Block> = [],  // The reciprocal of the change in each spring's rate.
  factored: Factored = Factored.new(),
  floor: Floor,
  mix: [Lanes; case_sources] = [zeros; case_sources],
  extra: List<Block> = [],
  // What a spare foot's share adds to `extra`, halfway through a solve.
  by_spare: List<List<Block>>,
  foot_shifts: List<Vecs>,
  amounts: List<[Lanes; lane_count]> = [],  // Of each of the influence's sources.
  moved: List<Block>,
}

pub fn Batch.new(model: Model) -> Batch {
  footprint = model.frame.footprint
  Batch {
    shape: Shape.of(Section { width: 1, depth: 1 }),
    floor: Floor.new(footprint),
    by_spare: List.filled(footprint.feet.size - 3, List<Block>()),
    foot_shifts: List.filled(footprint.feet.size, Vecs {}),
    moved: model.new_panel(),
  }
}

fn Batch.fit(edit self, influence: Influence) {
  count = influence.spans.size
  if @extra.size == count { return }
  (@diagonal, @extra) = (List.filled(count, zero_block), List.filled(count, zero_block))
  for edit vector in @by_spare { vector = List.filled(count, zero_block) }
  @amounts = List.filled(influence.by_panel().size, [zeros; lane_count])
}

// Returns the lanes that surely fail. The last section fills any lanes that are left over.
simd fn Batch.failing(edit self, screen: Screen, sections: [Section]) -> Mask {
  @factor(screen, sections)
  own = screen.weight.at(@shape.area())
  rounding = @contrast(screen) * screen.rounding
  var failing: Mask = 0
  for watch in screen.watches {
    stance = watch.loads.stance(screen.model.frame, own)
    failing |= splat(-1.0).above(stance.steadiness)
    if failing == every_lane { return failing }
    @solve(screen, watch, stance)
    error = rounding * stance.heft
    failing |= @overloaded(screen, watch, stance, watch.sliding, error, among: ~failing)
    if failing != every_lane and not watch.held.is_empty() {
      solved = @hold(screen, watch, lane: (~failing).trailing_zeros())
      failing |= @overloaded(screen, watch, stance, watch.held, error, among: solved & ~failing)
    }

    if failing == every_lane { return failing }
  }

  failing
}

// Returns those of some lanes in which one of the places is surely overloaded, as the case was last
// solved.
inline fn Batch.overloaded(
  edit self,
  screen: Screen,
  watch: Watch,
  stance: Stance,
  places: [Place],
  error: Lanes,
  among: Mask,
) -> Mask {
  var found: Mask = 0
  for place in places {
    found |= among & @usage(screen, watch, stance, place.member, place.extent).surely_over(error)
    if found == among { break }
  }

  found
}

// Stands in for a change of zero in a spring's rate, which has no reciprocal.
const no_change = 1e-100

simd fn Batch.factor(edit self, screen: Screen, sections: [Section]) {
  @shape = Shape.of_each(sections)
  for i, span in screen.influence.spans {
    before = screen.influence.springs[i].rates
    after = screen.model.springs(span, @shape).rates
    for mode in 0..freedoms {
      change = after[mode] - before[mode]
      @diagonal[i][mode] = change.abs().if_above(zeros, change, splat(no_change)).inverse()
    }
  }

  @factored.factor(screen.influence.relief, @diagonal)
}

// Returns the most by which the springs' rates have changed relative to each other, since rounding
// can grow by that much.
inline fn Batch.contrast(self, screen: Screen) -> Lanes {
  var shrunk = splat(1.0), grown = splat(1.0)
  for member in screen.influence.members {
    before = screen.chair.shapes[member]
    shrunk = shrunk.max(before.width * @shape.per_width).max(before.depth * @shape.per_depth)
    grown = grown.max(@shape.width * before.per_width).max(@shape.depth * before.per_depth)
  }

  (shrunk * grown).squared().squared()
}

inline fn add_effect(edit sum: Block, effects: Block, lane: Size, amount: Lanes) {
  for row in 0..freedoms {
    sum[row] = sum[row].plus_scaled(amount, effects[row].of[lane])
  }
}

inline fn add_effects<n>(edit sum: Block, effects: Block, amounts: [Lanes; n]) {
  for lane in 0..n { add_effect(edit sum, effects, lane, amounts[lane]) }
}

inline fn Batch.under_loads(self, effects: Block) -> Block {
  var sum = load(zero_block)
  add_effects(edit sum, effects, @mix)
  load(sum)
}

// Adds the strains that come from a force on a foot.
simd fn add_strains(edit strains: [Block], influence: Influence, foot: Size, force: Vecs) {
  source = influence.foot_source(foot)
  for span, edit strain in strains {
    var sum = load(strain)
    add_effect(edit sum, influence.strains(source, span), source % lane_count, force.x)
    add_effect(edit sum, influence.strains(source + 1, span), (source + 1) % lane_count, force.y)
    add_effect(edit sum, influence.strains(source + 2, span), (source + 2) % lane_count, force.z)
    store(edit strain, sum)
  }
}

// Finds the amount of every source in one case.
simd fn Batch.solve(edit self, screen: Screen, watch: Watch, stance: Stance) {
  influence = screen.influence
  @mix = case_mix(stance.tilt, @shape.area())
  if @floor.start(watch.loads.lean, stance) {
    @start_extra(screen, watch, stance)
  } else {
    @share_load(screen, watch, stance)
  }

  @amounts.fill([zeros; lane_count])
  @add_on_springs()
  for foot in 0..@foot_shifts.size { @add_on_foot(influence, foot, @floor.force(foot)) }
}

// Finishes the solve for the extra forces, and adds them to the amounts.
inline fn Batch.add_on_springs(edit self) {
  @factored.backward(edit @extra)
  for span, forces in @extra {
    for mode in 0..freedoms {
      add_amount(edit @amounts, freedoms * span + mode, forces[mode])
    }
  }
}

inline fn Batch.add_on_foot(edit self, influence: Influence, foot: Size, force: Vecs) {
  for axis, amount in [force.x, force.y, force.z] {
    add_amount(edit @amounts, influence.foot_source(foot) + axis, amount)
  }
}

inline fn add_amount(edit amounts: [[Lanes; lane_count]], source: Size, amount: Lanes) {
  amounts[source / lane_count][source % lane_count] += amount
}

inline fn add_multiple(edit sum: [Block], vector: [Block], factor: Lanes) {
  for span, block in vector {
    for mode in 0..freedoms {
      sum[span][mode] = sum[span][mode].plus_product(block[mode], factor)
    }
  }
}

// Solves halfway for the extra forces, with no share on any spare foot.
simd fn Batch.start_extra(edit self, screen: Screen, watch: Watch, stance: Stance) {
  model = screen.model
  for i, span in screen.influence.spans {
    store(edit @extra[i], @under_loads(watch.effects.strains[i]))
    if not span.beam.is_pinned() { continue }

    // The part of its load that a pinned span takes up depends on its section.
    before = screen.influence.springs[i].uptakes
    after = model.springs(span, @shape).uptakes
    bulges = modes.bulges(
      span.beam,
      model.load_along(span.member, @shape.area(), watch.loads, stance.tilt),
    )
    for axis in 0..2 {
      @extra[i][2 + axis] -= (after[axis] - before[axis]) * bulges[axis] * @diagonal[i][2 + axis]
    }
  }

  for foot in 0..@foot_shifts.size {
    force = @floor.first_force(foot)
    if not force.is_zero() { add_strains(edit @extra, screen.influence, foot, force) }
  }

  @factored.forward(edit @extra)
}

// The same, with the shares that the new chair's stiffness gives the spare feet.
simd fn Batch.share_load(edit self, screen: Screen, watch: Watch, stance: Stance) {
  for i, foot in screen.model.frame.footprint.feet {
    @foot_shifts[i] = modes.linear(@under_loads(watch.effects.movements[foot.node]))
  }

  count = @by_spare.size
  loop {
    @start_extra(screen, watch, stance)
    @floor.find_energy(screen.chair.compliance, @foot_shifts)
    for row in 0..count {
      @by_spare[row].fill(zero_block)
      for foot, gain in @floor.gains_from(row) {
        if not gain.is_zero() {
          add_strains(edit @by_spare[row], screen.influence, foot, gain)
        }
      }

      @factored.forward(edit @by_spare[row])
      @floor.linear[row] -= @factored.product(@by_spare[row], @extra)
      for column in 0..=row {
        @floor.quadratic[row * count + column] -= @factored.product(
          @by_spare[row],
          @by_spare[column],
        )
      }
    }

    if @floor.settle(stance) { break }
  }

  for row, spare in @floor.spares {
    add_multiple(edit @extra, @by_spare[row], @floor.share(spare))
  }
}

// Adds the amounts that keep the feet from sliding, once a case is solved. Returns the lanes that
// they're right for, which are those that stand on the same feet as this one.
simd fn Batch.hold(edit self, screen: Screen, watch: Watch, lane: Size) -> Mask {
  (influence, feet) = (screen.influence, screen.model.frame.footprint.feet)
  held = grips.held_in(@floor.shares, lane) else return 0
  ties = holding.ties(feet, held)
  @move(screen, watch, held.map(foot => feet[foot].node))

  // The new sections change how the feet give way, as they do for a spare foot's share.
  var by_tie = List.filled(ties.size, List.filled(@extra.size, zero_block))
  var gives = List<Lanes>(), amounts = List.filled(ties.size, zeros)
  for row, tie in ties {
    for (foot, force) in tie {
      add_strains(edit by_tie[row], influence, foot, Vecs.all(force))
      amounts[row] -= modes.linear(@moved[feet[foot].node]).along(force)
    }

    @factored.forward(edit by_tie[row])
    for column in 0..=row {
      before = holding.give(screen.chair.compliance, tie, ties[column])
      gives.push(splat(before) - @factored.product(by_tie[row], by_tie[column]))
    }
  }

  symmetric.solve(edit gives, edit amounts)
  @extra.fill(zero_block)
  for row, tie in ties {
    add_multiple(edit @extra, by_tie[row], amounts[row])
    for (foot, force) in tie { @add_on_foot(influence, foot, Vecs.of(force, amounts[row])) }
  }

  @add_on_springs()
  grips.lanes_on(@floor.shares, held)
}

inline fn Batch.move(edit self, screen: Screen, watch: Watch, nodes: [Size]) {
  for node in nodes {
    var movement = @under_loads(watch.effects.movements[node])
    for panel, effects in screen.influence.by_panel() {
      add_effects(edit movement, effects.movements[node], @amounts[panel])
    }

    store(edit @moved[node], movement)
  }
}

simd fn Batch.usage(
  edit self,
  screen: Screen,
  watch: Watch,
  stance: Stance,
  member: Size,
  extent: Extent,
) -> Usage {
  model = screen.model
  nodes = model.design.members[member].nodes
  shape = if screen.influence.members.has(member) { @shape } else { screen.chair.shapes[member] }
  along = model.load_along(member, shape.area(), watch.loads, stance.tilt)
  piece = Piece { member, shape, load: along }
  match extent {
    :whole => {
      @move(screen, watch, nodes)
      usage.of_piece(model.design, model.frame, piece, @moved, (_, _) => {})
    }
    :joints => {
      for ends in [nodes[..2], nodes.last_items(2)] { @move(screen, watch, ends) }
      usage.of_joints(model.design, model.frame, piece, @moved)
    }
  }
}
