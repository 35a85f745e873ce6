// Judges a chair in every load case, as ../assessment.stet does, in a small part of the time.
//
// It rounds differently, so it only gives a verdict that rounding couldn't change.
import parallel
import ../beam
import ../design { Design }
import ../holding
import ../lanes { Lanes, Vecs, every_lane, lane_count, splat, zeros }
import ../sway { Thrusts }
import ./cases { Cases, Stance, Tilt, Totals }
import ./floor { Floor }
import ./grips
import ./model { Chair, Model, case_in, set_point_loads }
import ./modes { Diagram, Forces, angular, linear }
import ./sparse { Block }
import ./usage { Piece, Usage }

pub type Feet = sliding | held

// Why a chair fails: in this case a member or its joint is overloaded, or with no member the chair
// falls.
pub data Weakness { case: Size, member: Size?, feet: Feet = :sliding }

pub type Verdict = passes | unsure | has(Weakness) | sways(Size)  // In this case.

// To pass, the nodes have to balance to this part of the load. That's a thousandth of what a report
// needs, which leaves room for the report's solver to round worse.
const tight_balance = 1e-9

// The forces are taken to be wrong by this many times what's out of balance, and by at least
// `least_error` of the loads.
const error_factor = 10.0
const least_error = 1e-12

// A verdict has to be the report's. On a chair whose error is above this part of the loads, a
// report's own forces may be wrong by this many times as much.
const rough_error = 1e-9
const report_factor = 1000.0

pub data Judgment {
  verdict: Verdict,
  severity: F64,  // The worst weakness is the likeliest to fail other sections too.
  rounding: F64,  // How wrong the forces may be, as a part of the loads.
}

const flawless = Judgment { verdict: :passes, severity: 0.0, rounding: 0.0 }

fn Judgment.and_also(self, other: Judgment) -> Judgment {
  worse = if other.severity > @severity { other } else { self }
  Judgment { ..worse, rounding: max(@rounding, other.rounding) }
}

// What the check for swaying needs from a panel of cases.
data Axial {
  tensions: List<Diagram>,  // One for each span.
  shares: List<Lanes>,      // Each foot's share of the load.
  error: Lanes,
}

// One core's space, which is kept from one chair to the next.
data Bench {
  floor: Floor,
  on_feet: List<Vecs>,  // This and the next are the answer for the panel that's being examined.
  moved: List<Block>,
  spare: List<Block>,
  axials: List<Axial> = [],  // One for each of its panels.
  found: Judgment = flawless,
}

const max_benches = 8

// `likely` is the case that swayed last, which is tried first.
pub type Judge { benches: List<Bench>, likely: Size = 0 }

pub fn Judge.new(model: Model) -> Judge {
  Judge {
    benches: List.filled_by(min(model.panels.size, max_benches), _ => {
      Bench {
        floor: Floor.new(model.frame.footprint),
        on_feet: List.filled(model.frame.footprint.feet.size, Vecs {}),
        moved: model.new_panel(),
        spare: model.new_panel(),
      }
    }),
  }
}

pub fn Judge.judge(edit self, model: Model, chair: Chair) -> Judgment {
  areas = chair.shapes.map(shape => shape.area())
  own = model.own_weight(areas)
  @benches.parallel_each((first, edit bench) => {
    var found = flawless
    bench.axials.clear()
    for panel in first..model.panels.size by max_benches {
      found = found.and_also(examine(model, chair, areas, own, panel, edit bench))
    }

    bench.found = found
  })

  var worst = flawless
  for bench in @benches { worst = worst.and_also(bench.found) }
  if worst.verdict is not :passes { return worst }

  verdict = @swaying(model, chair)
  if verdict is :sways(case) { @likely = case }
  Judgment { ..worst, verdict }
}

fn Judge.swaying(self, model: Model, chair: Chair) -> Verdict {
  if @buckles(model, chair, @likely, leniency: 1.0) { return :sways(@likely) }
  cases = List<Size>.filled_by(model.design.cases.size, case => case)
  doubtful = parallel.find_where(cases, case => @buckles(model, chair, case, leniency: -1.0))
    else return :passes
  if @buckles(model, chair, doubtful, leniency: 1.0) { :sways(doubtful) } else { :unsure }
}

// With a leniency of 1, whatever rounding could have done is taken in the chair's favor. With -1
// it's taken against it.
fn Judge.buckles(self, model: Model, chair: Chair, case: Size, leniency: F64) -> Bool {
  (panel, lane) = (case / lane_count, case % lane_count)
  axial = @benches[panel % max_benches].axials[panel / max_benches]
  tensions = axial.tensions.map(tension => {
    middle = tension.mean.of[lane] + leniency * axial.error.of[lane]
    half_drop = tension.half_drop.of[lane]
    beam.Diagram { start: middle + half_drop, end: middle - half_drop }
  })

  held = holding.held_feet(model.frame.footprint.feet, axial.shares.map(share => share.of[lane]))
  Thrusts.of(model.design, chair.sections, tensions, held)
    .buckle(model.frame, model.design.safety * (1.0 - leniency * usage.unmeasured))
}

// Judges one panel of cases on both floors, and keeps what the check for swaying needs.
simd fn examine(
  model: Model,
  chair: Chair,
  areas: [Lanes],
  own: Totals,
  panel: Size,
  edit bench: Bench,
) -> Judgment {
  (design, frame, cases) = (model.design, model.frame, model.panels[panel])
  stance = cases.stance(frame, own)
  falling = splat(-1.0).above(stance.steadiness)
  if falling != 0 {
    weakness = Weakness { case: case_in(design, panel, falling.trailing_zeros()), member: none }
    return Judgment { verdict: :has(weakness), severity: F64.infinity(), rounding: F64.nan() }
  }

  model.set_node_loads(edit bench.moved, chair, areas, cases, stance.tilt)
  bench.solve_sliding(model, chair, cases, stance)
  sliding = bench.weigh(model, chair, cases, stance)
  judgment = sliding.judgment(design, panel, stance, :sliding)
  if judgment.verdict is :has(_) { return judgment }

  tensions = bench.tensions(model, chair, cases, stance.tilt)
  bench.axials.push(Axial { tensions, shares: bench.floor.shares, error: sliding.error })

  bench.hold_feet(model, chair)
  held = bench.weigh(model, chair, cases, stance)
  judgment.and_also(held.judgment(design, panel, stance, :held))
}

// Begins with the loads on the nodes in place of their movements, and finds the floor's forces too.
simd fn Bench.solve_sliding(edit self, model: Model, chair: Chair, cases: Cases, stance: Stance) {
  (pattern, feet) = (model.pattern, model.frame.footprint.feet)
  pattern.forward(chair.factor, pattern.rest, edit @moved)
  var is_settled = @floor.start(cases.lean, stance)
  if not is_settled {
    for node in pattern.base { sparse.store(edit @spare[node], @moved[node]) }
    pattern.solve_base(chair.factor, edit @spare)
    shifts = feet.map(foot => linear(@spare[foot.node]))
    while not is_settled {
      @floor.find_energy(chair.compliance, shifts)
      is_settled = @floor.settle(stance)
    }
  }

  for i, foot in feet {
    @on_feet[i] = @floor.force(i)
    modes.add_force(edit @moved[foot.node], @on_feet[i])
  }

  pattern.solve_base(chair.factor, edit @moved)
  pattern.backward(chair.factor, pattern.rest, edit @moved)
}

// Adds to that answer the forces that keep the feet from sliding, and the movements that they
// cause.
simd fn Bench.hold_feet(edit self, model: Model, chair: Chair) {
  (pattern, feet) = (model.pattern, model.frame.footprint.feet)
  shifts = feet.map(foot => linear(@moved[foot.node]))
  sparse.clear(edit @spare)
  for i, grip in grips.by_case(feet, @floor.shares, chair.compliance, shifts) {
    @on_feet[i] += grip
    modes.add_force(edit @spare[feet[i].node], grip)
  }

  pattern.solve_base(chair.factor, edit @spare)
  pattern.backward(chair.factor, pattern.rest, edit @spare)
  for node, added in @spare {
    for row in 0..added.size { @moved[node][row] += added[row] }
  }
}

simd fn Bench.tensions(
  self,
  model: Model,
  chair: Chair,
  cases: Cases,
  tilt: Tilt,
) -> List<Diagram> {
  var tensions = List<Diagram>()
  tensions.reserve(model.frame.spans.size)
  for member, shape in chair.shapes {
    load = model.load_along(member, shape.area(), cases, tilt)
    for span in model.frame.spans_of(member) {
      tensions.push(Forces.of(span, model.springs(span, shape), load, @moved).tension)
    }
  }

  tensions
}

// How the members and joints do in one answer, and how far that can be trusted.
data Weighing {
  used: Usage,
  weakest: Lanes,    // The member that has the worst usage.
  imbalance: Lanes,  // This and the next are in newtons.
  error: Lanes,      // How far the forces may be from a report's.
  rounding: F64,     // As a Judgment has it.
}

simd fn Bench.weigh(
  edit self,
  model: Model,
  chair: Chair,
  cases: Cases,
  stance: Stance,
) -> Weighing {
  (design, frame) = (model.design, model.frame)
  var used = Usage {}, weakest = zeros
  edit left_over = @spare
  set_point_loads(edit left_over, cases, stance.tilt)
  for i, foot in frame.footprint.feet { modes.add_force(edit left_over[foot.node], @on_feet[i]) }
  for member, shape in chair.shapes {
    load = model.load_along(member, shape.area(), cases, stance.tilt)
    here = usage.of_piece(design, frame, Piece { member, shape, load }, @moved, (span, forces) => {
      modes.bear_on_nodes(span, forces.in_modes, load, edit left_over)
    })

    weakest = here.worst.if_above(used.worst, splat(F64(member)), weakest)
    used = used.and_also(here)
  }

  imbalance = imbalance_of(left_over, frame.size)
  own_error = (stance.heft * least_error).plus_scaled(imbalance, error_factor)
  rounding = (own_error / stance.heft).of.max() else panic("there are eight lanes")
  error = own_error.if_above(stance.heft * rough_error, own_error * report_factor, own_error)
  Weighing { used, weakest, imbalance, error, rounding }
}

simd fn Weighing.judgment(
  self,
  design: Design,
  panel: Size,
  stance: Stance,
  feet: Feet,
) -> Judgment {
  Weighing { used, weakest, imbalance, error, rounding } = self
  if used.surely_over(error) != 0 {
    least = used.at_least(error)
    lane = least.of.find_max_by(value => value) else panic("there are eight lanes")
    weakness = Weakness { case: case_in(design, panel, lane), member: Int(weakest.of[lane]), feet }
    return Judgment { verdict: :has(weakness), severity: least.of[lane], rounding }
  }

  is_balanced = (stance.force.length_squared().sqrt() * tight_balance).above(imbalance)
  if is_balanced & stance.steadiness.above(splat(1.0)) & used.surely_within(error) == every_lane {
    Judgment { verdict: :passes, severity: 0.0, rounding }
  } else {
    Judgment { verdict: :unsure, severity: 1.0, rounding }
  }
}

// Any force that the floor fails to take up is left on the anchor, so this counts that too. It's a
// NaN if any force is.
inline fn imbalance_of(left_over: [Block], size: F64) -> Lanes {
  var forces = zeros, moments = zeros
  for block in left_over {
    forces += linear(block).length_squared()
    moments += angular(block).length_squared()
  }

  forces.plus_scaled(moments, 1.0 / (size * size)).sqrt()
}
