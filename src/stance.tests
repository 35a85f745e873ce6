import random
import ./design { Load }
import ./loading { Loading }
import ./mechanics { vec }
import ./named
import ./reader
import ./samples { dining, stool_with }

fn outcome_of(loads: Str) -> Outcome { outcome_for(stool_with(loads)) }

fn on_stool(names: Str) -> List<Size> { named.nodes(stool_with(""), names) }

fn outcome_for(design: Design) -> Outcome {
  frame = Frame.new(design)
  loading = Loading.of(design, design.drawn_sections(), design.cases[0])
  of_case(design, frame, design.cases[0], loading.as_points(frame))
}

test "1000 N on a stool, 200 mm from the edge and 500 mm up, takes 400 N to tip" {
  :stands(stance) = outcome_of("force 0 100 -1000 on left right") else panic("it stands")
  expect stance.tipping.over == on_stool("c d") and stance.tipping.inside.is_near(150.0, 1e-6)
  expect stance.tipping.push is some(push) and push.is_near(300.0, 1e-6)
  expect outcome_of("force 0 399.9 -1000 on left right") is :stands(_)
  expect outcome_of("force 0 400.1 -1000 on left right") is :falls(:tips(_))
}

test "a stool tips over the edge that it's pushed toward" {
  :falls(:tips(tipping)) = outcome_of("force -500 0 -1000 on A B C D") else panic("it tips")
  expect tipping.over == on_stool("d a") and tipping.inside.is_near(-50.0, 1e-6)
}

test "a stool that's pushed past a corner tips on that foot, and takes more to hold" {
  lean = each("", "lean c d")
  :falls(:tips(tipping)) =
    outcome_of("force 700 800 -1000 on A B C D; {lean}") else panic("it tips")
  expect tipping.inside.is_near(-250.0, 1e-5) and tipping.over == on_stool("c")
  expect tipping.push is some(push) and push.is_near(-500.0, 1e-5)
}

// Returns the least level force at the top that keeps the chair up, and the force that moves the
// load 1 mm. It tries those that would land the load just inside a line between two feet.
fn least_to_hold(design: Design) -> (F64, F64) {
  top = design.nodes.max_by(node => node.at.z) else panic("there are nodes")
  (frame, case) = (Frame.new(design), design.cases[0])
  loads = Loading.of(design, design.drawn_sections(), case).as_points(frame)
  resultant = resultant_of(loads) else panic("the loads press it down")
  (feet, per_millimeter) = (frame.footprint.feet, -resultant.force.z / top.at.z)
  var middle = feet[0].at * 0.0, forces = List<Vec>()
  for foot in feet { middle += foot.at / F64(feet.size) }
  for i, a in feet {
    for b in feet[..i] {
      for step in 0..=500 {
        aim = (a.at + (b.at - a.at) * (F64(step) / 500.0)) * 0.9999 + middle * 0.0001
        forces.push(Vec.of(aim - resultant.center, 0.0) * per_millimeter)
      }
    }
  }

  force = forces.min_by(each_force => each_force.length()) else panic("there are feet")
  expect of_case(design, frame, case, loads + [PointLoad { at: top.at, force }]) is :stands(_)
  (force.length(), per_millimeter)
}

test "the force that's said to hold a chair up is the least that does" (seed: u32) {
  set_time_limit(120s)
  var rng = random.new(seed), design = samples.awkward_chair(edit rng, 1)
  design.cases[0].lean = none
  weight = design.cases[0].loads.sum(load => load.force.length())
  top = named.node(design, "top0")
  design.cases[0].loads.push(Load {
    on: :node(top),
    force: vec(rng.normal(), rng.normal(), 0.0) * weight,
  })

  :falls(:tips(Tipping { push: some(push), .. })) = outcome_for(design) else return
  (least, per_millimeter) = least_to_hold(design)
  expect least - per_millimeter <= -push <= least
}

test "a stool that's pulled up leaves the floor" {
  expect outcome_of("weight 10 on front; force 0 0 99 on back") == :falls(:lifts_off)
}

test "a lean tilts the stool until the weight is over the two feet" {
  feet = each("c d", "d c", "a b", "b c")
  :stands(stance) = outcome_of("weight 100 on A B C D; lean {feet}") else panic("it balances")
  expect stance.tilt.degrees().is_near((0.4).atan().to_degrees(), 1e-6)
  expect stance.shares.all(share => share.is_near(0.5, 1e-9))
  expect stance.tipping.inside.is_near(200.0, 1e-6)
}

test "a lean can still tip sideways, or be past its balance from the start" {
  :falls(:tips(sideways)) =
    outcome_of("force 500 0 -1000 on A B C D; lean c d") else panic("it tips")
  expect sideways.over == on_stool("c")

  :falls(:tips(backward)) =
    outcome_of("force 0 500 -1000 on A B C D; lean c d") else panic("it tips")
  expect backward.over == on_stool("c d") and backward.inside.is_near(-50.0, 1e-6)
}

test "a lean fails if the chair would have to go through the floor" {
  design = stool_with("force 0 -10 -1000 on a b; lean c d")
  expect outcome_for(design) == :falls(:grounds(named.node(design, "C")))
}

test "a chair's own weight is a load" {
  design = reader.read_design(dining)
  loading = Loading.of(design, design.drawn_sections(), design.cases[0])
  :stands(stance) =
    on_all_feet(Frame.new(design), loading.as_points(Frame.new(design))) else panic("it stands")

  // The members' volumes, worked out by hand, come to 7.676 liters.
  expect (-stance.resultant.force.z / 9.80665).is_near(110.0 + 7.676 * 0.67, 0.01)
}

test "loads that overflow aren't reported as tipping" {
  design = stool_with("")
  huge = PointLoad { at: design.nodes[named.node(design, "C")].at, force: mechanics.up * -1e307 }
  expect on_all_feet(Frame.new(design), [huge]) fails Unsolvable {}
}
