import random
import ./named
import ./reader
import ./samples { dining, stool, stool_with }
import ./solving { responses, solution_if_standing, solution_of }
import ./textbook
import ./textbook_floor

// This is for the stool, whose members each have one span.
fn forces_in(solution: Solution, member: Str) -> Forces {
  solution.forces[named.member(stool_with(""), member)]
}

// This is for the stool too, when it isn't leaning.
fn floor_on(solution: Solution, foot: Str) -> Vec {
  solution.supports[named.node(stool_with(""), foot)].force
}

fn is_near(a: Vec, b: Vec) -> Bool { (a - b).length() < 1e-5 }

test "a centered load is shared equally, and the rails act as simple beams" {
  solution = solution_of(stool_with("force 0 0 -1000 on front right back left"))
  expect solution.supports.all(support => is_near(support.force, up * 250.0))
  expect forces_in(solution, "front").deep.peak().is_near(250.0 * 400.0 / 8.0, 1e-4)
  expect forces_in(solution, "leg-a").tension.start.is_near(-250.0, 1e-6)
}

test "a sideways load moves weight to the far feet, which then take more of that load" {
  solution = solution_of(stool_with("force 0 200 -1000 on left right"))
  for (foot, weight) in [("a", 125.0), ("b", 125.0), ("c", 375.0), ("d", 375.0)] {
    expect is_near(floor_on(solution, foot), vec(0.0, -0.2, 1.0) * weight)
  }

  // The top of a back leg has its foot's sideways force times its height.
  expect forces_in(solution, "leg-c").deep.end.abs().is_near(75.0 * 500.0, 1e-3)
}

test "the floor resists a twist with equal forces around the middle" {
  twist = "force 0 0 -1000 on A B C D; force 0 20 0 on right; force -20 0 0 on back;"
    + "force 0 -20 0 on left; force 20 0 0 on front"
  solution = solution_of(stool_with(twist))
  expect is_near(floor_on(solution, "a"), vec(-10.0, 10.0, 250.0))
  expect is_near(floor_on(solution, "c"), vec(10.0, -10.0, 250.0))
}

test "a foot lifts, and doesn't pull" {
  // Under a top that's nearly rigid, equal springs would have foot a pull with 150 N.
  slab = stool.replace("air 20x40", "air 400x400").replace("30x30", "10x10")
  design = reader.read_design(slab + "case a\nforce 0 0 -100 on A\nforce 0 0 -900 on C")
  for (foot, weight) in [("a", 0.0), ("b", 100.0), ("c", 800.0), ("d", 100.0)] {
    expect is_near(floor_on(solution_of(design), foot), up * weight)
  }
}

test "on two legs, each leg's top has half the weight times the sine of the tilt times its height" {
  solution = solution_of(stool_with("force 0 0 -1000 on left right; lean c d"))
  expect solution.supports.size == 2
  expect solution.supports.all(support => is_near(support.force, up * 500.0))

  moment = 500.0 * (0.4).atan().sin() * 500.0
  expect forces_in(solution, "leg-c").deep.end.abs().is_near(moment, 1e-3)
  expect forces_in(solution, "right").deep.end.abs().is_near(moment, 1e-3)
  expect forces_in(solution, "leg-a").deep.peak() < 1e-3
}

test "cases that fall keep their places among those that stand" {
  loads = "force 0 0 -4 on A B C D; case b; force 0 0 9 on A; case c; force 0 0 -8 on A B C D"
  [:stands(first), :falls(:lifts_off), :stands(last)] =
    responses(stool_with(loads)) else panic("only the second falls")
  expect is_near(floor_on(first, "a"), up) and is_near(floor_on(last, "a"), up * 2.0)
}

test "the order of the nodes, which chooses the anchor, changes nothing" (seed: u32) {
  var rng = random.new(seed), nodes = dining.lines().filter(line => line.starts_with("node"))
  (frame, _) = dining.cut_text("\ncase")
  rest = frame.lines().filter(line => not line.starts_with("node")).join("\n")
  push = "{50.0 * rng.normal()} {50.0 * rng.normal()} 0"
  case = "\ncase any\nweight 100 on side-rail-l side-rail-r back-rail\nforce {push} on seat-fl"
  before = solution_of(reader.read_design("{nodes.join("\n")}\n{rest}{case}"))
  rng.shuffle(edit nodes)
  after = solution_of(reader.read_design("{nodes.join("\n")}\n{rest}{case}"))
  for i, forces in before.forces {
    expect (forces.deep - after.forces[i].deep).peak() < 0.01
    expect (forces.wide - after.forces[i].wide).peak() < 0.01
  }
}

test "a crooked chair has the textbook solver's forces in every span" (seed: u32) {
  set_time_limit(120s)
  var rng = random.new(seed)
  (frame, _) = dining.cut_text("\ncase")
  pinned = frame
    .replace("low-fl:stub", "low-fl:bolt")
    .replace("top-r:tenon", "top-r:bolt")
    .replace("low-fr:stub low-br:stub", "low-fr:bolt low-br:bolt")
  var design = reader.read_design(
    "pin bolt size=9x9 twist=1 pull=1 shear=1\n{pinned}\ncase any\n"
      + "weight 90 on side-rail-l side-rail-r front-rail back-rail\n"
      + "weight {1 + rng.below(20)} on stretcher-l stretcher-r post-l crest seat-fr"
  )

  for edit node in design.nodes {
    node.at += vec(rng.normal(), rng.normal(), if node.is_foot() { 0.0 } else { rng.normal() })
      * 9.0
  }

  for edit member in design.members {
    member.section = Section { width: rng.between(15, 45), depth: rng.between(20, 70) }
  }

  solution = solution_of(design)
  expect solution.supports.all(support => support.force.z > 0.0)
  expect_end_forces(solution, textbook.sliding_end_forces(design), within: 1e-5)
}

// `within` is in newtons. A moment gets that at the end of a meter.
fn expect_end_forces(solution: Solution, end_forces: textbook.Rows, within: F64) {
  for i, expected in end_forces {
    forces = solution.forces[i]
    expect forces.tension.start.is_near(-expected[0], within)
    expect forces.tension.end.is_near(expected[6], within)
    expect forces.torque.is_near(expected[9], 1e3 * within)
    expect forces.wide.start.is_near(expected[5], 1e3 * within)
    expect forces.wide.end.is_near(-expected[11], 1e3 * within)
    expect forces.deep.start.is_near(-expected[4], 1e3 * within)
    expect forces.deep.end.is_near(expected[10], 1e3 * within)
  }
}

// Compares whether it stands, its tilt, the floor's forces and each span's, in every case.
fn expect_textbook_answers(design: Design) {
  for i, response in responses(design) {
    answer = textbook_floor.answer(design, design.cases[i])
    expect (response is :stands(_)) == (answer is not none)
    (:stands(solution), some(expected)) = (response, answer) else continue
    expect_answer(solution, expected)
  }
}

fn expect_answer(solution: Solution, expected: textbook_floor.Answer) {
  within = 1e-7 * solution.stance.resultant.force.length()
  expect solution.stance.tilt.degrees().is_near(expected.degrees, 1e-9)
  for k, foot in solution.stance.feet {
    expect (solution.supports[k].force - expected.floor[foot.node]).length() < within
  }

  expect_end_forces(solution, expected.end_forces, within)
}

test "the dining chair has the textbook's answers, pushed, shoved and leaning" {
  expect_textbook_answers(reader.read_design(dining))
}

fn crooked(seed: u32) -> Design {
  var rng = random.new(seed), design = samples.any_chair(edit rng, 2, most_legs: 7)
  design.cases[0].lean = (named.node(design, "foot0"), named.node(design, "foot1"))
  design.cases[1].loads.retain(load => load.force.x == 0.0)
  design
}

test "a crooked chair has the textbook's answers, leaning or under weights" (seed: u32) {
  set_time_limit(120s)
  expect_textbook_answers(crooked(seed))
}

test "a chair that's hard on the textbook's elimination still has its answers" {
  expect_textbook_answers(crooked(950_144_549))
}

fn awkward(seed: u32, twisting: F64 = 0.1) -> Design {
  var rng = random.new(seed)
  samples.awkward_chair(edit rng, 1, twisting)
}

test "a chair on three to seven feet has the textbook's answers, pushed and twisted" {
  set_time_limit(120s)
  expect_textbook_answers(awkward(u32(each(0..40))))
}

test "a chair whose shares take many rounds, or swing to and fro, has the textbook's answers" {
  set_time_limit(120s)
  expect_textbook_answers(each(awkward(1810), awkward(3388), awkward(1286, twisting: 0.3)))
}

// A hard twist can leave a chair two ways to rest, and then two searches may each find one. So this
// one starts the textbook's from the program's shares.
fn expect_at_rest(design: Design) {
  solution = solution_if_standing(design) else {
    expect textbook_floor.answer(design, design.cases[0]) is none
    return
  }

  shares = solution.supports.map(support => support.force.z / -solution.stance.resultant.force.z)
  expected = textbook_floor.answer(design, design.cases[0], shares) else panic("it stands")
  expect_answer(solution, expected)
}

test "no shift of the load among the feet would leave less energy in the frame" (seed: u32) {
  set_time_limit(120s)
  expect_at_rest(awkward(seed))
}

test "a chair that has two ways to rest is given one of them" {
  set_time_limit(120s)
  expect_at_rest(awkward(each(31_828, 10_573, 12_047, 17_375, 25_855)))
}

test "the order of the nodes changes nothing when uneven feet resist a twist" (seed: u32) {
  (frame, _) = dining.replace("foot-fl    0   0", "foot-fl -80 -90").cut_text("\ncase")
  var rng = random.new(seed), nodes = frame.lines().filter(line => line.starts_with("node"))
  rest = frame.lines().filter(line => not line.starts_with("node")).join("\n")
    + "\ncase twist\nweight 110 on side-rail-l side-rail-r\n"
    + "force 0 200 0 on seat-fl\nforce 0 -200 0 on seat-fr"
  before = solution_of(reader.read_design("{nodes.join("\n")}\n{rest}"))
  rng.shuffle(edit nodes)
  after = solution_of(reader.read_design("{nodes.join("\n")}\n{rest}"))
  for i, forces in before.forces { expect (forces.deep - after.forces[i].deep).peak() < 0.01 }
}

test "under weights alone, the feet that carry load stay level with each other" (seed: u32) {
  var rng = random.new(seed), loads = ""
  for part in ["A", "B", "C", "D", "front", "right"] {
    loads.add("weight {1 + rng.below(50)} on {part};")
  }

  design = stool_with(loads)
  solution = solution_of(design)
  [a, b, c, d] = named.nodes(design, "a b c d").map(foot => solution.movements[foot].shift.z)
    else panic("there are four feet")
  if solution.supports.all(support => support.force.z > 0.0) { expect (a + c).is_near(b + d, 1e-8) }
}

// Returns the case solved again, with the feet that carry weight held.
fn held_solution(design: Design, sliding: Solution) -> Solution {
  (frame, sections) = (Frame.new(design), design.drawn_sections())
  Solver.new(design, frame, sections).hold(sliding)
}

test "held feet are pushed inward as a portal frame's are, by hand" {
  design = stool_with("force 0 0 -2000 on front back")
  held = held_solution(design, solution_of(design))

  // A rail's ends turn by WL²/24EI. Against that, a unit push bends and shears both legs, and bends
  // and shortens the rail.
  (leg, rail) = (12_000.0 * 67_500.0, 1.28e9)
  spread = 2.0 * 500.0 * 1000.0 * 1.6e5 / (24.0 * rail)
  give = 2.0 * (1.25e8 / (3.0 * leg) + 500.0 / 675_000.0) + 2.5e5 * 400.0 / rail + 400.0 / 9.6e6
  expect is_near(floor_on(held, "a"), vec(spread / give, 0.0, 500.0))
  expect is_near(floor_on(held, "c"), vec(-spread / give, 0.0, 500.0))
}

fn expect_textbook_hold(design: Design) {
  for i, response in responses(design) {
    :stands(sliding) = response else continue
    var floor = List.filled(design.nodes.size, mechanics.zero)
    for k, foot in sliding.stance.feet { floor[foot.node] = sliding.supports[k].force }
    expect_end_forces(
      held_solution(design, sliding),
      textbook_floor.held_end_forces(design, design.cases[i], floor),
      within: 1e-7 * sliding.stance.resultant.force.length(),
    )
  }
}

test "with its feet held, a crooked chair has the textbook's forces, standing or leaning" (
  seed: u32,
) {
  set_time_limit(120s)
  expect_textbook_hold(if seed % 2 == 0 { crooked(seed) } else { awkward(seed) })
}

test "a stool that's held on three feet, two or just one has the textbook's forces" {
  post = "node e 200 200 0; node E 200 200 500; member post air 30x30 e E;"
    + "member across air 20x40 A:glue E:glue; member over air 20x40 E:glue C:glue;"
  (loads, count) = each(
    ("force 0 0 -1000 on right back; force 0 0 100 on A", 3),
    ("force 0 0 -1000 on A C; force 0 0 100 on B D", 2),
    ("{post}force 0 0 -1000 on E; force 0 0 100 on A B C D", 1),
  )

  design = stool_with(loads)
  expect solution_of(design).supports.count(support => support.force.z > 1e-3) == count
  expect_textbook_hold(design)
}

test "forces that don't balance at a node are refused" {
  design = stool_with("force 0 0 -1000 on left right")
  solution = solution_of(design)
  var applied = List.filled(design.nodes.size, mechanics.zero), forces = copy solution.forces
  for foot in named.nodes(design, "a b c d") { applied[foot] = up * 250.0 }
  expect balance.nodes_rest(Frame.new(design), applied, forces, solution.loads)
  forces[named.member(design, "right")].torque += 1.0
  expect not balance.nodes_rest(Frame.new(design), applied, forces, solution.loads)
}

test "stiffnesses that are too far apart give no answer, and not a wrong one" {
  jelly = "wood jelly elasticity=1e-12 rigidity=1e-12 bending=1 crushing=1 shear=1 density=1\n"
  text = jelly + stool.replace("air 20x40", "jelly 20x40") + "case a\nweight 50 on front back"
  expect responses(reader.read_design(text)) fails Unsolvable {}
}

test "a case's answer is the same to the bit, whatever is solved beside it" {
  design = reader.read_design(dining)
  for i, together in responses(design) {
    expect responses(Design { ..design, cases: [design.cases[i]] })[0] == together
  }
}
