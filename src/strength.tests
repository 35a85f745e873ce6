import random
import ./design { Member, Node }
import ./mechanics { Movement, Vec }
import ./named
import ./reader
import ./samples { stool, stool_with }
import ./solving { checks_if_standing, solution_of }

fn strengths_of(design: Design) -> Strengths {
  Strengths.of(design, Frame.new(design), design.drawn_sections(), solution_of(design))
}

fn check_of(name: Str, design: Design) -> MemberCheck {
  strengths_of(design).members[named.member(design, name)]
}

fn joint_check_of(member: Str, node: Str, design: Design) -> JointCheck {
  wanted = (named.member(design, member), named.node(design, node))
  strengths_of(design).joints.first_where(joint => (joint.member, joint.node) == wanted)
    else panic("it has a joint there")
}

const all_around = "force 0 0 -4000 on front right back left"

// The front rail is then a simple beam, 400 mm long and 20x40, with 1000 N spread along it.
const rail_sag = 5.0 * 1000.0 * 6.4e7 / (384.0 * 1.28e9) + 50_000.0 / 600_000.0

test "a rail's bending, bow and shear are the handbook's" {
  rail = check_of("front", stool_with(all_around))
  expect rail.moment.is_near(50_000.0, 1e-3) and rail.stress.is_near(9.375, 1e-6)
  expect rail.bow.is_near(rail_sag, 1e-6)

  // It would roll over at π/L × √(EI × GJ), which is 1140 N·m.
  expect rail.limit == :bending and rail.usage.is_near(0.1875 + (100.0 / 1140.0).powi(2), 1e-4)

  brittle = check_of(
    "front",
    reader.read_design(stool.replace("shear=13", "shear=1") + "case a\n{all_around}"),
  )
  expect brittle.limit == :shear and brittle.usage.is_near(1.875, 1e-6)
}

test "the bow limit isn't scaled by the safety factor" {
  rail = check_of("front", stool_with("{all_around}; bow-limit 0.5"))
  expect rail.limit == :bow and rail.usage.is_near(rail_sag / 0.5, 1e-6)
}

test "nodes along a rail don't change its bow" {
  split = stool
    .replace("A:glue B:glue", "A:glue E F B:glue")
    .replace("node D", "node E 100 0 500\nnode F 300 0 500\nnode D")
  expect check_of("front", reader.read_design("{split}case a\n{all_around}")).bow
    .is_near(rail_sag, 1e-6)
}

test "a hoop that sways sideways bows by that much" {
  hoop = "node E 0 400 900\nnode F 400 400 900\nmember hoop air 15x15 D:glue E F C:glue deep=y\n"
  loads = "case a\nweight 100 on A B C D\nforce 60 0 0 on E F"

  // Even if its four corners couldn't turn, it would sway by PL³/24EI.
  least = 60.0 * 6.4e7 / (24.0 * 12_000.0 * 15.0.powi(4) / 12.0)
  expect check_of("hoop", reader.read_design("{stool}{hoop}{loads}")).bow > least
}

test "a rail that's bent from one end bows by ML²/9√3EI" {
  rail = check_of("right", stool_with("force 0 0 -1000 on A B C D; lean c d"))
  expect rail.bow.is_near(rail.moment * 1.6e5 / (9.0 * 3.0.sqrt() * 1.28e9), 1e-6)
}

// Returns the same chair, with nodes that cut each span into 50.
fn finely_cut(design: Design) -> Design {
  var fine = copy design
  for index, member in design.members {
    var nodes: List<Size> = [member.nodes[0]]
    for i in 1..member.nodes.size {
      (from, to) = (design.nodes[member.nodes[i - 1]].at, design.nodes[member.nodes[i]].at)
      for step in 1..50 {
        nodes.push(fine.nodes.size)
        fine.nodes.push(Node { name: "cut", at: from + (to - from) * (F64(step) / 50.0) })
      }

      nodes.push(member.nodes[i])
    }

    fine.members[index].nodes = nodes
  }

  fine
}

// Returns a member's own turn at one end, given its nodes from there on. Next to a pin there's
// almost no bending, so across the member it turns as the nearest nodes do, and along it as the
// pin's does.
fn end_turn(design: Design, movements: [Movement], nodes: [Size], joint: Joint?) -> Vec {
  [own, next, third] = nodes[..3].map(node => movements[node].turn) else panic("there are three")
  if joint is not some(kind) or kind.moment is not none { return own }
  along = (design.nodes[nodes[1]].at - design.nodes[nodes[0]].at).normalize_or_zero()
  across = next + (next - third) / 3.0
  across + along * (own - across).dot(along)
}

// Returns the farthest that a member's nodes move from where its two ends would carry them.
fn farthest_node(design: Design, movements: [Movement], member: Member) -> F64 {
  nodes = member.nodes
  (first, last) = (nodes[0], nodes[nodes.size - 1])
  (start, end) = (movements[first], movements[last])
  chord = design.nodes[last].at - design.nodes[first].at
  (along, length) = (chord / chord.length(), chord.length())
  turns = end_turn(design, movements, nodes, member.start_joint)
    + end_turn(design, movements, nodes.reversed(), member.end_joint)
  roll = turns.dot(along) / 2.0
  turn = along * roll + along.cross(end.shift - start.shift) / length
  distances = nodes.map(node => {
    offset = design.nodes[node].at - design.nodes[first].at
    part = offset.dot(along) / length
    on_chord = start.shift * (1.0 - part) + end.shift * part
    (movements[node].shift - on_chord - turn.cross(offset - chord * part)).length()
  })

  distances.max() else panic("a member has nodes")
}

test "a bow is as far as any point of the member moves from its ends" (seed: u32) {
  set_time_limit(120s)
  var rng = random.new(seed)
  design = samples.arched_chair(edit rng, most_legs: 3)
  checks = checks_if_standing(design) else return
  fine = finely_cut(design)
  solution = solution_of(fine)
  for i, member in fine.members {
    farthest = farthest_node(fine, solution.movements, member)

    // The peak may be between two of those nodes.
    expect 0.99999 * farthest <= checks.sliding.members[i].bow <= 1.005 * farthest
  }
}

test "a member that's too stiff to bend or twist has no bow, however it swings on its pins" (
  seed: u32,
) {
  var rng = random.new(seed), text = "{stool}"
  for (name, x) in [("E", 100.0), ("F", 300.0)] {
    text.add(
      "node {name} {x + 20.0 * rng.normal()} {300.0 * rng.float()} {520.0 + 20.0 * rng.float()}\n"
    )
  }

  (start, end) = [("bolt", "bolt"), ("bolt", "glue"), ("glue", "bolt")][rng.below(3)]
  text.add("""
    wood stone elasticity=1.2e10 rigidity=1e9 bending=100 crushing=50 shear=13 density=670
    member hoop stone 22x32 A:{start} E F B:{end}
    case any
    weight 20 on A B C D
    """)
  for part in ["front", "left", "right", "hoop"] {
    text.add("\nweight {1 + rng.below(50)} on {part}")
  }

  expect check_of("hoop", reader.read_design(text)).bow < 0.001
}

test "a thin leg buckles long before it's crushed" {
  design = reader.read_design(stool.replace("30x30", "10x12") + "case a\n{all_around}")
  leg = check_of("leg-a", design)
  euler = pi * pi * 12_000.0 * 1000.0 / 1e6
  expect leg.limit == :buckling
    and leg.usage.is_near(2.0 * (1000.0 / euler + 1000.0 / 6000.0), 1e-5)
}

test "leaning back loads the side rails' back joints" {
  design = stool_with("force 0 0 -1000 on left right; lean c d")
  at_back = joint_check_of("right", "C", design)
  (sin, cos) = ((0.4).atan().sin(), (0.4).atan().cos())
  expect strengths_of(design).joints.map(joint => joint.node)
    == named.nodes(design, "A B B C C D D A")
  expect at_back.forces.moment.is_near(250_000.0 * sin, 1e-3)
  expect at_back.forces.shear.is_near(500.0 * cos, 1e-6) and at_back.forces.pull == 0.0
  expect at_back.usage.is_near(2.0 * (250.0 * sin / 200.0 + 500.0 * cos / 5000.0), 1e-6)
  expect joint_check_of("right", "B", design).usage < 1e-6
}

const tenon = Joint {
  name: "tenon",
  rated_for: Section { width: 20, depth: 40 },
  moment: 100.0,
  twist: 100.0,
  pull: 100.0,
  shear: 100.0,
}

fn usage_on(width: Int, depth: Int, forces: [F64; 4]) -> F64 {
  [pull, shear, moment, twist] = forces
  joint_usage(tenon, Section { width, depth }, JointForces { pull, shear, moment, twist })
}

test "a joint's ratings shrink with its member, and never grow" {
  expect usage_on(20, 40, [25.0, 25.0, 25.0, 25.0]) == 1.0
  expect usage_on(90, 90, [25.0, 25.0, 25.0, 25.0]) == 1.0
  expect usage_on(10, 20, [25.0, 0.0, 0.0, 0.0]) == 1.0
  expect usage_on(10, 20, [0.0, 25.0, 0.0, 0.0]) == 1.0
  expect usage_on(10, 40, [0.0, 0.0, 25.0, 0.0]) == 0.5
  expect usage_on(20, 20, [0.0, 0.0, 25.0, 0.0]) == 1.0
  expect usage_on(10, 40, [0.0, 0.0, 0.0, 25.0]) == 1.0
}

test "a joint is never stronger on a smaller member" (width: u8, depth: u8, forces: [u8; 4]) {
  loads = [F64(forces[0]), F64(forces[1]), F64(forces[2]), F64(forces[3])]
  smaller = usage_on(Int(width) + 1, Int(depth) + 1, loads)
  expect smaller >= usage_on(Int(width) + 2, Int(depth) + 1, loads)
  expect smaller >= usage_on(Int(width) + 1, Int(depth) + 2, loads)
}

test "a push loads a pin, and a pull loads any joint" {
  none_at_all = beam.Diagram { start: 0.0, end: 0.0 }
  tension = beam.Diagram { start: -30.0, end: 20.0 }
  forces = Forces { tension, torque: 0.0, wide: none_at_all, deep: none_at_all }
  expect joint_forces(tenon, forces, 1.0, 0.0).pull == 0.0
  expect joint_forces(tenon, forces, 1.0, 1.0).pull == 20.0
  expect joint_forces(Joint { ..tenon, moment: none }, forces, 1.0, 0.0).pull == 30.0
}
