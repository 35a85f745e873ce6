import random
import ./mechanics { vec }
import ./named
import ./reader
import ./samples { dining, materials, stool }

fn stability(text: Str) -> Text {
  design = reader.read_design(text + "\ncase none")
  _ = Frame.new(design) catch unstable { return "{unstable}" }
  "stable"
}

fn folds(text: Str) -> Bool { stability(text).starts_with("its pins let it fold") }

test "glued frames are stable" { expect stability(each(stool[..], dining)) == "stable" }

test "a piece that's joined to nothing is unstable" {
  expect stability(stool + "node e 9 9 9\nnode f 99 9 9\nmember m ash 9x9 e f")
    == "nothing joins a to e"
}

test "a stool with two feet on the floor is unstable" {
  expect stability(stool.replace("400 0\n", "400 1\n")).starts_with("it needs three feet")
}

test "a stool with pins for joints folds" { expect folds(stool.replace(":glue", ":bolt")) }

test "a stool with pinned side rails folds, until a brace makes a triangle" {
  pinned = stool.replace("B:glue C:glue", "B:bolt C:bolt").replace("D:glue A:glue", "D:bolt A:bolt")
  expect folds(pinned)

  braces = """
    member low-left ash 9x9 a:bolt d:bolt
    member low-right ash 9x9 b:bolt c:bolt
    member brace-left ash 9x9 a:bolt D:bolt
    member brace-right ash 9x9 b:bolt C:bolt

    """

  expect folds(pinned + braces)  // The front can still slide sideways past the back.
  expect stability(pinned + braces + "member diagonal ash 9x9 A:bolt C:bolt") == "stable"
}

test "a stool that folds on its bolts isn't saved by a corner that's 1 mm out" {
  pinned = stool.replace("B:glue C:glue", "B:bolt C:bolt").replace("D:glue A:glue", "D:bolt A:bolt")
    + "member low-left ash 20x40 a:bolt d:bolt\nmember low-right ash 20x40 b:bolt c:bolt\n"
    + "member diagonal ash 20x40 A:bolt C:bolt\n"
  expect folds(pinned)
  expect folds(pinned.replace("node A 0 0 500", "node A 0 0 501"))
}

test "knee braces of only 20 mm hold a stool's front to its bolted side rails" {
  knees = "node e 0 0 480\nnode f 400 0 480\nnode E 0 20 500\nnode F 400 20 500\n"
  bolted = stool
    .replace("member leg-a air 30x30 a A", "{knees}member leg-a air 30x30 a e A")
    .replace("30x30 b B", "30x30 b f B")
    .replace("B:glue C:glue", "B:bolt F C:glue")
    .replace("D:glue A:glue", "D:glue E A:bolt")
  expect folds(bolted)
  expect stability("{bolted}member m ash 9x9 e:bolt E:bolt\nmember n ash 9x9 f:bolt F:bolt")
    == "stable"
}

// Rounding depends on the angles and on how much the lengths and sections differ.
test "an arm on a pin swings and a glued one doesn't, at any angle and size" (seed: u32) {
  var rng = random.new(seed)
  reach = 10.0.pow(4.0 * rng.float() - 1.0)
  tip = "node tip {reach * rng.normal()} {reach * rng.normal()} {500.0 + reach * rng.float()}"
  arm = "{stool}{tip}\nmember arm ash {1 + rng.below(200)}x{1 + rng.below(200)} A:bolt tip"
  expect folds(arm)
  expect stability(arm.replace("A:bolt", "A:glue")) == "stable"
}

const prime = 2_147_483_647

// The rank modulo a large prime, which has no rounding.
fn exact_rank(take equations: List<List<Int>>, width: Int) -> Int {
  var rows = take equations, rank = 0
  for column in 0..width {
    found = rows.find_where(row => row[column] != 0) else continue
    pivot = rows.swap_remove(found)
    rank += 1
    for edit row in rows {
      factor = row[column]
      if factor == 0 { continue }
      for i, edit x in row { x = (x * pivot[column] - pivot[i] * factor) % prime }
    }
  }

  rank
}

// The conditions for a span to move without strain: it keeps its length, doesn't twist, and stays
// square to each end that isn't pinned. Node i's shift and turn are the unknowns from 6 × i.
fn unstrained(run: [Int; 3], a: Int, b: Int, glued_ends: [Int], width: Int) -> List<List<Int>> {
  var rows = List<List<Int>>()
  for offset in [0, 3] {
    var row = List.filled(width, 0)
    for k in 0..3 {
      (row[6 * a + offset + k], row[6 * b + offset + k]) = (-run[k], run[k])
    }

    rows.push(row)
  }

  for end in glued_ends {
    for k in 0..3 {
      var row = List.filled(width, 0)
      (row[6 * a + k], row[6 * b + k]) = (1, -1)
      row[6 * end + 3 + (k + 1) % 3] = run[(k + 2) % 3]
      row[6 * end + 3 + (k + 2) % 3] = -run[(k + 1) % 3]
      rows.push(row)
    }
  }

  rows
}

fn place(point: [Int; 3], lift: F64 = 0.0) -> Text {
  "{F64(point[0]) * 210.1} {F64(point[1]) * 190.7} {F64(point[2]) * 333.3 + lift}"
}

// Returns a frame with glue and pins, and whether exact arithmetic finds a way for it to move.
fn any_frame(edit rng: random.Rng) -> (Design, Bool) {
  // A coarse grid makes many members parallel or in one plane, which is when counting them
  // misleads.
  var above = List.filled_by(18, i => [i % 3, i / 3 % 3, 1 + i / 9])
  rng.shuffle(edit above)
  points = [[0, 0, 0], [2, 0, 0], [0, 2, 0]].list() + above[..rng.between(1, 4)]
  width = 6 * points.size
  var text = "{materials}", equations = List<List<Int>>()
  for b, end in points {
    text.add("node n{b} {place(end)}\n")
    for a, start in points[..b] {
      if a != b - 1 and rng.chance(0.5) { continue }
      run = [(end[0] - start[0]) * 2101, (end[1] - start[1]) * 1907, (end[2] - start[2]) * 3333]
      glued = [a, b].filter(_ => rng.chance(0.45))
      ends = [a, b].map(n => if glued.has(n) { "n{n}:glue" } else { "n{n}:bolt" })
      text.add("member m{a}-{b} ash 9x9 {ends.join(" ")}\n")
      equations.append(unstrained(run, a, b, glued, width))
    }
  }

  // A joint needs a second member, so the ends of the chain get a stub, which stiffens nothing.
  for n in [0, points.size - 1] {
    if text.count(" n{n}:") > 1 { continue }
    text.add("node stub{n} {place(points[n], lift: 50.0)}\nmember s{n} ash 9x9 n{n} stub{n}\n")
  }

  // Any body can move as a whole in six ways.
  (reader.read_design("{text}case none"), exact_rank(equations, width) < width - 6)
}

test "a frame is unstable just when exact arithmetic finds a way for it to move" (seed: u32) {
  var rng = random.new(seed)
  (design, can_move) = any_frame(edit rng)
  if can_move {
    expect Frame.new(design) fails Unstable.loose(_)
  } else {
    // About one in a thousand is so near to one that can move that it usually counts as unstable.
    expect Frame.new(design, least_stiffness: 1e-30) succeeds
  }
}

test "a frame is unstable even if rounding in a small pivot hides the loose one after it" {
  var rng = random.new(3_091_166_487)
  (design, can_move) = any_frame(edit rng)
  expect can_move
  expect Frame.new(design) fails Unstable.loose(_)
}

test "the allowance for rounded nodes leaves ordinary frames stable" {
  var rng = random.new(each(0..200))
  (design, false) = any_frame(edit rng) else return
  expect Frame.new(design) succeeds
}

test "a frame that can move is still unstable with its nodes rounded to millimeters" (seed: u32) {
  var rng = random.new(seed)
  for _ in 0..20 {
    (exact, true) = any_frame(edit rng) else continue

    // It's turned first, so that each node is rounded in its own way.
    angle = 7.0 * rng.float()
    var design = exact
    for edit node in design.nodes {
      (x, y, z) = (node.at.x, node.at.y, node.at.z)
      turned = vec(x * angle.cos() - y * angle.sin(), x * angle.sin() + y * angle.cos(), z)
      node.at = vec(turned.x.round(), turned.y.round(), turned.z.round())
    }

    expect Frame.new(design) fails Unstable.loose(_)
  }
}

test "a bent cantilever's tip moves as the textbook says" {
  // With the floor ignored, the loads on the root balance those on the tip.
  design = reader.read_design(
    materials + """
      node root 0 0 0
      node elbow 300 0 0
      node tip 300 200 0
      node x 0 -50 0
      member bar ash 20x40 x root elbow tip
      case none
      """
  )
  frame = Frame.new(design)
  stiffness = Stiffness.of(design.members[0].wood, design.members[0].section)
  elastic = frame.factor([stiffness]) else panic("the bar is sound")
  lift = Wrench { force: vec(0.0, 0.0, 100.0) }
  hold = -Wrench.of_force(lift.force, vec(300.0, 200.0, 0.0))
  moved = elastic.movements([[hold, Wrench {}, lift, Wrench {}]])[0]
  (root, tip) = (moved[named.node(design, "root")], moved[named.node(design, "tip")])
  rise = tip.shift - root.shift - root.turn.cross(vec(300.0, 200.0, 0.0))

  bending = (2.7e7 + 8e6) / (3.0 * stiffness.deep) + 500.0 / stiffness.shear
  expect rise.z.is_near(100.0 * (bending + 300.0 * 4e4 / stiffness.twist), 1e-9)
}
