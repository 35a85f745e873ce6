import random
import ./mechanics { up }
import ./named
import ./samples
import ./timber { Section }

const sample = """
  # A leg and two rails.
  wood ash elasticity=12000 rigidity=900 bending=100 crushing=50 shear=13 density=670
  joint tenon size=22x60 moment=200 twist=60 pull=4000 shear=5000
  pin bolt size=20x20 twist=10 pull=2000 shear=3000
  safety 2.5
  node foot 0 0 0
  node seat 0 0 450.5  # A comment can end a line.
  node top 0 60 900
  node far 400 0 450.5
  member leg ash 36x40 foot seat top
  member rail ash 22x60 seat:tenon far
  member brace ash 20x20 top:bolt far:tenon deep=x
  case sitting down
    weight 100 on rail seat
    force 1 -2 3 on top

  """

fn problem_with(line: Str) -> Text {
  _ = read_design(sample + line) catch mistake { return mistake.problem }
  "accepted"
}

test "reads the members, in newtons and millimeters" {
  design = read_design(sample)
  [leg, rail, brace] = design.members else panic("there are three members")
  expect design.nodes[named.node(design, "seat")]
    == Node { name: "seat", at: vec(0.0, 0.0, 450.5), host: named.member(design, "leg") }
  expect leg.nodes == named.nodes(design, "foot seat top")
  expect leg.section == Section { width: 36, depth: 40 }
  expect leg.wood.density.is_near(6.7e-7, 1e-20) and leg.wood.crushing == 50.0
  expect design.length_of(rail) == 400.0 and rail.end_joint is none
  expect rail.start_joint is some(tenon) and tenon.moment == 200_000.0 and tenon.twist == 60_000.0
  expect brace.start_joint is some(bolt) and bolt.moment is none and bolt.pull == 2000.0
  expect leg.depth_direction.y == 1.0 and rail.depth_direction == up
  expect brace.depth_direction.x == 1.0
}

test "a load is shared equally among the parts that it's on" {
  half = vec(0.0, 0.0, -490.3325)
  design = read_design(sample)
  [case] = design.cases else panic("there's one case")
  expect case.name == "sitting down"
  (rail, seat, top) =
    (named.member(design, "rail"), named.node(design, "seat"), named.node(design, "top"))
  expect case.loads.map(load => load.on) == [Part.member(rail), :node(seat), :node(top)]
  expect (case.loads[0].force - half).length() < 1e-9 and case.loads[1].force == case.loads[0].force
  expect case.loads[2].force == vec(1.0, -2.0, 3.0)
}

test "loads need a case, and so does a chair" {
  (frame, _) = sample.cut_text("case")
  expect read_design(frame) fails Mistake { problem: "there are no load cases", .. }
  expect read_design(frame + "weight 1 on top") fails Mistake {
    problem: "this needs a case line above it",
    ..,
  }
}

test "there's no default safety factor" {
  expect read_design(sample).safety == 2.5 and read_design(sample).bow_limit is none
  expect read_design(sample.replace("safety 2.5", "")) fails Mistake {
    problem: "there's no safety line, such as: safety 2",
    ..,
  }
}

test "a case leans on two neighboring feet, once" {
  design = samples.stool_with("lean c d")
  expect design.cases[0].lean == (named.node(design, "c"), named.node(design, "d"))
  (lines, problem) = each(
    ("lean c", "expected: lean FOOT FOOT"),
    ("lean c c", "a chair leans on two different nodes at z = 0"),
    ("lean c D", "a chair leans on two different nodes at z = 0"),
    ("lean c d; lean a b", "this case already leans"),
    ("lean a c", "the case test can't lean on two feet that have others on both sides"),
  )

  expect samples.stool_with(lines) fails Mistake { problem, .. }
}

test "a lean is accepted just when every other foot is 10 mm inside its line" (seed: u32) {
  // A fourth foot is declared after the case, on either side of that line and anywhere along it.
  var rng = random.new(seed)
  (turn, along) = (7.0 * rng.float(), 1000.0 * rng.float() - 300.0)
  inside = [0.0, 9.99, -9.99, 10.0, -10.0, 30.0 * rng.normal()][rng.below(6)]
  var text = "{samples.materials}"
  for (name, x, y) in [
    ("a", 0.0, 0.0),
    ("b", 400.0, 0.0),
    ("c", 0.0, 400.0),
    ("stray", along, inside),
  ] {
    if name == "stray" {
      text.add("case tilted\nlean {if rng.chance(0.5) { "a b" } else { "b a" }}\n")
    }

    text.add("node {name} {x * turn.cos() - y * turn.sin()} {x * turn.sin() + y * turn.cos()} 0\n")
  }

  _ = read_design("{text}member base ash 9x9 a b c stray") catch mistake {
    expect inside < 10.0 and mistake.problem.contains("tilted")
    expect mistake.problem.contains("stray") == (inside > -10.0)
    return
  }

  expect inside >= 10.0
}

expect read_design(samples.dining).members.size == 11

test "a file from Windows reads the same" {
  expect read_design("\u{feff}" + sample.replace("\n", "\r\n")) == read_design(sample)
}

test "a load after a lone CR isn't lost in a comment or a case's name" {
  above = each("weight 5 on top  # A cat.", "case shoved")
  expect problem_with("{above}\rforce 0 900 0 on top")
    == "there's a line break that isn't LF or CR LF"
}

test "with any of Unicode's line breaks, a file is refused or is the same chair" {
  lines = sample.lines()
  (at, other) =
    (each(1..lines.size), each("\r", "\u{b}", "\u{c}", "\u{85}", "\u{2028}", "\u{2029}"))
  above = "{lines[..at].join("\n")}{each("", " # A note.")}"
  design = read_design("{above}{other}{lines[at..].join("\n")}") catch _ { read_design(sample) }
  expect design == read_design(sample)
}

test "a mistake has its line's number" {
  expect read_design("\n# note\nnode a") fails Mistake { line: 3, .. }
  expect read_design("") fails Mistake { line: none, problem: "there are no members" }
}

test problem_with {
  "shelf a"                                      => "a line can't begin with shelf"
  "size=3"                                       => "size= doesn't belong on this line"
  "node a\u{1b} 1 1 1"                           => "there's a control character"
  "node a 1 1"                                   => "expected: node NAME X Y Z"
  "node a 1 1 nan"                               => "expected a number, not nan"
  "node a 1 1 1e999"                             => "expected a number, not 1e999"
  "node a 1 1 -1"                                => "a is below the floor, which is at z = 0"
  "node a 1 1 0.999"                             => "a is less than 1 mm above the floor, so put it at z = 0 if it's a foot"
  "node a 1 1 1e-300"                            => "a is less than 1 mm above the floor, so put it at z = 0 if it's a foot"
  "node a 1e200 0 0"                             => "its position is out of range"
  "node a -0 0 0"                                => "a is in the same place as foot"
  "node a:b 1 1 1"                               => "a name can't have a colon, as a:b does"
  "node leg 1 1 1"                               => "there's already a node or a member named leg"
  "node a 1 1 1"                                 => "no member goes through the node a"
  "wood ash"                                     => "there's already a wood named ash"
  "wood oak elasticity=0"                        => "expected a number above 0, not 0"
  "wood oak elasticity=1"                        => "rigidity= is missing"
  "wood oak shear=1 shear=2"                     => "shear= is given twice"
  "pin tenon"                                    => "there's already a joint named tenon"
  "pin peg size=9x9 moment=1 twist=1 pull=1 shear=1" => "moment= doesn't belong on this line"
  "pin peg size=9x9 twist=1 pull=1 shear=1 tenon=9 wall=0 least=9x9" => "accepted"
  "pin peg size=9x9 twist=1 pull=1 shear=1 wall=0" => "wall= needs a tenon= too"
  "pin peg size=9x9 twist=1 pull=1 shear=1 tenon=0" => "expected whole millimeters, from 1 up, not 0"
  "pin peg size=9x9 twist=1 pull=1 shear=1 tenon=9 wall=-1" => "expected whole millimeters, from 0 up, not -1"
  "pin peg size=9x9 twist=1 pull=1 shear=1 tenon=9 wall=0.5" => "expected whole millimeters, from 0 up, not 0.5"
  "pin peg size=9x9 twist=1 pull=1 shear=1 least=9" => "expected WIDTHxDEPTH, not 9"
  "safety 0.9"                                   => "the safety factor can't be below 1"
  "safety 3"                                     => "there's already a safety line"
  "bow-limit 1\nbow-limit 2"                     => "there's already a bow-limit line"
  "stock 18 22.5"                                => "expected whole millimeters, from 1 up, not 22.5"
  "slim seat"                                    => "no member named seat is declared above"
  "slim rail\nslim leg rail"                     => "rail is already on a slim line"
  "slim rail"                                    => "slim needs a stock line"
  "flush"                                        => "expected: flush MEMBER MEMBER..."
  "flush rail"                                   => "expected: flush MEMBER MEMBER..."
  "flush rail arm"                               => "no member named arm is declared above"
  "flush rail seat"                              => "no member named seat is declared above"
  "flush rail rail"                              => "rail is already on a flush line"
  "flush leg rail\nflush brace rail"             => "rail is already on a flush line"
  "flush leg rail depth=40"                      => "depth= doesn't belong on this line"
  "flush leg rail"                               => "accepted"
  "case"                                         => "expected: case NAME"
  "case sitting  down"                           => "there's already a case named sitting down"
  "weight 5 on"                                  => "expected: weight KG on PART..."
  "weight -5 on top"                             => "expected a number above 0, not -5"
  "weight 1e308 on top"                          => "the load is out of range"
  "force 1 2 on top"                             => "expected: force X Y Z on PART..."
  "force 1 2 3 on arm"                           => "no node or member named arm is declared above"
  "member m ash 9x9 foot"                        => "expected: member NAME WOOD WIDTHxDEPTH NODE NODE..."
  "member m oak 9x9 foot far"                    => "no wood named oak is declared above"
  "member m ash 9 foot far"                      => "expected WIDTHxDEPTH, not 9"
  "member m ash 9.5x9 foot far"                  => "expected whole millimeters, from 1 up, not 9.5"
  "member m ash 9x0 foot far"                    => "expected whole millimeters, from 1 up, not 0"
  "member m ash 9x9 leg far"                     => "no node named leg is declared above"
  "member m ash 9x9 foot:glue far"               => "no joint named glue is declared above"
  "member m ash 9x9 foot:bolt far"               => "m meets rail at far, so one needs a :JOINT there"
  "member m ash 9x9 foot:bolt foot:bolt"         => "m goes through foot twice"
  "member m ash 9x9 foot:bolt far:bolt top:bolt" => "only a member's two ends can have joints"
  "member m ash 9x9 foot:bolt far:bolt deep=w"   => "deep= has to be x, y or z"
  "member m ash 9x9 far seat"                    => "m runs straight from far to seat, and so does rail"
  "member m ash 9x9 foot:bolt top:bolt"          => "accepted"
  "member m ash 9x9 foot:bolt far:bolt"          => "accepted"
}

// A semicolon starts a new line. The first of these is line 24.
fn stool_and(lines: Str) -> Design { samples.stool_with("stock 10;{lines}") }

test "flush lines keep their order, and may have whole slim lines or members on none" {
  design = stool_and("slim back front; flush leg-b leg-a; flush left front right back; slim left")
  expect design.flush_lines
    == [named.members(design, "leg-b leg-a"), named.members(design, "left front right back")]
}

test "a flush line that splits a slim line is refused, with the first member that it leaves out" {
  (lines, number, name) = each(
    ("slim left back right front; flush front left", 25, "back"),
    ("flush front left; slim left back right front", 24, "back"),
    ("slim left right; slim front back; flush front left", 26, "right"),
    ("slim left right; flush front right; flush back left", 25, "left"),
    ("flush leg-a leg-b; flush front right; slim left right", 25, "left"),
  )

  expect stool_and(lines) fails Mistake {
    line: number,
    problem: "it has only some of a slim line's members, and leaves out {name}",
  }
}

test "a span that has almost no length is refused, and isn't taken for a hinge" {
  expect problem_with("node a 0 1e-160 0\nmember m ash 9x9 foot:tenon a")
    == "two of its nodes are too close to tell apart"
}

test "a joint with nothing to join to is refused" {
  // The leg has been written without the node where its stretcher meets it.
  missed = samples.dining.replace("foot-fl low-fl seat-fl", "foot-fl seat-fl")
  expect read_design(missed) fails Mistake {
    problem: "stretcher-l has a joint at low-fl, but no other member goes through that node",
    ..,
  }
}

test "a file is accepted just when each of its joints has a second member" (seed: u32) {
  // A spine goes through five nodes, and may miss some. Ribs run between those and three others.
  var rng = random.new(seed), text = "{samples.materials}", counts = List.filled(8, 0)
  spine = [0, 1, 2, 3, 4].filter(node => node % 4 == 0 or rng.chance(0.7))
  for node in spine { counts[node] += 1 }
  var members = "member spine ash 9x9 {spine.map(node => "n{node}").join(" ")}\n"
  var jointed = List<Int>()
  for rib in 0..rng.between(1, 6) {
    ends = [rng.below(5), 5 + rng.below(3)]
    stops = ends.map(node => "n{node}:{if rng.chance(0.5) { "glue" } else { "bolt" }}")
    members.add("member rib{rib} ash 9x9 {stops.join(" ")}\n")
    for node in ends { counts[node] += 1 }
    jointed.extend(ends)
  }

  for node, count in counts {
    if count > 0 { text.add("node n{node} {100 * node} {node * node} 0\n") }
  }

  ribs = jointed.chunks(2).map(ends => (ends[0], ends[1]))
  has_twin = Set.of(ribs).size < ribs.size
  if jointed.all(node => counts[node] > 1) and not has_twin {
    expect read_design("{text}{members}case none") succeeds
  } else {
    expect read_design("{text}{members}case none") fails Mistake { .. }
  }
}

// Whether a path goes from one place to the other, or back, with no detour.
fn runs_straight(path: [Vec], a: Vec, b: Vec) -> Bool {
  (some(i), some(j)) = (path.find(a), path.find(b)) else return false
  var length = 0.0
  for k in min(i, j)..max(i, j) { length += (path[k + 1] - path[k]).length() }
  length < (b - a).length() + 1e-9
}

test "a file is refused just when two members run straight between the same nodes" (seed: u32) {
  // A spine has straight parts and bends. Each rib joins two of its nodes, perhaps by way of a node
  // of its own, which may be in line.
  var rng = random.new(seed), spine: List<Vec> = [vec(0.0, 0.0, 0.0)]
  for i in 0..6 {
    spine.push(spine[i] + vec(100.0, 70.0 * F64(rng.below(2)), 0.0))
  }

  var lines = List.filled_by(7, i => "node n{i} {spine[i].x} {spine[i].y} 0")
  lines.push("member m0 ash 9x9 n0 n1 n2 n3 n4 n5 n6")
  var paths = [copy spine].list(), expected: (Int, List<Text>)? = none
  for rib in 1..4 {
    a = rng.below(7)
    b = (a + rng.between(1, 6)) % 7
    var path = [spine[a], spine[b]].list(), between = ""
    if rng.chance(0.5) {
      at = spine[a].mix(spine[b], 1.0 / [7.0, 11.0, 13.0][rib - 1]) + up * F64(rng.below(2))
      lines.push("node own{rib} {at.x} {at.y} {at.z}")
      path.insert(1, at)
      between = "own{rib}"
    }

    lines.push("member m{rib} ash 9x9 n{a}:glue {between} n{b}:glue")
    twin = paths.find_where(other => runs_straight(other, spine[a], spine[b]))
    if expected is none and twin is some(other) and runs_straight(path, spine[a], spine[b]) {
      expected = (lines.size + samples.materials.count("\n"), ["m{rib}", "m{other}"].list())
    }

    paths.push(path)
  }

  _ = read_design("{samples.materials}{lines.join("\n")}\ncase none") catch mistake {
    expect expected is some((line, names))
      and mistake.line == line
      and names.all(name => mistake.problem.contains(name))
    return
  }

  expect expected is none
}

// Rodrigues's formula.
fn turned(v: Vec, axis: Vec, angle: F64) -> Vec {
  v * angle.cos() + axis.cross(v) * angle.sin() + axis * (axis.dot(v) * (1.0 - angle.cos()))
}

// Bends a real strip along the path, and returns the most degrees by which any two of its spans
// would have to be twisted apart, to have their depths as near to the axis as they can be.
fn twist_needed(path: [Vec], axis: Vec) -> F64 {
  runs = List.filled_by(path.size - 1, i => (path[i + 1] - path[i]).normalize_or_zero())
  wanted = runs.map(run => (axis - run * run.dot(axis)).normalize_or_zero())
  var strip = wanted[0], twists = [0.0].list()
  for i in 1..runs.size {
    hinge = runs[i - 1].cross(runs[i])
    strip = turned(strip, hinge.normalize_or_zero(), hinge.length().atan2(runs[i - 1].dot(runs[i])))
    angle = strip.cross(wanted[i]).dot(runs[i]).atan2(strip.dot(wanted[i])).to_degrees()
    twists.push(angle - 180.0 * ((angle - twists[i - 1]) / 180.0).round())
  }

  twists.sort()
  twists[twists.size - 1] - twists[0]
}

test "a member is accepted just when a real strip could be bent to it, twisting by 30° at most" (
  seed: u32,
) {
  // Some of these wander gently, so that small twists add up, and some are nearly flat.
  var rng = random.new(seed), path = [up * 5000.0].list(), text = "{samples.materials}"
  (wander, flatness) = ([0.3, 3.0][rng.below(2)], [0.0, 0.1, 1.0][rng.below(3)])
  var run = vec(rng.normal(), rng.normal(), rng.normal())
  for i in 0..rng.between(2, 8) {
    run = (run + vec(rng.normal(), rng.normal(), rng.normal()) * wander).normalize_or_zero()
    path.push(path[i] + vec(run.x * flatness + 0.2 * run.z, run.y, run.z) * 100.0)
  }

  for i, at in path { text.add("node n{i} {at.x} {at.y} {at.z}\n") }
  (option, axis) = [("x", vec(1.0, 0.0, 0.0)), ("y", vec(0.0, 1.0, 0.0)), ("z", up)][rng.below(3)]
  text.add("case a\nmember bent ash 9x20 {List.filled_by(path.size, i => "n{i}").join(" ")}")
  _ = read_design("{text} deep={option}") catch mistake {
    expect twist_needed(path, axis) > 30.0 and mistake.problem.contains("bent")
    for other in ["deep=x", "deep=y", "deep=z"] {
      is_accepted = {
        _ = read_design("{text} {other}")
        true
      } catch _ {
        false
      }

      expect mistake.problem.contains(other) == is_accepted
    }

    return
  }

  expect twist_needed(path, axis) <= 30.0
}

// Returns what's wrong with a member that goes through these places.
fn problem_with_path(places: [Text], deep: Str) -> Text {
  nodes = List.filled_by(places.size, i => "node n{i} {places[i]}\n").join("")
  stops = List.filled_by(places.size, i => "n{i}").join(" ")
  problem_with("{nodes}member m ash 9x20 {stops} {deep}")
}

test "a section can twist by 30°, and no more" {
  // A level span turns a right angle into one that climbs, which twists it by that slope.
  (degrees, problem) = each(
    (30.0, "accepted"),
    (
      30.001,
      "the section of m would twist by more than 30°, and no other deep= helps, so make it of several members",
    ),
  )

  (y, z) = (100.0 * degrees.to_radians().cos(), 100.0 * degrees.to_radians().sin())
  expect problem_with_path(["900 0 100", "1000 0 100", "1000 {y} {100.0 + z}"], "") == problem
}

test "twists add up along a member, even if its ends come out alike" {
  // Each turn twists it by 20°, and the two to the right undo the two to the left.
  path: List<Text> = ["900 0 100", "1000 0 100", "1000 100 136.4", "900 100 136.4"]
  expect problem_with_path(path[..3], "") == "accepted"
  expect problem_with_path(path + ["900 200 172.8", "1000 200 172.8"], "").contains("would twist")
}

test "an arch whose depth turns over at its crown isn't twisted, nor is a member that doubles back" {
  arch: List<Text> = ["900 0 100", "900 100 400", "900 200 100"]
  expect problem_with_path(arch, each("", "deep=x", "deep=y")) == "accepted"
  expect problem_with_path(["900 0 100", "900.9 0.6 100.3", "900.3 0.2 100.1"], "") == "accepted"
}

test "a member's depth can't be along it" {
  expect problem_with("member m ash 9x9 foot:bolt seat:bolt deep=z").starts_with("it runs along z")
}

test "no word of the example is skipped: without it, or with a stray one, it's not the same chair" {
  set_time_limit(120s)
  lines = samples.dining.lines().map(line => line.cut('#').0.words().list().map(word => "{word}"))
  original = read_design(samples.dining)
  for number, line in lines {
    for at in 0..=line.size {
      var edits = [line[..at] + ["stray"] + line[at..]].list()
      edits.push(line[..at] + ["stray=1"] + line[at..])
      if at < line.size { edits.push(line[..at] + line[at + 1..]) }
      for edited in edits {
        var changed = copy lines
        changed[number] = edited
        design = read_design(changed.map(each => each.join(" ")).join("\n")) catch _ { continue }
        expect design != original

        // Only a case's name can take another word.
        expect edited.size < line.size or (line.first() == "case" and not edited.has("stray=1"))
      }
    }
  }
}
