// Reads a chair file, which README.md describes, a line at a time. A name has to be declared before
// it's used. What can't be checked until the end is in ./whole_file.stet.
import ./depth_axis
import ./design { Case, Design, Joint, Load, Member, Node, Part, Tenon, Wall }
import ./joint_layout
import ./mechanics { Vec, gravity, vec }
import ./mistakes { Mistake, bad }
import ./runs { Runs }
import ./timber { Wood }
import ./whole_file
import ./words { Line }

type Reader {
  design: Design = Design {},
  has_safety: Bool = false,
  slimmed: Set<Int> = Set(),  // The members that are on a slim line, and those on a flush line.
  flushed: Set<Int> = Set(),
  flush_line_numbers: List<Int> = [],
  woods: Map<Text, Wood> = Map(),
  joints: Map<Text, Joint> = Map(),
  parts: Map<Text, Part> = Map(),
  places: Map<(u64, u64, u64), Text> = Map(),  // The name of the node at each position.
  runs: Runs = Runs.new(),
}
  claim stand_or_clear(@design.nodes)

// Each node either stands on the floor, or is 1 mm clear of it.
spec fn stand_or_clear(nodes: [Node]) -> Bool {
  every node in nodes { node.at.z == 0.0 or node.at.z >= 1.0 }
}

pub fn read_design(text: Str) -> Design {
  claim if succeeds { stand_or_clear(result.nodes) }
  claim if succeeds {
    joint_layout.leave_none_out(result.members, result.fittings)
      and joint_layout.miter_where_they_meet(result.fittings)
  }

  var reader = Reader {}
  for index, line in text.trim_prefix("\u{feff}").lines() {
    number = index + 1
    reader.read_line(line, number) catch e { fail Mistake { ..e, line: number } }
  }

  whole_file.complete(reader.design, reader.has_safety, reader.flush_line_numbers)
}

fn Reader.read_line(edit self, text: Str, number: Int) {
  var line = Line.parse(text)
  if line.words.first() is some(keyword) {
    rest = copy line.words[1..]
    match keyword {
      "wood" => @read_wood(rest, edit line)
      "joint" => @read_joint(rest, edit line, is_pin: false)
      "pin" => @read_joint(rest, edit line, is_pin: true)
      "node" => @read_node(rest)
      "member" => @read_member(rest, edit line)
      "case" => @read_case(rest)
      "weight" => @read_weight(rest)
      "force" => @read_force(rest)
      "lean" => @read_lean(rest)
      "safety" => @read_safety(rest)
      "bow-limit" => @read_bow_limit(rest)
      "stock" => @read_stock(rest)
      "slim" => @read_slim(rest)
      "flush" => @read_flush(rest, number)
      else => fail bad("a line can't begin with {keyword}")
    }
  }

  line.finish()
}

fn Reader.read_wood(edit self, operands: [Text], edit line: Line) {
  [name] = operands else fail bad("expected: wood NAME, and then its properties as key=value")
  if @woods.has(name) { fail bad("there's already a wood named {name}") }
  @woods[name] = Wood {
    name: words.name(name),
    elasticity: words.positive(line.required("elasticity")),
    rigidity: words.positive(line.required("rigidity")),
    bending: words.positive(line.required("bending")),
    crushing: words.positive(line.required("crushing")),
    shear: words.positive(line.required("shear")),
    density: words.positive(line.required("density")) * 1e-9,
  }
}

fn newton_meters(word: Str) -> F64 { words.positive(word) * 1000.0 }

fn Reader.read_joint(edit self, operands: [Text], edit line: Line, is_pin: Bool) {
  [name] = operands else fail bad("expected one name, and then its ratings as key=value")
  if @joints.has(name) { fail bad("there's already a joint named {name}") }
  @joints[name] = Joint {
    name: words.name(name),
    rated_for: words.section(line.required("size")),
    moment: if is_pin { none } else { newton_meters(line.required("moment")) },
    twist: newton_meters(line.required("twist")),
    pull: words.positive(line.required("pull")),
    shear: words.positive(line.required("shear")),
    tenon: read_tenon(edit line),
    least: line.optional("least").map(size => words.section(size)),
  }
}

fn read_tenon(edit line: Line) -> Tenon? {
  match (line.optional("tenon"), line.optional("wall")) {
    (some(length), wall) => Tenon {
      length: words.millimeters(length),
      wall: read_wall(wall else "0"),
    }
    (none, some(_)) => fail bad("wall= needs a tenon= too")
    (none, none) => none
  }
}

fn read_wall(word: Str) -> Wall {
  word.parse_digits(10) else fail bad("expected whole millimeters, from 0 up, not {word}")
}

fn Reader.declare(edit self, name: Str, part: Part) {
  if @parts.has(name) { fail bad("there's already a node or a member named {name}") }
  @parts[words.name(name)] = part
}

fn Reader.node_named(self, name: Str) -> Size {
  some(:node(node)) = @parts.get(name) else fail bad("no node named {name} is declared above")
  node
}

// A node that's any lower was probably meant to be a foot, but would carry nothing.
const least_height = 1.0

fn Reader.read_node(edit self, operands: [Text]) {
  [name, x, y, z] = operands else fail bad("expected: node NAME X Y Z")
  at = vec(words.number(x), words.number(y), words.number(z))
  if at.z < 0.0 { fail bad("{name} is below the floor, which is at z = 0") }
  if 0.0 < at.z < least_height {
    fail bad(
      "{name} is less than {least_height} mm above the floor, so put it at z = 0 if it's a foot"
    )
  }

  // The distance between any two nodes has to be a number.
  if not (at * 4.0).length_squared().is_finite() { fail bad("its position is out of range") }
  @declare(name, :node(@design.nodes.size))

  // Adding zero turns -0 into 0.
  place = ((at.x + 0.0).bits(), (at.y + 0.0).bits(), (at.z + 0.0).bits())
  if @places.get(place) is some(other) { fail bad("{name} is in the same place as {other}") }
  @places[place] = name
  @design.nodes.push(Node { name, at })
}

fn Reader.read_member(edit self, operands: [Text], edit line: Line) {
  [name, wood_name, size, _, _, ..] =
    operands else fail bad("expected: member NAME WOOD WIDTHxDEPTH NODE NODE...")
  @declare(name, :member(@design.members.size))
  wood = @woods.get(wood_name) else fail bad("no wood named {wood_name} is declared above")
  section = words.section(size)

  stops = operands[3..]
  var nodes = List<Size>(), joints = List<Joint?>(), seen = Set<Int>()
  for i, stop in stops {
    (node_name, joint_name) = stop.cut(':')
    node = @node_named(node_name)
    if seen.has(node) { fail bad("{name} goes through {node_name} twice") }
    seen.add(node)
    nodes.push(node)
    if joint_name is some(kind) {
      if 0 < i < stops.size - 1 { fail bad("only a member's two ends can have joints") }
      joints.push(@joints.get(kind) else fail bad("no joint named {kind} is declared above"))
    } else {
      joints.push(none)
    }
  }

  points = nodes.map(node => @design.nodes[node].at)
  depth_direction = depth_axis.choose(name, points, line.optional("deep"))
  @runs.add_member(name, nodes, @design.nodes)
  for i, node in nodes {
    if joints[i] is none { @set_host(node, name) }
  }

  @design.members.push(Member {
    name,
    wood,
    section,
    nodes,
    start_joint: joints[0],
    end_joint: joints[joints.size - 1],
    is_upright: depth_axis.is_upright(points),
    depth_direction,
  })
}

// The host is the member that's being read. If two could meet with no joint named, that connection
// would go unchecked.
fn Reader.set_host(edit self, node: Size, member: Str) {
  if @design.nodes[node].host is some(host) {
    other = @design.members[host].name
    fail bad("{member} meets {other} at {@design.nodes[node].name}, so one needs a :JOINT there")
  }

  @design.nodes[node].host = @design.members.size
}

fn Reader.read_case(edit self, operands: [Text]) {
  if operands.is_empty() { fail bad("expected: case NAME") }
  name = operands.join(" ")
  if @design.cases.any(case => case.name == name) {
    fail bad("there's already a case named {name}")
  }

  @design.cases.push(Case { name })
}

fn Reader.current_case(self) -> edit Case fails Mistake {
  @design.cases.last() else fail bad("this needs a case line above it")
}

fn Reader.read_weight(edit self, operands: [Text]) {
  [kilograms, "on", _, ..] = operands else fail bad("expected: weight KG on PART...")
  @share_load(gravity * words.positive(kilograms), operands[2..])
}

fn Reader.read_force(edit self, operands: [Text]) {
  [x, y, z, "on", _, ..] = operands else fail bad("expected: force X Y Z on PART...")
  @share_load(vec(words.number(x), words.number(y), words.number(z)), operands[4..])
}

fn Reader.share_load(edit self, force: Vec, names: [Text]) {
  if not force.length().is_finite() { fail bad("the load is out of range") }
  for name in names {
    on = @parts.get(name) else fail bad("no node or member named {name} is declared above")
    @current_case().loads.push(Load { on, force: force / F64(names.size) })
  }
}

fn Reader.read_lean(edit self, operands: [Text]) {
  [first, second] = operands else fail bad("expected: lean FOOT FOOT")
  (a, b) = (@node_named(first), @node_named(second))
  if a == b or not @design.nodes[a].is_foot() or not @design.nodes[b].is_foot() {
    fail bad("a chair leans on two different nodes at z = 0")
  }

  edit case = @current_case()
  if case.lean is not none { fail bad("this case already leans") }
  case.lean = (a, b)
}

fn Reader.read_safety(edit self, operands: [Text]) {
  [word] = operands else fail bad("expected: safety FACTOR")
  factor = words.number(word)
  if factor < 1.0 { fail bad("the safety factor can't be below 1") }
  if @has_safety { fail bad("there's already a safety line") }
  @design.safety = factor
  @has_safety = true
}

fn Reader.read_bow_limit(edit self, operands: [Text]) {
  [word] = operands else fail bad("expected: bow-limit MILLIMETERS")
  if @design.bow_limit is not none { fail bad("there's already a bow-limit line") }
  @design.bow_limit = words.positive(word)
}

fn Reader.read_stock(edit self, operands: [Text]) {
  if operands.is_empty() { fail bad("expected: stock MILLIMETERS...") }
  for word in operands { @design.stock.push_unique(words.millimeters(word)) }
}

fn Reader.read_slim(edit self, operands: [Text]) {
  if operands.is_empty() { fail bad("expected: slim MEMBER...") }
  @design.slim_lines.push(unlisted_members(@parts, operands, edit @slimmed, "slim"))
}

fn Reader.read_flush(edit self, operands: [Text], number: Int) {
  if operands.size < 2 { fail bad("expected: flush MEMBER MEMBER...") }
  @design.flush_lines.push(unlisted_members(@parts, operands, edit @flushed, "flush"))
  @flush_line_numbers.push(number)
}

// Returns the members that are named, and adds them to those that are `listed` on such a line.
fn unlisted_members(
  parts: Map<Text, Part>,
  names: [Text],
  edit listed: Set<Int>,
  keyword: Str,
) -> List<Size> {
  var members = List<Size>()
  for name in names {
    some(:member(member)) =
      parts.get(name) else fail bad("no member named {name} is declared above")
    if listed.has(member) { fail bad("{name} is already on a {keyword} line") }
    listed.add(member)
    members.push(member)
  }

  members
}
