// Chairs for the tests of several modules.
import math
import random
import ./design { Design, Joint, Load, Tenon }
import ./joint_layout
import ./mechanics { up, vec }
import ./named
import ./reader
import ./timber { Section, Wood }

pub const dining: Str = embed "../examples/dining.chair"

// `air` is ash with almost no weight, which keeps the sums that are done by hand short.
pub const materials = """
  wood ash elasticity=12000 rigidity=900 bending=100 crushing=50 shear=13 density=670
  wood air elasticity=12000 rigidity=900 bending=100 crushing=50 shear=13 density=1e-9
  safety 2
  joint glue size=20x40 moment=200 twist=50 pull=4000 shear=5000
  pin bolt size=20x40 twist=50 pull=4000 shear=5000

  """

// A weightless stool, 400 mm square and 500 mm high. Its feet are a to d, below the corners A to D.
pub const stool = materials + """
  node a 0 0 0
  node b 400 0 0
  node c 400 400 0
  node d 0 400 0
  node A 0 0 500
  node B 400 0 500
  node C 400 400 500
  node D 0 400 500
  member leg-a air 30x30 a A
  member leg-b air 30x30 b B
  member leg-c air 30x30 c C
  member leg-d air 30x30 d D
  member front air 20x40 A:glue B:glue
  member right air 20x40 B:glue C:glue
  member back air 20x40 C:glue D:glue
  member left air 20x40 D:glue A:glue

  """

// Every stool here but the crooked ones has these members.
pub const stool_legs = "leg-a leg-b leg-c leg-d"
pub const stool_rails = "front right back left"

// The weightless stool in ash, with stouter members and joints.
pub const ash_stool = stool
  .replace("air 30x30", "ash 36x36")
  .replace("air 20x40", "ash 25x70")
  .replace(
    "20x40 moment=200 twist=50 pull=4000 shear=5000",
    "25x70 moment=300 twist=90 pull=5000 shear=7000",
  )

// A stool in ash with no case. Its feet are foot-a to foot-d, below top-a to top-d.
pub const plain_stool = """
  wood ash elasticity=12000 rigidity=900 bending=100 crushing=50 shear=13 density=670
  safety 2
  joint rail size=22x60 moment=220 twist=80 pull=4500 shear=6000
  node foot-a 0 0 0
  node top-a 0 0 450
  node foot-b 400 0 0
  node top-b 400 0 450
  node foot-c 400 340 0
  node top-c 400 340 450
  node foot-d 0 340 0
  node top-d 0 340 450
  member leg-a ash 36x36 foot-a top-a
  member leg-b ash 36x36 foot-b top-b
  member leg-c ash 36x36 foot-c top-c
  member leg-d ash 36x36 foot-d top-d
  member front ash 22x60 top-a:rail top-b:rail
  member right ash 22x60 top-b:rail top-c:rail
  member back ash 22x60 top-c:rail top-d:rail
  member left ash 22x60 top-d:rail top-a:rail

  """

// That stool, with figures such as "tenon=12 wall=6" for its rails' joints.
pub fn stool_jointed(figures: Str) -> Text {
  plain_stool.replace("shear=6000", "shear=6000 {figures}")
}

// Its tenons just meet in its legs.
pub const tenoned_stool = stool_jointed("tenon=18")

// A tenoned stool with wood to spare, and no slim lines yet.
pub const stout_stool = stool_jointed("tenon=12 least=20x45")
    .replace("ash 36x36", "ash 40x40")
    .replace("ash 22x60", "ash 32x70")
  + "stock 20 24 28 32 40 45 50 70\n"

// The tenoned stool, with a node low on each leg.
pub const tenoned_stool_with_lows = tenoned_stool
  .replace(
    "member leg-a",
    "node low-a 0 0 150\nnode low-b 400 0 150\nnode low-c 400 340 150\nnode low-d 0 340 150\n"
      + "member leg-a",
  )
  .replace("foot-a top-a", "foot-a low-a top-a")
  .replace("foot-b top-b", "foot-b low-b top-b")
  .replace("foot-c top-c", "foot-c low-c top-c")
  .replace("foot-d top-d", "foot-d low-d top-d")

pub const sitting = "case sitting\nweight 90 on front left right\nforce 40 0 0 on top-a\n"

// The plain stool with a sideways push. Its front and back rails are slimmed separately.
pub const pushed_stool = plain_stool + """
  stock 16 20 24 28 32 36 44 52 60
  slim front
  slim back
  slim left right
  case sitting
  weight 90 on front left right
  force 120 0 0 on top-a top-d

  """

// A bench on three pairs of legs, which leans on its outer back feet. The middle back foot is this
// far from the front, and those are 400 mm.
pub fn leaning_bench(middle: F64) -> Text {
  var text = "{ash_stool.cut_text("node").0}"
  for (at, x, y) in [("l", 0, 400.0), ("m", 600, middle), ("r", 1200, 400.0)] {
    text.add("""
      node foot-f{at} {x} 0 0
      node foot-b{at} {x} {y} 0
      node F{at} {x} 0 450
      node B{at} {x} 400 450
      member front-leg-{at} ash 40x40 foot-f{at} F{at}
      member back-leg-{at} ash 40x40 foot-b{at} B{at}
      member side-{at} ash 25x70 F{at}:glue B{at}:glue

      """)
  }

  text + """
    member front-l ash 25x70 Fl:glue Fm:glue
    member front-r ash 25x70 Fm:glue Fr:glue
    member back-l ash 25x70 Bl:glue Bm:glue
    member back-r ash 25x70 Bm:glue Br:glue
    case leaning
    lean foot-bl foot-br
    weight 40 on side-m
    weight 5 on side-l
    """
}

// Reads a chair in which a semicolon starts a new line.
pub fn read_chair(text: Str) -> Design { reader.read_design(text.replace(";", "\n")) }

// Reads the stool with one case.
pub fn stool_with(loads: Str) -> Design { read_chair("{stool}case test;{loads}") }

// Returns the same chair, drawn at these sections.
pub fn redrawn(design: Design, sections: [Section]) -> Design {
  var chair = copy design
  for i, section in sections { chair.members[i].section = section }
  chair
}

fn around(edit rng: random.Rng, middle: F64) -> F64 { middle * (0.5 * rng.normal()).exp() }

fn any_size(edit rng: random.Rng) -> Text { "{rng.between(22, 45)}x{rng.between(22, 60)}" }

// Returns a crooked stool on three to five legs, some of whose stretchers are pinned. Its strengths
// vary so widely that any of the limits may be the first to be reached.
pub fn any_chair(edit rng: random.Rng, case_count: Size, most_legs: Int = 5) -> Design {
  var text = "wood w elasticity={around(edit rng, 12e3)} rigidity={around(edit rng, 900.0)} "
    + "bending={around(edit rng, 100.0)} crushing={around(edit rng, 50.0)} "
    + "shear={around(edit rng, 9.0)} density={around(edit rng, 900.0)}\nsafety 1.5\n"
    + "joint glue size=25x40 moment={around(edit rng, 500.0)} twist=200 pull=6000 shear=9000\n"
    + "pin bolt size=20x20 twist=90 pull={around(edit rng, 3000.0)} shear=4000\n"
  if rng.chance(0.6) { text.add("bow-limit {around(edit rng, 4.0)}\n") }

  legs = rng.between(3, most_legs)
  for leg in 0..legs {
    for (name, z) in [("foot", 0.0), ("knee", 150.0), ("top", 450.0), ("rim", 470.0)] {
      angle = math.tau * (F64(leg) + (if name == "rim" { 0.5 } else { 0.0 })) / F64(legs)
      radius = 300.0 + 15.0 * rng.normal()
      text.add("node {name}{leg} {radius * angle.cos()} {radius * angle.sin()} {z}\n")
    }
  }

  var leg_names = "", rails = ""
  for a in 0..legs {
    b = (a + 1) % legs
    ends = [a, b].map(leg => "knee{leg}:{if rng.chance(0.4) { "bolt" } else { "glue" }}")
    text.add("member leg{a} w {any_size(edit rng)} foot{a} knee{a} top{a}\n")
    text.add("member rail{a} w {any_size(edit rng)} top{a}:glue rim{a} top{b}:glue\n")
    if a < 2 {
      text.add("member tie{a} w {any_size(edit rng)} {ends.join(" ")}\n")
    }

    leg_names.add(" leg{a}")
    rails.add(" rail{a}")
  }

  for case in 0..case_count {
    kilograms = around(edit rng, if rng.chance(0.3) { 5.0 } else { 50.0 })
    push = "{2.0 * kilograms * rng.normal()} {2.0 * kilograms * rng.normal()} {rng.normal()}"
    text.add("case {case}\nweight {kilograms} on{rails} tie{rng.below(2)} top{rng.below(legs)}\n")
    text.add("force {push} on rim{rng.below(legs)} leg{rng.below(legs)}\n")
    first = rng.below(legs)
    if rng.chance(0.3) { text.add("lean foot{first} foot{(first + 1) % legs}\n") }
  }

  for _ in 0..4 { text.add("stock {rng.between(5, 36)}\n") }
  reader.read_design("{text}slim tie0 tie1\nslim rail0\nslim{leg_names}\nslim rail1 rail2\n")
}

fn leg_count(design: Design) -> Size { design.nodes.count(node => node.is_foot()) }

// Makes such a stool's first rail an arch of any height, which may be pinned at either end or both.
pub fn arched_chair(edit rng: random.Rng, most_legs: Int = 5) -> Design {
  var design = any_chair(edit rng, 1, most_legs)
  design.nodes[named.node(design, "rim0")].at.z += 400.0 * rng.float()
  edit arch = design.members[named.member(design, "rail0")]
  if rng.chance(0.5) {
    arch.start_joint = arch.start_joint.map(joint => Joint { ..joint, moment: none })
  }

  if rng.chance(0.5) {
    arch.end_joint = arch.end_joint.map(joint => Joint { ..joint, moment: none })
  }

  design
}

// Returns such a stool on up to seven legs, which are splayed or tucked in so far that the feet are
// nowhere near a circle. Each case twists it too, and some press on a foot.
pub fn awkward_chair(edit rng: random.Rng, case_count: Size, twisting: F64 = 0.1) -> Design {
  var design = any_chair(edit rng, case_count, most_legs: 7)
  for edit node in design.nodes {
    if node.is_foot() { node.at = node.at * (0.6 + 0.7 * rng.float()) }
  }

  legs = leg_count(design)
  for i in 0..case_count {
    twist = twisting * design.cases[i].loads.sum(load => load.force.length()) * rng.normal()
    for top in named.nodes(design, "top0 top{legs / 2}") {
      force = up.cross(design.nodes[top].at) * (twist / 300.0)
      design.cases[i].loads.push(Load { on: :node(top), force })
    }

    if rng.chance(0.2) {
      force = vec(rng.normal(), rng.normal(), rng.normal()) * twist
      foot = named.node(design, "foot{rng.below(legs)}")
      design.cases[i].loads.push(Load { on: :node(foot), force })
    }
  }

  drop_impossible_leans(edit design)
  design
}

// Returns an awkward chair with one thing about it that magnifies rounding.
pub fn touchy_chair(edit rng: random.Rng, case_count: Size) -> Design {
  var design =
    awkward_chair(edit rng, case_count, twisting: if rng.chance(0.5) { 0.1 } else { 0.0 })
  tiny = 10.0.pow(-6.0 * rng.float())
  [first, second, third, knee] =
    named.nodes(design, "foot0 foot1 foot2 knee0") else panic("there are four")
  match rng.below(6) {
    0 => for edit member in design.members {
      if rng.chance(0.3) { member.wood.elasticity /= tiny }
    }
    1 => for edit member in design.members {
      if rng.chance(0.3) { member.wood.rigidity *= tiny }
    }
    2 => for edit node in design.nodes { node.at += vec(1.0, 2.0, 0.0) / tiny }

    // A knee is next to its foot, or a foot is next to another, or to the line between two others.
    3 => design.nodes[knee].at = design.nodes[first].at + up * (100.0 * tiny)
    4 => design.nodes[second].at = design.nodes[first].at + vec(-1.0, 2.0, 0.0) * (100.0 * tiny)
    else => if leg_count(design) > 3 {
      design.nodes[second].at =
        (design.nodes[first].at + design.nodes[third].at) * (0.5 + 0.1 * tiny)
    }
  }

  drop_impossible_leans(edit design)
  design
}

// Returns such a stool whose joints have tenons and least sizes, or some of those. Its members are
// turned either way, and its legs are stout enough that it often fits.
pub fn tenoned_chair(edit rng: random.Rng, case_count: Size) -> Design {
  var design = any_chair(edit rng, case_count)
  for edit member in design.members {
    member.start_joint = member.start_joint.map(joint => with_figures(joint, edit rng))
    member.end_joint = member.end_joint.map(joint => with_figures(joint, edit rng))
    if member.is_upright {
      member.section = Section { width: rng.between(38, 70), depth: rng.between(38, 70) }
      if rng.chance(0.5) { member.depth_direction = vec(1.0, 0.0, 0.0) }
    } else if rng.chance(0.2) {
      member.depth_direction = vec(0.6, 0.8, 0.0)
    }
  }

  for _ in 0..2 { design.stock.push_unique(rng.between(25, 60)) }
  rng.shuffle(edit design.slim_lines)
  Design { ..design, fittings: joint_layout.find(design) }
}

fn with_figures(joint: Joint, edit rng: random.Rng) -> Joint {
  tenon = Tenon { length: rng.between(5, 20), wall: rng.below(15) }
  least = Section { width: rng.between(5, 24), depth: rng.between(5, 24) }
  Joint {
    ..joint,
    tenon: if rng.chance(0.7) { tenon } else { none },
    least: if rng.chance(0.4) { least } else { none },
  }
}

pub fn swaying_chair(edit rng: random.Rng, case_count: Size) -> Design {
  top_heavy(any_chair(edit rng, case_count), edit rng)
}

// Makes such a stool likely to sway before anything else gives. Most of each load is put on top of
// its legs, and its wood and joints can't break.
pub fn top_heavy(drawn: Design, edit rng: random.Rng) -> Design {
  var design = Design { ..drawn, bow_limit: none }
  for edit case in design.cases {
    for edit load in case.loads { load.force = load.force * 0.02 }
    for leg in 0..leg_count(drawn) {
      top = named.node(drawn, "top{leg}")
      case.loads.push(Load { on: :node(top), force: up * -around(edit rng, 100.0) })
    }
  }

  for edit member in design.members {
    member.wood = Wood { ..member.wood, bending: 1e9, crushing: 1e9, shear: 1e9 }
    member.start_joint = member.start_joint.map(unbreakable_joint)
    member.end_joint = member.end_joint.map(unbreakable_joint)
  }

  design
}

fn unbreakable_joint(joint: Joint) -> Joint {
  Joint { ..joint, moment: joint.moment.map(_ => 1e15), twist: 1e15, pull: 1e12, shear: 1e12 }
}

fn drop_impossible_leans(edit design: Design) {
  for i in 0..design.cases.size {
    if design.cases[i].lean is some((a, b)) and design.inward_from(a, b) is none {
      design.cases[i].lean = none
    }
  }
}

// Returns the dining chair with a fifth foot, which is this far ahead of the two front ones. It
// doesn't lean.
pub fn five_footed(ahead: F64) -> Design {
  (upright, _) = dining.cut_text("case leaning")
  leg = "node mid 220 0 430\nnode foot-m 220 {-ahead} 0\nmember leg-m ash 30x30 foot-m mid:stub\n"
  reader.read_design(
    upright
      .replace("member leg-l", "{leg}member leg-l")
      .replace("seat-fl:tenon seat-fr:tenon", "seat-fl:tenon mid seat-fr:tenon")
  )
}

// Returns sections that fit in the drawn ones.
pub fn any_sections(edit rng: random.Rng, design: Design) -> List<Section> {
  least = rng.between(5, 22)
  design.members.map(member => Section {
    width: rng.between(least, member.section.width),
    depth: rng.between(least, member.section.depth),
  })
}
