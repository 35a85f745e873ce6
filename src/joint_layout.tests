import ./mistakes { Mistake }
import ./named
import ./reader
import ./samples { sitting, stool_jointed, tenoned_stool }
import ./timber { Section }

// A rail enters a host at the node `hub`, which is at 0 0 500, from the node `from`.
fn entering(
  from: Str,
  host: Str = "below hub",
  rail_options: Str = "",
  nodes: Str = "",
) -> Mortise {
  design = reader.read_design("""
    {samples.materials}joint t size=9x9 moment=1 twist=1 pull=1 shear=1 tenon=9
    node below 0 0 0
    node hub 0 0 500
    node from {from}
    {nodes}
    member host ash 30x40 {host}
    member rail ash 20x60 from hub:t {rail_options}
    case none
    """)
  design.fittings[0].mortise else panic("the rail has a tenon")
}

fn sides(mortise: Mortise) -> (Side, Side) { (mortise.into, mortise.across) }

test "a tenon goes into the side that points along it, with one of its own across the face" {
  expect sides(entering("400 0 500")) == (:width, :width)
  expect sides(entering("0 -400 500")) == (:depth, :width)
  expect sides(entering("400 0 500", host: "below hub deep=x")) == (:depth, :width)
  expect sides(entering("400 0 500", rail_options: "deep=y")) == (:width, :depth)
  expect entering("300 400 500").cosine.is_near(0.8, 1e-12)
}

test "ties go to the width, even where rounding would break them" {
  expect entering("300 {each(300, -300)} 500").into == :width
  expect entering("300 300.001 500").into == :depth

  // This host leans along 0 3 4, so its depth is along 0 4 -3.
  scale = each(7.7, 13.3, 31.1, 50.9)
  from = "{5.0 * scale} {4.0 * scale} {500.0 - 3.0 * scale}"
  expect entering(from, "below low hub", nodes: "node low 0 -30 460").into == :width

  // This one's face is at 45° to both of the rail's sides.
  slanted = entering("400 0 500", "below low hub", nodes: "node low 0 {-scale} {500.0 - scale}")
  expect sides(slanted) == (:width, :width)
}

test "at a bend, the host's line is between the nodes on either side" {
  expect entering("0 400 500", "below hub top", nodes: "node top 0 600 800").cosine
    .is_near(0.8, 1e-12)
}

test "a bend whose line is along the host's deep axis keeps its depth in the bend's plane" {
  nodes = "node low 0 100 400\nnode high 0 100 600"
  expect entering("0 -400 500", "below low hub high deep=z", nodes: nodes).into == :depth
  expect entering("400 0 500", "below low hub high deep=z", nodes: nodes).into == :width
}

test "a host that doubles back onto itself has no line" {
  expect entering(
    "400 0 500",
    "below hub back deep=x",
    nodes: "node back 0 1e-200 0",
  ) fails Mistake {
    problem: "rail has a tenon at hub, where host doubles back and has no direction",
    ..,
  }
}

test "a tenon can be at 30° to its host's line, but no less, from above or below" {
  rise = each(1.0, -1.0) * 100.0 * F64(3).sqrt()
  expect entering("100 0 {500.0 + rise}").cosine.is_near(0.5, 1e-12)
  expect entering("99.999 0 {500.0 + rise}") fails Mistake {
    problem: "rail has a tenon at hub, at less than 30° to host",
    ..,
  }
}

test "only another tenon at the same node calls for a miter" {
  screw = "pin screw size=9x9 twist=1 pull=1 shear=1 least=9x12\n"
  screwed = tenoned_stool.replace("top-d:rail top-a:rail", "top-d:rail top-a:screw")
  design = reader.read_design(screw + screwed + sitting)
  all = design.fittings
  expect all.map(it => it.member)
    == named.members(design, "front front right right back back left left")
  expect all.map(it => it.node)
    == named.nodes(design, "top-a top-b top-b top-c top-c top-d top-d top-a")
  expect all.filter_map(it => it.mortise?.is_mitered) == [false, true, true, true, true, true, true]
  expect all.last()?.least == Section { width: 9, depth: 12 }
}

test "a least size needs no host, and a joint with no figures isn't listed" {
  screw = "joint screw size=9x9 moment=1 twist=1 pull=1 shear=1\n"
  screwed = stool_jointed("least=9x9").replace("c top-c\n", "c top-c:screw\n")
  expect reader.read_design(screw + screwed + sitting).fittings.size == 8
}
