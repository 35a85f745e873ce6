import random
import ./named
import ./plain_joinery
import ./plain_slimming
import ./reader
import ./samples { plain_stool, sitting, stool, stool_legs, stool_rails, stool_with, stout_stool }
import ./textbook_floor

fn cuts_for(design: Design) -> List<Section> {
  slim(design, Frame.new(design))?.sections else design.drawn_sections()
}

// Returns the size that these members are cut to, or each of their sizes if they differ.
fn slimmed(names: Str, design: Design) -> Text {
  cuts = cuts_for(design)
  var sizes = named.members(design, names).map(member => "{cuts[member]}")
  sizes.dedup()
  sizes.join(" ")
}

fn drawn_but_for(names: Str, design: Design, section: Section) -> List<Section> {
  with_section(design.drawn_sections(), named.members(design, names), section)
}

// Each rail is a simple beam with 50 N·m in the middle.
const loaded = "force 0 0 -4000 on front right back left; slim front right back left"

test "rails get the smallest stock section that carries their load" {
  // With the safety factor, 10x20 would be stressed to 150 MPa and 15x20 to all of the 100
  // that's allowed. 10x30 has only 67, but would roll over. 10x40 ties with 20x20, and is deeper.
  design = stool_with("{loaded}; stock 30 10 15 20 40 50")
  expect slimmed(stool_legs, design) == "30x30" and slimmed(stool_rails, design) == "10x40"
}

test "a size that's not on the list is never suggested, however well it would do" {
  expect slimmed("front", stool_with("{loaded}; stock 5 41")) == "20x40"
  expect slimmed("front", stool_with("{loaded.replace("4000", "1000")}; stock 19 41")) == "19x19"
}

test "a rail is slimmed to the size of a smaller one on its slim line" {
  unlike = stool.replace("front air 20x40", "front air 10x40")
  loads = "case a\nforce 0 0 -4000 on front right back left\n"
  design = reader.read_design("{unlike}{loads}stock 10 40\nslim front back")
  expect slimmed("front back", design) == "10x40"
}

test "a rail isn't slimmed if the last case would then fail" {
  lean = "case leaning; lean c d; force 0 0 -880 on left right"
  expect slimmed("front", stool_with("{loaded}; stock 19 20 40; {lean}")) == "20x40"
}

test "a rail isn't slimmed if the lighter chair would tip" {
  // The stool weighs 20.2 N, so it tips at 8.1 N. With 10x10 rails it would tip at 5.3 N.
  heavy = "{stool.replace(" air 2", " ash 2").replace(" air 3", " ash 3")}stock 10\n"
    + "slim front right back left\ncase nudge\n"
  expect slimmed("front", reader.read_design("{heavy}force 0 5 0 on left right")) == "10x10"
  expect slimmed("front", reader.read_design("{heavy}force 0 6 0 on left right")) == "20x40"
}

test "a slimmed stool passes, and no one group could use less wood" (seed: u32) {
  set_time_limit(120s)
  var rng = random.new(seed)
  stock = List.filled_by(3, _ => rng.between(8, 40))
  groups = ["front back", "left right", "leg-a leg-b leg-c leg-d"]
  design = stool_with(
    "force {rng.below(60)} {rng.below(60)} -{400 + rng.below(600)} on left front C;"
      + "stock {stock.map(size => "{size}").join(" ")}; slim {groups.join("; slim ")}"
  )

  frame = Frame.new(design)
  cuts = cuts_for(design)
  expect passes(design, frame, cuts)
  for group in design.slim_lines {
    expect group.all(member => cuts[member] == cuts[group[0]])
    (now, drawn) = (cuts[group[0]], design.members[group[0]].section)
    for width in stock.filter(size => size <= drawn.width) {
      for depth in stock.filter(
        size => size <= drawn.depth and width * size < now.width * now.depth
      ) {
        var other = copy cuts
        for member in group { other[member] = Section { width, depth } }
        expect not passes(design, frame, other)
      }
    }
  }
}

test "no chair that the textbook says would sway passes, as drawn or as cut" (seed: u32) {
  set_time_limit(120s)
  var rng = random.new(seed)
  stout = samples.swaying_chair(edit rng, 2)
  design = samples.redrawn(stout, samples.any_sections(edit rng, stout))
  if not passes(design, Frame.new(design), design.drawn_sections()) { return }
  for sections in [design.drawn_sections(), cuts_for(design)] {
    chair = samples.redrawn(design, sections)
    expect not chair.cases.any(case => textbook_floor.sways(chair, case, 0.995 * chair.safety))
  }
}

fn volume(design: Design, sections: [Section]) -> F64 {
  List.filled_by(sections.size, i => sections[i].area() * design.length_of(design.members[i])).sum()
}

test "no group whose members were drawn at different sizes could use less wood" (seed: u32) {
  set_time_limit(120s)
  var rng = random.new(seed), design = stool_with("weight {1 + rng.below(60)} on left right")
  design.stock = [rng.between(8, 20), rng.between(21, 30), rng.between(31, 40)]
  design.slim_lines =
    ["front back", "right left", stool_legs].map(names => named.members(design, names))
  for edit member in design.members {
    member.section = Section {
      width: design.stock[rng.below(3)],
      depth: design.stock[rng.below(3)],
    }
  }

  frame = Frame.new(design)
  if not passes(design, frame, design.drawn_sections()) { return }
  cuts = cuts_for(design)
  expect passes(design, frame, cuts)
  options = design.stock.flat_map(width => design.stock.map(depth => Section { width, depth }))
  for group in design.slim_lines {
    for option in options {
      other = with_section(cuts, group, option)
      if group.all(i => option.fits_in(design.members[i].section))
          and volume(design, other) < volume(design, cuts) {
        expect not passes(design, frame, other)
      }
    }
  }
}

test "the quick search chooses what the plain one does, on generated chairs" (seed: u32) {
  set_time_limit(120s)
  var rng = random.new(seed)
  design = samples.any_chair(edit rng, 2)
  frame = Frame.new(design)
  if not passes(design, frame, design.drawn_sections()) { return }
  expect search(design, frame, is_quick: true) == plain_slimming.slim(design, frame)
}

test "the quick search chooses what the plain one does, where swaying decides" (seed: u32) {
  set_time_limit(120s)
  var rng = random.new(seed)
  design = samples.swaying_chair(edit rng, 2)
  frame = Frame.new(design)
  if not passes(design, frame, design.drawn_sections()) { return }
  expect search(design, frame, is_quick: true) == plain_slimming.slim(design, frame)
}

test "a leg keeps room for its rails, and gets smaller again once they have" {
  stout = "{stout_stool}{sitting}slim leg-a leg-b leg-c leg-d\n"
  expect slimmed(stool_legs, reader.read_design(stout)) == "32x32"

  design = reader.read_design("{stout}slim front right back left")
  expect slimmed(stool_legs, design) == "24x24" and slimmed(stool_rails, design) == "20x45"
}

test "a host and its member can be on one slim line" {
  // Those legs' faces would be too small for the rail as it was drawn.
  lapped = plain_stool.replace("top-a:rail top-b:rail", "top-a:stub top-b:stub")
  stub = "joint stub size=22x60 moment=900 twist=900 pull=9000 shear=9000 tenon=10\n"
  design = reader.read_design("{stub}{lapped}case empty\nstock 12\nslim leg-a leg-b front")
  expect slimmed("leg-a leg-b front", design) == "12x12"
}

test "both searches choose what the plain one does, and every joint fits" (seed: u32) {
  set_time_limit(120s)
  var rng = random.new(seed)
  design = samples.tenoned_chair(edit rng, 1)
  (frame, drawn) = (Frame.new(design), design.drawn_sections())
  if not plain_joinery.fits(design, drawn) or not passes(design, frame, drawn) { return }
  expected = plain_slimming.slim(design, frame)
  for is_quick in [true, false] { expect search(design, frame, is_quick) == expected }
  expect plain_joinery.fits(design, cuts_for(design))
}

test "both searches choose what the plain one does, for the dining chair" {
  set_time_limit(120s)
  design = reader.read_design(samples.dining)
  frame = Frame.new(design)
  expected = plain_slimming.slim(design, frame)
  for is_quick in [true, false] { expect search(design, frame, is_quick) == expected }
}

test "a fifth foot that's a hair out of line gets the plain search's sizes" {
  set_time_limit(120s)
  var design = samples.five_footed(ahead: each(1e-5, 1e-9))
  design.stock = [11, 14, 24, 35, 68]
  frame = Frame.new(design)
  expect search(design, frame, is_quick: true) == plain_slimming.slim(design, frame)
}

test "a size that's within rounding of a limit is decided as the plain search decides it" {
  // That's the sag of a 20x30 rail with 1000 N on it.
  sag = 5.0 * 1000.0 * 6.4e7 / (384.0 * 5.4e8) + 50_000.0 / 450_000.0
  (factor, cut) = each((1.0 + 1e-10, "20x30"), (1.0 - 1e-10, "20x40"))
  design = stool_with("{loaded}; stock 20 30; bow-limit {sag * factor}")
  sections = search(design, Frame.new(design), is_quick: true)
  expect "{sections[named.member(design, "front")]}" == cut
  expect sections == plain_slimming.slim(design, Frame.new(design))
}

test "a group that's too large to screen gets the plain search's sizes" {
  set_time_limit(120s)
  var design = reader.read_design(samples.dining)
  design.cases.truncate(1)
  (design.slim_lines, design.stock) = ([List.filled_by(design.members.size, i => i)], [12, 22, 32])
  sections = search(design, Frame.new(design), is_quick: true)
  expect sections != design.drawn_sections()
  expect sections == plain_slimming.slim(design, Frame.new(design))
}

test "sizes that fail aren't confirmed" {
  design = stool_with("{loaded}; stock 10")
  thin = drawn_but_for("front", design, Section { width: 10, depth: 10 })
  expect confirm_cases(design, Frame.new(design), thin) is none
}

// Returns the rails' sizes, which need to be 10x40, as the first test here shows.
fn rails_settled_from(estimate: Section, stock: Str = "10 15 20 30 40") -> Text? {
  design = stool_with("{loaded}; stock {stock}")
  cut = try settle(design, Frame.new(design), drawn_but_for(stool_rails, design, estimate))
  named.members(design, stool_rails).map(rail => "{cut.sections[rail]}").join(" ")
}

test "the search starts over if the quick one's sizes fail, or if it finds none" {
  estimate = each(Section { width: 10, depth: 10 }, Section { width: 20, depth: 40 })
  expect rails_settled_from(estimate) == "10x40 10x40 10x40 10x40"
  expect rails_settled_from(estimate, stock: "10") is none
}

test "sizes from the quick search that pass are kept, with no second search" {
  expect rails_settled_from(Section { width: 15, depth: 40 }) == "15x40 15x40 15x40 15x40"
}

// These chairs are so near to what can't be solved accurately that the two solvers disagree.
test "sizes that only a full solve refuses are replaced by the plain search's" {
  set_time_limit(120s)
  var rng = random.new(each(38_299, 30_075))
  design = samples.touchy_chair(edit rng, 1)
  frame = Frame.new(design)
  expect passes(design, frame, design.drawn_sections())
  expect not passes(design, frame, search(design, frame, is_quick: true))
  expect cuts_for(design) == plain_slimming.slim(design, frame)
}

test "a size is refused for a case in any panel" {
  heavy_case = each(0, 3, 4, 8)
  var cases = "slim front; stock 10"
  for case in 0..9 {
    cases.add(
      "; case {case}; force 0 0 {if case == heavy_case { -1000 } else { -1 }} on front back"
    )
  }

  design = stool_with("force 0 0 -1 on A C; {cases}")
  thin = drawn_but_for("front", design, Section { width: 10, depth: 10 })
  expect assessment.refusing_panel(design, Frame.new(design), thin, each(0, 1, 2))
    == (heavy_case + 1) / 4
  expect assessment.refusing_panel(design, Frame.new(design), design.drawn_sections()) is none
}
