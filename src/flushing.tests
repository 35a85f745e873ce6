import random
import ./assessment
import ./cutting
import ./mechanics { vec }
import ./named
import ./plain_joinery
import ./samples { plain_stool, pushed_stool, read_chair, stool_jointed, stool_legs, stool_rails }
import ./textbook
import ./textbook_floor

fn as_slimmed(design: Design, frame: Frame) -> Cut {
  drawn = design.drawn_sections()
  slimming.slim(design, frame)
    else Cut { sections: drawn, results: assessment.assess(design, frame, drawn) }
}

const every_member = "{stool_legs} {stool_rails}"

// Returns the sizes to cut for these members of a stool.
fn cuts(stool: Str, names: Str = every_member) -> Text {
  design = read_chair(stool)
  frame = Frame.new(design)
  sections = flush(design, frame, as_slimmed(design, frame)).sections
  named.members(design, names).map(member => "{sections[member]}").join(" ")
}

// They're in the order front, right, back, left.
fn rails(stool: Str) -> Text { cuts(stool, stool_rails) }

// This stool has no load, so each rail gets the smallest size in stock.
const unloaded = plain_stool + "case empty;"

test "a line is passed over if it's deeper than one of its members was drawn" {
  (depth, expected) = each((60, "16x60 22x60 22x60 22x60"), (59, "16x16 22x60 22x60 22x60"))
  stool = unloaded.replace("front ash 22x60", "front ash 22x{depth}")
  expect rails("{stool}stock 16 60; slim front; flush front back") == expected
}

test "a line is passed over if it would give a member a depth that's not in stock" {
  expect rails("{unloaded}stock 16 59 61; slim front; flush front back")
    == "16x16 22x60 22x60 22x60"
}

test "a line can put a member back to its drawn size, though that's not in stock" {
  expect rails("{unloaded}stock 22; slim front left; flush front left back")
    == "22x60 22x60 22x60 22x60"
}

// Each of its rails is slimmed separately.
fn pushed_by(newtons: Int) -> Text {
  pushed_stool
    .replace("slim left right", "slim left; slim right")
    .replace("force 120", "force {newtons}")
}

test "a line is passed over if its deeper rail would overload a joint, and the next is taken" {
  expect rails(pushed_by(170)) == "16x44 16x28 20x32 20x32"
  expect rails("{pushed_by(170)}flush right back; flush left leg-a") == "16x44 16x28 20x32 20x36"
}

// Its front rail lies flat, so that rail's depth is across the faces of leg-a and leg-b.
const flat_fronted = stool_jointed("tenon=8")
    .replace("22x60 top-a:rail top-b:rail", "22x36 top-a:rail top-b:rail deep=y")
    .replace("back ash 22x60", "back ash 22x32")
  + "case empty; stock 22 32; slim front; slim leg-a leg-b;"

test "a line is passed over if a deeper rail wouldn't fit in its host" {
  expect cuts("{flat_fronted}flush front back") == cuts(flat_fronted)
  expect cuts("{flat_fronted.replace("slim leg-a leg-b", "")}flush front back", "front") == "22x32"
}

test "two lines that pass together are both taken, though one would fail alone" {
  expect rails("{pushed_by(170)}flush back right") == "16x44 16x28 20x32 20x32"
  lines = each("flush front left; flush back right", "flush back right; flush front left")
  expect rails(pushed_by(170) + lines) == "16x44 16x32 20x32 20x44"
}

test "of two lines that only fail together, the earlier is taken" {
  stool = "{pushed_by(110)}slim leg-a; slim leg-b; slim leg-c; slim leg-d;"
  (one, other) = ("flush front leg-d;", "flush back leg-a;")
  (earlier, later) = each((one, other), (other, one))
  expect cuts(stool + earlier) != cuts(stool)
  expect cuts(stool + earlier + later) == cuts(stool + earlier)
}

test "a line is taken once a later one has made room for it, though a third can't be" {
  stool = flat_fronted
      .replace("22x60 top-b:rail top-c:rail", "22x36 top-b:rail top-c:rail deep=x")
      .replace("left ash 22x60", "left ash 22x32")
      .replace("leg-d ash 36x36", "leg-d ash 36x32")
    + "slim right; flush front back; flush right left; flush leg-a leg-b leg-d"
  expect cuts(stool) == "22x32 22x32 36x36 36x32 22x32 22x22 22x32 22x32"
}

// Deals the slim lines, and the members that are on none, into three flush lines.
fn any_lines(edit rng: random.Rng, design: Design) -> List<List<Size>> {
  var parts = copy design.slim_lines, lines = List.filled(3, List<Size>())
  for i in 0..design.members.size {
    if not parts.any(part => part.has(i)) and rng.chance(0.3) { parts.push([i]) }
  }

  for part in parts { lines[rng.below(3)].extend(part) }
  lines.filter(line => line.size >= 2)
}

// This is the rule as README.md first gives it, with no thought for what the chair can take.
fn plainly_flush(sections: [Section], lines: [List<Size>]) -> List<Section> {
  List.filled_by(sections.size, i => {
    line = lines.first_where(line => line.has(i)) else return sections[i]
    depths = line.map(member => sections[member].depth).sorted()
    Section { width: sections[i].width, depth: depths[depths.size - 1] }
  })
}

fn keeps_every_rule(design: Design, frame: Frame, sections: [Section]) -> Bool {
  for i, section in sections {
    drawn = design.members[i].section
    is_stock = design.stock.has(section.width) and design.stock.has(section.depth)
    if not section.fits_in(drawn) or (section != drawn and not is_stock) { return false }
  }

  plain_joinery.fits(design, sections) and slimming.passes(design, frame, sections)
}

// The lines that the cutting list doesn't name are flush, and no other could have been too.
fn try_any_lines(edit rng: random.Rng, take design: Design) {
  (frame, drawn) = (Frame.new(design), design.drawn_sections())
  if not keeps_every_rule(design, frame, drawn) { return }
  slimmed = as_slimmed(design, frame)
  for _ in 0..5 {
    design.flush_lines = any_lines(edit rng, design)
    cut = flush(design, frame, slimmed)
    expect keeps_every_rule(design, frame, cut.sections)

    (lines, text) = (copy design.flush_lines, cutting.list(design, frame, cut, was_slimmed: true))
    taken = lines.filter(line => {
      names = line.map(i => design.members[i].name).join(" ")
      not text.contains("  Not made flush: {names}\n")
    })

    expect cut.sections == plainly_flush(slimmed.sections, taken)
    for line in lines.filter(line => not taken.has(line)) {
      for more in [taken + [line], lines] {
        expect not keeps_every_rule(design, frame, plainly_flush(slimmed.sections, more))
      }
    }
  }
}

test "on crooked chairs, a line is made flush unless that would break a rule" (seed: u32) {
  set_time_limit(120s)
  var rng = random.new(seed)
  design = samples.tenoned_chair(edit rng, 1)
  try_any_lines(edit rng, design)
}

// Their joints have so little to spare that a deeper rail often overloads one.
test "on closely slimmed stools, a line is made flush unless that would break a rule" (seed: u32) {
  set_time_limit(120s)
  var rng = random.new(seed)
  stool = "{pushed_by(rng.between(20, 300))}slim leg-a; slim leg-b; slim leg-c; slim leg-d"
  try_any_lines(edit rng, read_chair(stool))
}

test "adding a line after the others never costs one that was flush without it" (seed: u32) {
  set_time_limit(120s)
  var rng = random.new(seed), members = List<Size>.filled_by(8, i => i)
  stool = "{pushed_by(rng.between(50, 150))}slim leg-a; slim leg-b; slim leg-c; slim leg-d"
  var design = read_chair(stool)
  frame = Frame.new(design)
  slimmed = as_slimmed(design, frame)
  for _ in 0..20 {
    rng.shuffle(edit members)
    design.flush_lines = []
    var were_flush = List<List<Size>>()
    for pair in members.chunks(2) {
      design.flush_lines.push(pair)
      sections = flush(design, frame, slimmed).sections
      are_flush =
        design.flush_lines.filter(line => sections[line[0]].depth == sections[line[1]].depth)
      expect were_flush.all(line => are_flush.has(line))
      were_flush = are_flush
    }
  }
}

// The sizes that are tried are those that a maker could be told pass: as drawn, slimmed and flush.
fn expect_sound_with_feet_held(edit rng: random.Rng, take design: Design) {
  (frame, drawn) = (Frame.new(design), design.drawn_sections())
  if not slimming.passes(design, frame, drawn) { return }
  design.flush_lines = any_lines(edit rng, design)
  slimmed = as_slimmed(design, frame)
  for sections in [drawn, slimmed.sections, flush(design, frame, slimmed).sections] {
    chair = samples.redrawn(design, sections)
    for case in chair.cases {
      floor = (textbook_floor.answer(chair, case) else panic("it stands")).floor
      held = textbook_floor.held_end_forces(chair, case, floor)
      expect textbook.usage_at_ends(chair, held) < 1.00001
    }
  }
}

test "no crooked chair passes that the textbook overloads with its feet held" (seed: u32) {
  set_time_limit(120s)
  var rng = random.new(seed)
  design = samples.any_chair(edit rng, 1, most_legs: 4)
  expect_sound_with_feet_held(edit rng, design)
}

test "no splayed stool passes that the textbook overloads with its feet held" (seed: u32) {
  set_time_limit(120s)
  var rng = random.new(seed)
  stool = "{pushed_by(rng.below(100))}{if rng.chance(0.3) { "lean foot-c foot-d" } else { "" }}"
  var design = read_chair(stool)
  for edit node in design.nodes {
    if node.is_foot() { node.at += vec(rng.normal(), rng.normal(), 0.0) * 20.0 }
  }

  expect_sound_with_feet_held(edit rng, design)
}
