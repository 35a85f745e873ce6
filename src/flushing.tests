import ./assessment
import ./reader
import ./samples { pushed_stool, tenoned_stool }

fn as_slimmed(design: Design, frame: Frame) -> Cut {
  drawn = design.drawn_sections()
  slimming.slim(design, frame)
    else Cut { sections: drawn, results: assessment.assess(design, frame, drawn) }
}

// Returns a stool's sizes to cut. A semicolon starts a new line.
fn cuts(stool: Str) -> List<Text> {
  design = reader.read_design(stool.replace(";", "\n"))
  frame = Frame.new(design)
  flush(design, frame, as_slimmed(design, frame)).sections.map(section => "{section}")
}

// They're in the order front, right, back, left.
fn rails(stool: Str) -> Text { cuts(stool)[4..].join(" ") }

// This stool has no load, so each rail gets the smallest size in stock.
const unloaded = tenoned_stool.replace(" tenon=18", "") + "case empty;"

test "a line is passed over if it's deeper than one of its members was drawn" {
  (depth, expected) = each((60, "16x60 22x60 22x60 22x60"), (59, "16x16 22x60 22x60 22x60"))
  stool = unloaded.replace("front ash 22x60", "front ash 22x{depth}")
  expect rails("{stool}stock 16 60; slim front; flush front back") == expected
}

test "so is one that would give a member a depth that's not in stock" {
  expect rails("{unloaded}stock 16 59 61; slim front; flush front back")
    == "16x16 22x60 22x60 22x60"
}

test "but a member can go back to just the size that it was drawn" {
  expect rails("{unloaded}stock 22; slim front left; flush front left back")
    == "22x60 22x60 22x60 22x60"
}

// Each of its rails is slimmed separately.
fn pushed_by(newtons: Int) -> Text {
  pushed_stool
    .replace("slim left right", "slim left; slim right")
    .replace("force 120", "force {newtons}")
}

test "a line is passed over if its deeper rail would overload a joint, and the next is taken" {
  expect rails(pushed_by(140)) == "16x44 16x20 16x32 16x20"
  expect rails("{pushed_by(140)}flush front left; flush back right") == "16x44 16x32 16x32 16x20"
}

// Its front rail lies flat, so that rail's depth is across the faces of leg-a and leg-b.
const flat_fronted = unloaded
    .replace("shear=6000", "shear=6000 tenon=8")
    .replace("22x60 top-a:rail top-b:rail", "22x36 top-a:rail top-b:rail deep=y")
    .replace("back ash 22x60", "back ash 22x32")
  + "stock 22 32; slim front; slim leg-a leg-b;"

test "a line is passed over if a deeper rail wouldn't fit in its host" {
  expect cuts("{flat_fronted}flush front back") == cuts(flat_fronted)
  expect cuts("{flat_fronted.replace("slim leg-a leg-b", "")}flush front back")[4] == "22x32"
}
