import math { pi }
import random
import ./assessment
import ./named
import ./reader
import ./samples { stool }
import ./solving { solution_if_standing }
import ./textbook_floor

fn thrusts_in(design: Design) -> Thrusts? {
  assessment.thrusts_of(design, design.drawn_sections(), try solution_if_standing(design))
}

// Returns the multiple of the first case's loads at which the chair buckles, if it stands.
fn buckling_multiple(design: Design) -> F64? {
  frame = Frame.new(design)
  thrusts = try thrusts_in(design)
  var low = 1e-4, high = 1e6
  while high > low * 1.000001 {
    middle = (low * high).sqrt()
    if thrusts.buckle(frame, middle) { high = middle } else { low = middle }
  }

  low
}

fn multiple_for(text: Str) -> F64 {
  buckling_multiple(reader.read_design(text)) else panic("it stands")
}

fn expect_textbook_load(design: Design) {
  multiple = buckling_multiple(design) else return
  expect not textbook_floor.sways(design, design.cases[0], multiple * 0.995)
  expect textbook_floor.sways(design, design.cases[0], multiple * 1.005)
}

// The load on a leg of the stool at which it sways, under a top that can't bend.
const euler = pi * pi * 12_000.0 * 10.0.powi(4) / 12.0 / 1e6
const leg_load = euler / (1.0 + euler / 75_000.0)
const slab = stool.replace("air 20x40", "air 300x300").replace("30x30", "10x10")

test "under a stiff top, legs that are free to turn sway at Euler's load" {
  multiple = multiple_for("{slab}case a\nforce 0 0 -400 on A B C D")
  expect (multiple * 100.0 / leg_load).is_near(1.0, 1e-3)
}

test "under thin rails, stiff legs sway when the rails can't keep them upright" {
  thin = stool.replace("30x30", "90x90").replace("air 20x40", "air 8x8")

  // Each rail is bent into an S, which takes 6EI/L at each end, less what shear gives.
  at_end = 6.0 * 1000.0 * 8.0.powi(4) / 400.0 / (1.0 + 16.0 * 64.0 / 1.6e5)
  multiple = multiple_for("{thin}case a\nforce 0 0 -400 on A B C D")
  expect (multiple * 100.0 * 500.0 / at_end).is_near(1.0, 1e-3)
}

test "a foot that has lifted doesn't hold the frame" {
  design = reader.read_design("{slab}case a\nforce 0 0 -100 on A\nforce 0 0 -900 on C")
  expect thrusts_in(design)?.held_feet == named.nodes(design, "b c d")
}

test "in a lean, turning about the two feet isn't swaying, however light the load" {
  // The stool sways by twisting, with one back leg falling forward and the other backward.
  design = samples.stool_with("lean c d; weight 100 on A B C D")
  expect_textbook_load(design)
  expect buckling_multiple(design) is some(multiple) and 1.9 < multiple < 2.0
  expect multiple_for("{stool}case a\nlean c d\n{each("", "weight 1e-9 on A B C D")}") > 9e5
}

test "rocking on two opposite feet, or on one in the middle, isn't swaying" {
  post = stool.replace("A:glue B:glue", "A:glue B:glue\nnode e 200 200 0\nnode E 200 200 500")
    + "member post air 30x30 e E\nmember across air 20x40 A:glue E:glue\nmember over air 20x40 E:glue C:glue\n"
  (loads, feet) = each(
    ("{stool}case a\nforce 0 0 -1000 on A C\nforce 0 0 100 on B D", "a c"),
    ("{post}case a\nforce 0 0 -1000 on E\nforce 0 0 100 on A B C D", "e"),
  )

  design = reader.read_design(loads)
  expect thrusts_in(design)?.held_feet == named.nodes(design, feet)
  expect 5.0 < multiple_for(loads) < 50.0
}

test "a crooked chair buckles at the textbook's load, standing or leaning" (seed: u32) {
  set_time_limit(120s)
  var rng = random.new(seed)
  design = samples.any_chair(edit rng, 1)
  expect_textbook_load(samples.redrawn(design, samples.any_sections(edit rng, design)))
}

test "a margin is one less the safety factor over the buckling multiple, rounded down" (seed: u32) {
  set_time_limit(120s)
  var rng = random.new(seed)
  design = samples.swaying_chair(edit rng, 1)
  (frame, multiple) = (Frame.new(design), buckling_multiple(design) else return)
  thrusts = thrusts_in(design) else panic("it stands")
  percent = [99, 18, 0, -1, -26, -4999][rng.below(6)]
  safety = multiple * (1.0 - (F64(percent) + 0.1 + 0.8 * rng.float()) / 100.0)
  expect thrusts.margin(frame, safety, above: max(percent + 1 + rng.below(100 - percent), 0))
    == percent
}
