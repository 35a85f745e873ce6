import random
import ./mistakes { Mistake }
import ./named
import ./plain_joinery
import ./reader
import ./samples { sitting, tenoned_stool }

fn drawn_lengths(member: Str, frame: Str) -> Lengths {
  design = reader.read_design(frame + sitting)
  lengths(design, design.drawn_sections())[named.member(design, member)]
}

test "a leg runs on by half of the deepest rail at its top, whichever comes first" {
  rail = each("front", "left")
  stool = tenoned_stool.replace("{rail} ash 22x60", "{rail} ash 22x70")
  expect drawn_lengths("leg-a", stool) == Lengths { shoulders: none, blank: 485.0 }
  expect drawn_lengths("leg-c", stool) == Lengths { shoulders: none, blank: 480.0 }
}

test "a member can have a tenon at one end, and be a host at the other" {
  // leg-a goes into the front rail's depth, and the left rail into its width.
  stool = tenoned_stool
    .replace("foot-a top-a", "foot-a top-a:rail")
    .replace("top-a:rail top-b:rail", "top-a top-b:rail")

  expect drawn_lengths("leg-a", stool) == Lengths { shoulders: 420.0, blank: 438.0 }
  expect drawn_lengths("front", stool) == Lengths { shoulders: 382.0, blank: 418.0 }
  expect drawn_lengths("left", stool) == Lengths { shoulders: 311.0, blank: 347.0 }
}

test "a member that's drawn with nothing between its shoulders is refused" {
  expect drawn_lengths(
    "front",
    tenoned_stool.replace("leg-a ash 36x36", "leg-a ash 763x36"),
  ).shoulders == 0.5
  width = each(764, 765, Int.max_value())
  expect drawn_lengths(
    "front",
    tenoned_stool.replace("leg-a ash 36x36", "leg-a ash {width}x36"),
  ) fails Mistake { problem: "front has nothing between its shoulders", .. }
}

test "a member is refused if its only tenon leaves all of it inside its host" {
  peg = "node tip -18 0 450\nmember peg ash 9x9 top-a:rail tip\n"
  expect drawn_lengths("peg", tenoned_stool + peg) fails Mistake {
    problem: "peg has nothing between its shoulders",
    ..,
  }
}

test "the lengths are those of the plain rules, on crooked chairs" (seed: u32) {
  var rng = random.new(seed)
  design = samples.tenoned_chair(edit rng, 1)
  sections = samples.any_sections(edit rng, design)
  for member, found in lengths(design, sections) {
    (shoulders, blank) = plain_joinery.lengths(design, sections, member)
    expect found.blank.is_near(blank, 1e-9) and (found.shoulders is none) == (shoulders is none)
    expect (found.shoulders else 0.0).is_near(shoulders else 0.0, 1e-9)
  }
}
