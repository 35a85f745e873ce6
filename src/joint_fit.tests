import random
import ./plain_joinery
import ./reader
import ./samples { sitting, tenoned_stool }

// Describes the misfits at top-a, where the front and the left rail enter a leg of this size.
fn misfits_with(leg: Str, front: Str, left: Str = "") -> Text {
  ratings = "size=9x9 twist=1 pull=1 shear=1"
  design = reader.read_design(
    "pin first {ratings} {front}\npin second {ratings} {left}\n"
      + tenoned_stool
        .replace("leg-a ash 36x36", "leg-a ash {leg}")
        .replace("top-a:rail top-b", "top-a:first top-b")
        .replace("top-a:rail", "top-a:second")
      + sitting
  )

  misfits(design, design.drawn_sections())
    .map(it => "{design.members[it.piece].name} {it.needs.width}x{it.needs.depth}")
    .join(", ")
}

test "a member has to be its least size both ways, tenon or not" {
  expect misfits_with("9x9", "least=22x60") == ""
  expect misfits_with("9x9", "least=23x50") == "front 23x60"
  expect misfits_with("9x9", "least=20x61") == "front 22x61"
  expect misfits_with("9x9", "least=60x22") == "front 60x60"
}

test "a host needs room for the tenon and its wall, and a face as large as the member" {
  expect misfits_with("26x22", "tenon=20 wall=6") == ""
  expect misfits_with("25x30", "tenon=20 wall=6") == "leg-a 26x30"
  expect misfits_with("30x21", "tenon=20 wall=6") == "leg-a 30x22"
  expect misfits_with("20x22", "tenon=20") == ""
}

test "tenons that meet each need twice their own length, or their wall if that's more" {
  expect misfits_with("40x30", "tenon=20", "tenon=15") == ""
  expect misfits_with("39x29", "tenon=20", "tenon=15") == "leg-a 40x29, leg-a 39x30"
  expect misfits_with("40x30", "tenon=20 wall=21", "tenon=15 wall=15") == "leg-a 41x30"
}

test "a member comes before its host, whose face is set against the member as it's drawn" {
  expect misfits_with("20x20", "tenon=20 least=25x60") == "front 25x60, leg-a 20x22"
}

test "the largest figures don't overflow" {
  most = Int.max_value()
  expect misfits_with("36x36", "tenon={most} wall={most}", "tenon={most}")
    == "leg-a 18446744073709551614x36, leg-a 36x18446744073709551614"
}

test "a piece is listed just when the plain rules say so, with the least size that suits" (
  seed: u32,
) {
  var rng = random.new(seed)
  design = samples.tenoned_chair(edit rng, 1)
  sections = if rng.chance(0.5) {
    design.drawn_sections()
  } else {
    samples.any_sections(edit rng, design)
  }

  var expected = List<Misfit>()
  for end in plain_joinery.ends(design) {
    for piece in [end.member, end.host] {
      var needs = copy sections[piece]
      while not end.suits(piece, Section { ..needs, depth: 999 }, sections) { needs.width += 1 }
      while not end.suits(piece, needs, sections) { needs.depth += 1 }
      if needs == sections[piece] { continue }
      expected.push(Misfit {
        member: end.member,
        node: end.node,
        piece,
        needs: Needs { width: needs.width, depth: needs.depth },
      })
    }
  }

  expect misfits(design, sections) == expected
  expect all_fit(design, sections) == expected.is_empty()
}
