import random
import ../loading { Loading }
import ../samples
import ../solving { checks_if_standing, solution_of }

test "a member's usage is the worst that the report has for it and its joints" (seed: u32) {
  var rng = random.new(seed)
  design = samples.any_chair(edit rng, 1)
  expect_usages_of_report(edit rng, design)
}

test "the usage of an arch that may swing on its pins is the report's, where bow counts" (
  seed: u32,
) {
  var rng = random.new(seed)
  design = Design { ..samples.arched_chair(edit rng), bow_limit: 0.01 }
  expect_usages_of_report(edit rng, design)
}

fn expect_usages_of_report(edit rng: random.Rng, design: Design) {
  (frame, sections) = (Frame.new(design), samples.any_sections(edit rng, design))
  resized = samples.redrawn(design, sections)
  checks = checks_if_standing(resized) else return
  solution = solution_of(resized)
  loading = Loading.of(design, sections, design.cases[0]).in_chair_axes(solution.stance.tilt)
  moved: List<Block> = solution.movements.map(movement => {
    (shift, turn) = (Vecs.of(movement.shift, splat(1.0)), Vecs.of(movement.turn, splat(1.0)))
    [shift.x, shift.y, shift.z, turn.x, turn.y, turn.z]
  })

  for member, check in checks.sliding.members {
    var expected = check.usage
    for joint in checks.sliding.joints {
      if joint.member == member { expected = max(expected, joint.usage) }
    }

    (shape, load) = (Shape.of(sections[member]), Vecs.of(loading.along_members[member], splat(1.0)))
    found = of_piece(design, frame, Piece { member, shape, load }, moved, (_, _) => {}).worst.of[3]
    if check.limit == :bow and check.usage == expected and expected < notable {
      expect found < expected + 1e-8
    } else {
      expect found.is_near(expected, 1e-8 * max(expected, 1.0))
    }
  }
}
