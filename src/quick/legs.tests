import random
import ../frame { Frame }
import ../named
import ../samples
import ../solving { checks_if_standing, solution_of }

test "a stool's legs are ruled out below Euler's load" {
  // Each has 1000 N on it, so with the safety factor it needs a second moment of 16,887 mm⁴.
  design =
    samples.stool_with("force 0 0 -1 on A C; case b; force 0 0 -4000 on front right back left")
  frame = Frame.new(design)
  model = Model.new(design, frame)
  chair = model.chair(design.drawn_sections()) else panic("the stool is sound")
  sections = List.filled_by(12, i => Section { width: 20, depth: 18 + i })
  expect strong_enough(model, chair, named.members(design, samples.stool_legs), sections)
    == sections[8..]
  expect strong_enough(model, chair, named.members(design, "leg-a leg-b"), sections)
    == sections[8..]

  // Balance doesn't say that any one leg has to carry anything.
  expect strong_enough(model, chair, named.members(design, "leg-a front"), sections) == sections
}

test "some leg's usage is at least what balance alone says" (seed: u32) {
  var rng = random.new(seed)
  design = samples.any_chair(edit rng, 1)
  frame = Frame.new(design)
  model = Model.new(design, frame)
  members = design.slim_lines[named.slim_line(design, "leg0")].filter(_ => rng.chance(0.8))
  section = Section { width: rng.between(5, 20), depth: rng.between(5, 45) }
  sections = timber.with_section(design.drawn_sections(), members, section)
  resized = samples.redrawn(design, sections)
  checks = checks_if_standing(resized) else return
  solution = solution_of(resized)

  cases = model.panels[0]
  stance = cases.stance(frame, model.own_weight(sections.map(each => splat(each.area()))))
  least = least_usage(model, legs_among(model, members), Shape.of(section), cases, stance).of[0]
  var worst = 0.0
  for member in members {
    rate = usage.column_rate(design, frame, member, Shape.of(section)).of[0] * design.safety
    worst = max(worst, -solution.forces[frame.first_spans[member]].tension.start * rate)
  }

  expect least <= worst
    and (worst == 0.0 or members.any(member => checks.sliding.members[member].usage >= worst))
}
