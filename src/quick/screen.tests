import random
import ../frame { Frame }
import ../named
import ../reader
import ../samples
import ../solving
import ../strength { Strengths }
import ../timber { with_section }

test "a member's usage is the one that a report finds, to within the error allowed" (seed: u32) {
  set_time_limit(120s)
  expect_usages_of_report(seed)
}

test "a usage is the report's when the floor's forces take many rounds to settle" {
  expect_usages_of_report(3_657_889_132)
}

test "a usage is the report's when the stiffness changes a millionfold" {
  expect_usages_of_report(64)
}

test "a usage is the report's when the feet are far from a circle, and resist a twist" (seed: u32) {
  set_time_limit(120s)
  expect_usages_of_report(seed, is_awkward: true)
}

test "nothing is ruled out from a chair whose shares didn't settle" {
  expect_usages_of_report(1_963_962_582, is_awkward: true)
}

fn expect_usages_of_report(seed: u32, is_awkward: Bool = false) {
  var rng = random.new(seed)
  design = if is_awkward {
    samples.awkward_chair(edit rng, 1)
  } else {
    samples.any_chair(edit rng, 1)
  }

  frame = Frame.new(design)
  model = Model.new(design, frame)
  sections = samples.any_sections(edit rng, design)
  chair = model.chair(sections) else panic("the stool is sound")
  var judge = estimate.Judge.new(model)
  judgment = judge.judge(model, chair)
  if judgment.verdict is :has(Weakness { member: none, .. }) { return }

  group = design.slim_lines[rng.below(design.slim_lines.size)]
  influence = Influence.new(model, chair, group, [])
  var screen = Screen.new(model, chair, judgment.rounding, influence), batch = Batch.new(model)
  screen.watch(Weakness { case: 0, member: none })
  any = Section { width: rng.between(3, 45), depth: rng.between(3, 60) }
  option = if rng.chance(0.1) { sections[group[0]] } else { any }
  resized = samples.redrawn(design, with_section(sections, group, option))
  checks = solving.checks_if_standing(resized) else {
    expect screen.first_left([option], edit batch) is none
    return
  }

  batch.fit(screen.influence)
  batch.factor(screen, [any, option])
  watch = screen.watches[0]
  stance = watch.loads.stance(frame, screen.weight.at(batch.shape.area()))
  batch.solve(screen, watch, stance)

  // A hard twist can keep the shares from settling in time. Then nothing may be ruled out.
  if is_awkward and (judgment.rounding.is_nan() or not batch.floor.force(0).lane(1).is_finite()) {
    for member in 0..sections.size { screen.watch(Weakness { case: 0, member }) }
    expect screen.first_left([option], edit batch) == 0
    return
  }

  expect_usages(screen, stance, checks.sliding, edit batch)
  if checks.held is some(held) and (batch.hold(screen, watch, lane: 1) >> 1) & 1 == 1 {
    expect_usages(screen, stance, held, edit batch)
  }
}

// Looks at the second lane.
fn expect_usages(screen: Screen, stance: Stance, strengths: Strengths, edit batch: Batch) {
  watch = screen.watches[0]
  for member, check in strengths.members {
    var at_joints = 0.0
    for joint in strengths.joints {
      if joint.member == member { at_joints = max(at_joints, joint.usage) }
    }

    expected = max(check.usage, at_joints)
    found = batch.usage(screen, watch, stance, member, :whole)
    allowed = (found.per_newton * stance.heft * batch.contrast(screen)).of[1] * screen.rounding
    error = min(allowed, 1e-4 * max(expected, 1.0))
    expect found.worst.of[1] < expected + error
    expect batch.usage(screen, watch, stance, member, :joints).worst.of[1].is_near(at_joints, error)

    // Only a bow that's well within its limit may be left out.
    expect found.worst.of[1] > expected - error or (check.limit == :bow and expected < 0.9)
  }
}

test "sizes that only fail with the feet held are ruled out, once that's watched for" {
  // The front rail's joints need it to be 16x32.
  design =
    reader.read_design("{samples.plain_stool}case sitting\nweight 56 on front\nweight 54 on back")
  frame = Frame.new(design)
  model = Model.new(design, frame)
  chair = model.chair(design.drawn_sections()) else panic("the stool is sound")
  front = named.member(design, "front")
  influence = Influence.new(model, chair, named.members(design, samples.stool_rails), [])
  var screen = Screen.new(model, chair, 1e-11, influence), batch = Batch.new(model)
  options = List.filled_by(6, i => Section { width: 16, depth: 16 + 4 * i })
  screen.watch(Weakness { case: 0, member: front })
  expect screen.first_left(options, edit batch) == 0
  screen.watch(Weakness { case: 0, member: front, feet: :held })
  expect screen.first_left(options, edit batch) == 4
}
