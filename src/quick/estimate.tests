import random
import ../assessment { CaseResult }
import ../design { Design }
import ../frame { Frame }
import ../reader
import ../samples { stool, stool_with }
import ../strength { Strengths }
import ../timber { Section }

fn verdict_on(design: Design, sections: [Section]) -> Verdict {
  frame = Frame.new(design)
  model = Model.new(design, frame)
  var judge = Judge.new(model)
  judge.judge(model, model.chair(sections) else return :unsure).verdict
}

fn shows(outcome: CaseResult, weakness: Weakness) -> Bool {
  :stands(checks) = outcome else return weakness.member is none
  member = weakness.member else return false

  // A report doesn't hold the feet in a case that has already failed.
  on_floor = if weakness.feet is :held { checks.held } else { checks.sliding }
  Strengths { members, joints } = on_floor else return not outcome.passes()
  members[member].usage > 1.0 or joints.any(joint => joint.member == member and joint.usage > 1.0)
}

test "the verdict is the report's, and a weakness is one that the report shows" (seed: u32) {
  set_time_limit(120s)
  var rng = random.new(seed)
  design = samples.any_chair(edit rng, if seed % 8 == 7 { 9 } else { 2 })
  expect_verdict_of_report(design, samples.any_sections(edit rng, design))
}

test "the verdict on a chair that may sway is the report's" (seed: u32) {
  set_time_limit(120s)
  var rng = random.new(seed)
  design = samples.swaying_chair(edit rng, if seed % 8 == 7 { 9 } else { 2 })
  expect_verdict_of_report(design, samples.any_sections(edit rng, design))
}

fn expect_verdict_of_report(design: Design, sections: [Section]) {
  results = assessment.assess(design, Frame.new(design), sections)
  match verdict_on(design, sections) {
    :passes => expect assessment.all_pass(results)
    :has(weakness) => expect shows(results[weakness.case], weakness)
    :sways(case) => expect results[case] is :stands(checks) and checks.sways
    :unsure => {}
  }
}

fn as_drawn(design: Design) -> Verdict { verdict_on(design, design.drawn_sections()) }

test "an estimate is only unsure very near a limit" {
  // That's the sag of a rail with 1000 N on it.
  sag = 5.0 * 1000.0 * 6.4e7 / (384.0 * 1.28e9) + 50_000.0 / 600_000.0
  loads = "force 0 0 -4000 on front right back left"
  expect as_drawn(stool_with("{loads}; bow-limit {sag * 1.001}")) == :passes
  expect as_drawn(stool_with("{loads}; bow-limit {sag}")) == :unsure
  expect as_drawn(stool_with("{loads}; bow-limit {sag * 0.999}")) is :has(_)
  expect as_drawn(reader.read_design(samples.dining)) == :passes
}

test "an estimate finds the one case that sways, in whichever panel" {
  heavy_case = each(0, 7, 8, 70)
  var cases = ""
  for case in 0..72 {
    cases.add("case {case}\nweight {if case == heavy_case { 150 } else { 9 }} on A B C D\n")
  }

  expect as_drawn(reader.read_design(stool.replace("air 20x40", "air 12x12") + cases))
    == :sways(heavy_case)
  expect as_drawn(reader.read_design(stool.replace("air 20x40", "air 8x16") + cases)) == :passes
}

test "a chair that can't be solved accurately doesn't pass" {
  stone = "wood stone elasticity=1e17 rigidity=1e16 bending=99 crushing=99 shear=99 density=1\n"
  design = reader.read_design(
    stone + stool.replace("air 30x30", "stone 30x30") + "case a\nweight 50 on front back"
  )
  expect assessment.assess(design, Frame.new(design), design.drawn_sections()) fails _
  expect as_drawn(design) == :unsure
}
