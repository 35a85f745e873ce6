// The whole job, from a design to its report.
import ./assessment
import ./design { Design }
import ./frame { Frame }
import ./report

pub data Verdict { passes: Bool, text: Text }

pub fn run(design: Design, every_case: Bool) -> Verdict {
  frame = Frame.new(design) catch unstable {
    return Verdict { passes: false, text: "UNSTABLE: the frame can move freely, as {unstable}.\n" }
  }

  results = assessment.assess(design, frame, design.drawn_sections())
  analysis = report.analysis(design, results, every_case)
  if not assessment.all_pass(results) {
    failed = results.count(outcome => not outcome.passes())
    ending = "FAILS {failed} of {results.size.with_noun("case", "cases")} as drawn.\n"
    return Verdict { passes: false, text: analysis + ending }
  }

  Verdict { passes: true, text: analysis + "PASSES every case.\n" }
}
