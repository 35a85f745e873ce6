// The whole job, from a design to its report.
import ./assessment
import ./cutting
import ./design { Design }
import ./frame { Frame }
import ./report
import ./slimming { Cut }

pub data Verdict { passes: Bool, text: Text }

spec fn passes_as_drawn(design: Design) -> Bool {
  frame = Frame.new(design) catch _ { return false }
  slimming.passes(design, frame, design.drawn_sections())
}

pub fn run(design: Design, every_case: Bool) -> Verdict {
  // The verdict is a pass just when the frame is stable, and passes every case as it was drawn.
  claim if succeeds { result.passes == passes_as_drawn(design) }

  frame = Frame.new(design) catch unstable {
    return Verdict { passes: false, text: "UNSTABLE: the frame can move freely, as {unstable}.\n" }
  }

  results = assessment.assess(design, frame, design.drawn_sections())
  analysis = report.analysis(design, results, every_case)
  if not assessment.all_pass(results) {
    failed = results.count(outcome => not outcome.passes())
    ending = "FAILS {failed} of {results.size.with_noun("case", "cases")} as drawn.\n"
    return Verdict { passes: false, text: analysis + ending }
  }

  cut = slimming.slim(design, frame) else Cut { sections: design.drawn_sections(), results }
  cutting_list = cutting.list(design, frame, cut)
  Verdict {
    passes: true,
    text: "{analysis}{cutting_list}PASSES every case, as drawn and as cut.\n",
  }
}
