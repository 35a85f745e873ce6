// The whole job, from a design to its report.
import ./assessment { CaseResult }
import ./cutting
import ./design { Design }
import ./frame { Frame }
import ./report
import ./slimming { Cut }

pub data Verdict { passes: Bool, text: Text }

spec fn passes_as_drawn(design: Design) -> Bool {
  frame = Frame.new(design) catch _ { return false }
  slimming.passes(design, frame, design.drawn_sections())
}

pub fn run(design: Design, every_case: Bool) -> Verdict {
  // The verdict is a pass just when the frame is stable, and passes every case as it was drawn.
  claim if succeeds { result.passes == passes_as_drawn(design) }

  // Then the report's last line says so.
  claim if succeeds and result.passes {
    result.text.ends_with("PASSES every case, as drawn and as cut.\n")
  }

  // A frame that can move freely gets one sentence, with no margins and no cutting list.
  claim if Frame.new(design) fails reason {
    succeeds and result.text == "UNSTABLE: the frame can move freely, as {reason}.\n"
  }

  // Any other's report begins with the results for the drawn sizes. One that fails ends with a
  // count of the cases that do, and has no cutting list.
  claim if succeeds and Frame.new(design) returns frame {
    results = assessment.assess(design, frame, design.drawn_sections())
    analysis = report.analysis(design, frame, results, every_case)
    if result.passes {
      result.text.starts_with(analysis)
    } else {
      result.text == analysis + failure(results)
    }
  }

  claim if succeeds and result.passes {
    any cutting.list(_, _, _) returned list { result.text.contains(list) }
  }

  frame = Frame.new(design) catch unstable {
    return Verdict { passes: false, text: "UNSTABLE: the frame can move freely, as {unstable}.\n" }
  }

  results = assessment.assess(design, frame, design.drawn_sections())
  analysis = report.analysis(design, frame, results, every_case)
  if not assessment.all_pass(results) {
    return Verdict { passes: false, text: analysis + failure(results) }
  }

  cut = slimming.slim(design, frame) else Cut { sections: design.drawn_sections(), results }
  cutting_list = cutting.list(design, frame, cut)
  text = "{analysis}{cutting_list}PASSES every case, as drawn and as cut.\n"
  prove text.contains(cutting_list)
  Verdict { passes: true, text }
}

fn failure(results: [CaseResult]) -> Text {
  claim result.starts_with("FAILS {results.count(outcome => not assessment.is_sound(outcome))} of ")

  failed = results.count(outcome => not outcome.passes())
  "FAILS {failed} of {results.size.with_noun("case", "cases")} as drawn.\n"
}
