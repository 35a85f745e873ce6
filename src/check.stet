// The whole job, from a design to its report.
import ./assessment { CaseResult }
import ./cutting
import ./design { Design }
import ./flushing
import ./frame { Frame }
import ./joint_fit
import ./report
import ./slimming { Cut }

pub data Verdict { passes: Bool, text: Text }

spec fn passes_as_drawn(design: Design) -> Bool {
  frame = Frame.new(design) catch _ { return false }
  slimming.passes(design, frame, design.drawn_sections())
    and joint_fit.every_joint_fits(design, design.drawn_sections())
}

pub fn run(design: Design, every_case: Bool) -> Verdict {
  // The verdict is a pass just when the frame is stable, and as it was drawn it passes every case
  // and every joint fits.
  claim if succeeds { result.passes == passes_as_drawn(design) }

  // Then the report's last line says so.
  claim if succeeds and result.passes {
    result.text.ends_with("PASSES every case, as drawn and as cut.\n")
  }

  // A frame that can move freely gets one sentence, with no margins and no cutting list.
  claim if Frame.new(design) fails reason {
    succeeds and result.text == "UNSTABLE: the frame can move freely, as {reason}.\n"
  }

  // Any other's report begins with the results for the drawn sizes. One that fails ends with the
  // joints that don't fit and the reason that it fails, and has no cutting list.
  claim if succeeds and Frame.new(design) returns frame {
    results = assessment.assess(design, frame, design.drawn_sections())
    analysis = report.analysis(design, frame, results, every_case)
    if result.passes {
      result.text.starts_with(analysis)
    } else {
      misfits = joint_fit.misfits(design, design.drawn_sections())
      result.text == analysis + report.misfit_table(design, misfits) + failure(results)
    }
  }

  claim if succeeds and result.passes {
    any cutting.list(_, _, _, _) returned list { result.text.contains(list) }
  }

  frame = Frame.new(design) catch unstable {
    return Verdict { passes: false, text: "UNSTABLE: the frame can move freely, as {unstable}.\n" }
  }

  results = assessment.assess(design, frame, design.drawn_sections())
  analysis = report.analysis(design, frame, results, every_case)
  misfits = joint_fit.misfits(design, design.drawn_sections())
  if not assessment.all_pass(results) or not misfits.is_empty() {
    text = analysis + report.misfit_table(design, misfits) + failure(results)
    return Verdict { passes: false, text }
  }

  slimmer = slimming.slim(design, frame)
  was_slimmed = slimmer is not none
  cut = slimmer else Cut { sections: design.drawn_sections(), results }
  cutting_list = cutting.list(design, frame, flushing.flush(design, frame, cut), was_slimmed)
  text = "{analysis}{cutting_list}PASSES every case, as drawn and as cut.\n"
  prove text.contains(cutting_list)
  Verdict { passes: true, text }
}

fn failure(results: [CaseResult]) -> Text {
  claim if results.count(outcome => not assessment.is_sound(outcome)) > 0 {
    result.starts_with("FAILS {results.count(outcome => not assessment.is_sound(outcome))} of ")
  } else {
    result == "FAILS as drawn, since a joint doesn't fit.\n"
  }

  failed = results.count(outcome => not outcome.passes())
  if failed == 0 { return "FAILS as drawn, since a joint doesn't fit.\n" }
  "FAILS {failed} of {results.size.with_noun("case", "cases")} as drawn.\n"
}
