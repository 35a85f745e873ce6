// Solves a design as it's drawn, for the tests of several modules.
import ./assessment { Checks }
import ./design { Design }
import ./frame { Frame }
import ./statics { Response, Solution, Solver }

pub fn responses(design: Design) -> List<Response> {
  (frame, sections) = (Frame.new(design), design.drawn_sections())
  Solver.new(design, frame, sections).solve(design.cases)
}

// The rest are for the design's first case.
pub fn solution_of(design: Design) -> Solution {
  solution_if_standing(design) else panic("it stands")
}

pub fn solution_if_standing(design: Design) -> Solution? {
  if responses(design)[0] is :stands(solution) { solution } else { none }
}

pub fn checks_if_standing(design: Design) -> Checks? {
  results = assessment.assess(design, Frame.new(design), design.drawn_sections())
  if results[0] is :stands(checks) { checks } else { none }
}
