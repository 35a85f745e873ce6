// Judges a chair, with one choice of sections, in every load case.
import parallel
import ./design { Case, Design }
import ./frame { Frame }
import ./loading { PointLoad }
import ./mechanics { Unsolvable }
import ./stance { Fall, Stance }
import ./statics { Response, Solution, Solver }
import ./strength { Strengths, are_within, checks_each }
import ./sway { Thrusts }
import ./timber { Section }

// A case in which the chair stands. It's checked with its feet sliding, then for swaying, and then
// with its feet held, and the first of those that fails is the last.
pub data Checks {
  stance: Stance,
  supports: List<PointLoad>,
  sliding: Strengths,
  thrusts: Thrusts,
  sways: Bool,
  held: Strengths?,  // It's none if the case failed before that check.
}

pub type CaseResult = stands(Checks) | falls(Fall)

// Half a panel leaves lanes idle, but spreads better over the cores, and each then needs less
// memory.
const cases_at_once = 4

// Whether the result was worked out from a balanced answer to this case, with these sections.
pub spec fn is_result_of(
  design: Design,
  frame: Frame,
  sections: [Section],
  case: Case,
  outcome: CaseResult,
) -> Bool {
  opaque

  any response: Response {
    statics.answers(design, frame, sections, case, response)
      and is_judged(design, frame, sections, response, outcome)
  }
}

spec fn is_judged(
  design: Design,
  frame: Frame,
  sections: [Section],
  response: Response,
  outcome: CaseResult,
) -> Bool {
  match response {
    :falls(fall) => outcome is :falls(reported) and identical(reported, fall)
    :stands(solution) =>
      outcome is :stands(checks) and checks_all(design, frame, sections, solution, checks)
  }
}

// Each member and joint is checked. If none is overloaded, so is the whole frame, under the safety
// factor times its loads. If that doesn't sway, they're all checked again with its feet held.
spec fn checks_all(
  design: Design,
  frame: Frame,
  sections: [Section],
  solution: Solution,
  checks: Checks,
) -> Bool {
  identical(checks.stance, solution.stance)
    and identical(checks.supports, solution.supports)
    and checks_each(design, frame, sections, solution, checks.sliding)
    and (if thrusts_of(design, sections, solution) returns thrusts {
      identical(checks.thrusts, thrusts)
    })
    and (if checks.thrusts.buckle(frame, design.safety) returns buckles {
      checks.sways == (buckles and are_within(checks.sliding))
    })
    and (checks.held is not none) == (are_within(checks.sliding) and not checks.sways)
    and (if checks.held is some(strengths) {
      any held: Solution {
        statics.keeps_loads(design, frame, sections, solution, held)
          and checks_each(design, frame, sections, held, strengths)
      }
    })
}

pub fn assess(design: Design, frame: Frame, sections: [Section]) -> List<CaseResult> {
  // No case is left out, and each has its own result.
  claim if succeeds { result.size == design.cases.size }
  claim if succeeds {
    every i, case in design.cases { is_result_of(design, frame, sections, case, result[i]) }
  }

  claim if succeeds and Solver.new(design, frame, sections) returns solver {
    every i in 0..design.cases.size { is_from_panel(design, solver, i, result[i]) }
  }

  solver = Solver.new(design, frame, sections)
  panels =
    parallel.filled_by(panel_count(design), panel => results_of(solver, cases_in(design, panel)))
  List.filled_by(design.cases.size, i => {
    panel = panels[i / cases_at_once] else fail Unsolvable {}
    panel[i % cases_at_once]
  })
}

spec fn is_from_panel(design: Design, solver: Solver, case: Size, outcome: CaseResult) -> Bool {
  if cases_in(design, case / cases_at_once) returns cases
      and results_of(solver, cases) returns panel {
    panel is some(results)
      and results.get(case % cases_at_once) is some(own)
      and identical(own, outcome)
  }
}

// Returns a panel of cases in which a full solve refuses the chair, if there is one. It starts from
// the one that's `likely`.
pub fn refusing_panel(
  design: Design,
  frame: Frame,
  sections: [Section],
  likely: Size = 0,
) -> Size? {
  claim if result is not none and assess(design, frame, sections) returns results {
    not all_pass(results)
  }

  solver = Solver.new(design, frame, sections) catch _ { return likely }
  for tried in 0..panel_count(design) {
    panel = (likely + tried) % panel_count(design)
    if not panel_passes(design, frame, sections, solver, panel) { return panel }
  }

  none
}

fn panel_passes(
  design: Design,
  frame: Frame,
  sections: [Section],
  solver: Solver,
  panel: Size,
) -> Bool {
  require panel < panel_count(design)
  proved require Solver.new(design, frame, sections) returns own and identical(own, solver)
  claim if not result and assess(design, frame, sections) returns results { not all_pass(results) }

  found = results_of(solver, cases_in(design, panel))
  spec first = panel * cases_at_once
  prove if assess(design, frame, sections) returns all {
    is_from_panel(design, solver, first, all[first])
  }

  results = found else return false
  k = results.find_where(outcome => not outcome.passes()) else return true
  spec case = first + k
  prove case < design.cases.size and case / cases_at_once == panel and case % cases_at_once == k
  prove if assess(design, frame, sections) returns all {
    is_from_panel(design, solver, case, all[case])
  }

  // So the case that failed here is one that a whole assessment has too.
  prove if assess(design, frame, sections) returns all { identical(all[case], results[k]) }
  false
}

fn panel_count(design: Design) -> Size { design.cases.size.ceil_div(cases_at_once) }

fn cases_in(design: Design, panel: Size) -> [Case] {
  design.cases[panel * cases_at_once..].first_items(cases_at_once)
}

// Returns none if one of the cases can't be solved accurately.
fn results_of(solver: Solver, cases: [Case]) -> List<CaseResult>? {
  claim if result is some(results) {
    results.size == cases.size and every i, case in cases {
      is_result_of(solver.design, solver.frame, solver.sections, case, results[i])
    }
  }

  (solver.solve(cases).map(response => judged(solver, response))) catch _ { none }
}

fn judged(solver: Solver, response: Response) -> CaseResult {
  claim if succeeds {
    is_judged(solver.design, solver.frame, solver.sections, response, result)
  }

  match response {
    :falls(fall) => :falls(fall)
    :stands(solution) => :stands(checks_of(solver, solution))
  }
}

fn checks_of(solver: Solver, solution: Solution) -> Checks {
  claim if succeeds {
    checks_all(solver.design, solver.frame, solver.sections, solution, result)
  }

  Solver { design, frame, sections, .. } = solver
  sliding = Strengths.of(design, frame, sections, solution)
  thrusts = thrusts_of(design, sections, solution)
  is_strong = not sliding.are_exceeded()
  sways = is_strong and thrusts.buckle(frame, design.safety)
  held = if is_strong and not sways {
    Strengths.of(design, frame, sections, solver.hold(solution))
  } else {
    none
  }

  Checks { stance: solution.stance, supports: solution.supports, sliding, thrusts, sways, held }
}

pub fn thrusts_of(design: Design, sections: [Section], solution: Solution) -> Thrusts {
  Thrusts.of(design, sections, solution.forces.map(forces => forces.tension), solution.held_feet())
}

pub fn CaseResult.passes(self) -> Bool {
  :stands(checks) = self else return false
  held = checks.held else return false
  not checks.sliding.are_exceeded() and not checks.sways and not held.are_exceeded()
}

pub fn all_pass(results: [CaseResult]) -> Bool {
  // A chair passes just when it stays up in every case, it doesn't sway, and nothing in it is past
  // its limit, whether its feet slide or are held.
  claim result == every case in results { is_sound(case) }

  results.all(case => case.passes())
}

pub spec fn is_sound(case: CaseResult) -> Bool {
  case is :stands(checks)
    and are_within(checks.sliding)
    and not checks.sways
    and checks.held is some(held)
    and are_within(held)
}
