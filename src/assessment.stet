// Judges a chair, with one choice of sections, in every load case.
import ./design { Design }
import ./frame { Frame }
import ./loading { PointLoad }
import ./mechanics { Unsolvable }
import ./stance { Fall, Stance }
import ./statics { Solution, Solver }
import ./strength { JointCheck, MemberCheck }
import ./timber { Section }

pub data Checks {
  stance: Stance,
  supports: List<PointLoad>,
  members: List<MemberCheck>,
  joints: List<JointCheck>,
}

pub type CaseResult = stands(Checks) | falls(Fall)

// Half a panel leaves lanes idle, but spreads better over the cores, and each then needs less
// memory.
const cases_at_once = 4

pub fn assess(design: Design, frame: Frame, sections: [Section]) -> List<CaseResult> {
  // No case is left out.
  claim if succeeds { result.size == design.cases.size }

  solver = Solver.new(design, frame, sections)

  // Each of these is replaced. Until then it's a result that can't pass.
  var results = List.filled(design.cases.size, CaseResult.falls(:lifts_off))
  results.parallel_chunks(cases_at_once, (first, edit panel) => {
    for i, response in solver.solve(design.cases[first..first + panel.size]) {
      panel[i] = match response {
        :falls(fall) => :falls(fall)
        :stands(solution) => :stands(checks_of(design, frame, sections, solution))
      }
    }
  })

  results
}

fn checks_of(design: Design, frame: Frame, sections: [Section], solution: Solution) -> Checks {
  members = List.filled_by(design.members.size, index => {
    strength.check_member(design, frame, solution, index, sections[index])
  })

  joints = strength.check_joints(design, frame, solution, sections)
  if members.any(it => not it.usage.is_finite()) or joints.any(it => not it.usage.is_finite()) {
    fail Unsolvable {}
  }

  Checks { stance: solution.stance, supports: solution.supports, members, joints }
}

pub fn is_overloaded(usage: F64) -> Bool { not usage <= 1.0 }

pub fn CaseResult.passes(self) -> Bool {
  :stands(checks) = self else return false
  not checks.members.any(member => is_overloaded(member.usage))
    and not checks.joints.any(joint => is_overloaded(joint.usage))
}

pub fn all_pass(results: [CaseResult]) -> Bool {
  // A chair passes just when it stays up in every case, and nothing in it is past its limit.
  claim result == every case in results { is_sound(case) }

  results.all(case => case.passes())
}

pub spec fn is_sound(case: CaseResult) -> Bool {
  case is :stands(checks)
    and (every member in checks.members { member.usage <= 1.0 })
    and (every joint in checks.joints { joint.usage <= 1.0 })
}
