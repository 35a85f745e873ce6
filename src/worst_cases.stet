// Finds the worst of a chair's results, over its cases and over its members and joints.
import parallel
import ./assessment { CaseResult, Checks }
import ./design { Design }
import ./figures { percent_spare }
import ./frame { Frame }
import ./strength { JointCheck, MemberCheck, Strengths, is_overloaded }

// The check that a member or a joint comes out worst in, and the name of that case.
pub data Worst<T> { check: T, case: Text }

pub data Envelope { members: List<Worst<MemberCheck>> = [], joints: List<Worst<JointCheck>> = [] }

// A worst usage is within rounding of this one or above it, and is an overload if this one is.
spec fn covers(worst: F64, usage: F64) -> Bool {
  not usage > worst + 1e-9 and (usage <= 1.0 or not worst <= 1.0)
}

// Nothing in the case is worse than the envelope says.
spec fn encloses(envelope: Envelope, strengths: Strengths) -> Bool {
  (every i, check in strengths.members {
    envelope.members.get(i) is some(worst) and covers(worst.check.usage, check.usage)
  })
    and (every i, check in strengths.joints {
      envelope.joints.get(i) is some(worst) and covers(worst.check.usage, check.usage)
    })
}

// Of cases that differ only by rounding, this keeps the first, unless that would hide an overload.
fn is_worse(usage: F64, than: F64) -> Bool {
  claim result == not covers(than, usage)
  claim covers(usage, usage)
  claim if result {
    every other: F64 {
      if covers(than, other) { covers(usage, other) }
    }
  }

  usage > than + 1e-9 or (is_overloaded(usage) and not is_overloaded(than))
}

spec fn is_from<T: Any>(worst: Worst<T>, i: Int, checks: [T], case: Str) -> Bool {
  checks.get(i) is some(check) and identical(worst.check, check) and worst.case == case
}

fn Envelope.add(edit self, strengths: Strengths, case: Str) {
  claim every i, worst in @members {
    is_from(worst, i, strengths.members, case)
      or ((old @members).get(i) is some(kept) and identical(worst, kept))
  }

  claim every i, worst in @joints {
    is_from(worst, i, strengths.joints, case)
      or ((old @joints).get(i) is some(kept) and identical(worst, kept))
  }

  claim encloses(self, strengths)
  claim every earlier: Strengths {
    if encloses(old self, earlier) { encloses(self, earlier) }
  }

  for i, check in strengths.members {
    if i == @members.size {
      @members.push(Worst { check, case })
    } else if is_worse(check.usage, @members[i].check.usage) {
      @members[i] = Worst { check, case }
    }
  }

  for i, check in strengths.joints {
    if i == @joints.size {
      @joints.push(Worst { check, case })
    } else if is_worse(check.usage, @joints[i].check.usage) {
      @joints[i] = Worst { check, case }
    }
  }
}

// It's empty if the chair stands in no case.
pub fn Envelope.of(design: Design, results: [CaseResult]) -> Envelope {
  claim every outcome in results {
    if outcome is :stands(checks) { encloses(result, checks.sliding) }
  }

  // Each of its checks is that member's or joint's own, in the case that it names.
  claim every i, worst in result.members {
    any k, outcome in results {
      outcome is :stands(checks)
        and design.cases.get(k) is some(case)
        and is_from(worst, i, checks.sliding.members, case.name)
    }
  }

  claim every i, worst in result.joints {
    any k, outcome in results {
      outcome is :stands(checks)
        and design.cases.get(k) is some(case)
        and is_from(worst, i, checks.sliding.joints, case.name)
    }
  }

  var envelope = Envelope {}
  for i, outcome in results {
    if outcome is :stands(checks) { envelope.add(checks.sliding, design.cases[i].name) }
  }

  envelope
}

pub fn Envelope.of_one(strengths: Strengths, case: Str) -> Envelope {
  var alone = Envelope {}
  alone.add(strengths, case)
  alone
}

// Returns the highest usage of each member's joints, if it has any.
pub fn Envelope.joint_usages(self, count: Size) -> List<F64?> {
  claim result.size == count
  claim every joint in @joints {
    result[joint.check.member] is some(usage) and not joint.check.usage > usage
  }

  claim every i, highest in result {
    if highest is some(usage) {
      any joint in @joints {
        joint.check.member == i and identical(joint.check.usage, usage)
      }
    }
  }

  var usages = List<F64?>.filled(count, none)
  for joint in @joints {
    check = joint.check
    if usages[check.member] is not some(usage) or check.usage > usage {
      usages[check.member] = check.usage
    }
  }

  usages
}

// The member or joint that has the least to spare.
pub data Weakest {
  member: Size,
  joint_at: Size?,  // The node, if it's one of that member's joints.
  usage: F64,
}

// Returns the first of those whose margin is lowest as it's printed, with members before joints.
pub fn Weakest.of(strengths: Strengths) -> Weakest {
  Strengths { members, joints } = strengths
  usages = members.map(member => member.usage) + joints.map(joint => joint.usage)
  at = usages.find_min_by(usage => percent_spare(usage)) else panic("there are members")
  if at < members.size {
    return Weakest { member: at, joint_at: none, usage: usages[at] }
  }

  joint = joints[at - members.size]
  Weakest { member: joint.member, joint_at: joint.node, usage: joint.usage }
}

pub fn Envelope.weakest(self) -> Weakest {
  Weakest.of(Strengths {
    members: @members.map(worst => worst.check),
    joints: @joints.map(worst => worst.check),
  })
}

// The rest are for a chair that passes every case.

// Returns the first of the cases that have the worst margin against swaying, and that margin, if
// it's less than `above`.
pub fn nearest_to_swaying(
  design: Design,
  frame: Frame,
  cases: [Checks],
  above: Int,
) -> (Size, Int)? {
  // None of them sways, so none has less than 0%.
  var worst: (Size, Int)? = none, least = above, from = 0
  while least > 0 {
    percent = least
    skipped = parallel.find_where(
      cases[from..],
      case => case.thrusts.have_less_than(frame, design.safety, percent),
    ) else break
    case = from + skipped
    least = cases[case].thrusts.margin(frame, design.safety, above: least)
    (worst, from) = ((case, least), case + 1)
  }

  worst
}

// Returns the first of the cases that have the worst margin with the feet held, and what has that
// margin, if it's less than `above`.
pub fn weakest_with_feet_held(cases: [Checks], above: Int) -> (Size, Weakest)? {
  all = cases.map(
    case => Weakest.of(case.held else panic("a case that passes has had its feet held"))
  )
  case = all.find_min_by(each => percent_spare(each.usage)) else panic("there's at least one case")
  if percent_spare(all[case].usage) < F64(above) { (case, all[case]) } else { none }
}

// Returns the case that takes the least push to tip.
pub fn nearest_to_tipping(cases: [Checks]) -> Size {
  // Of pushes that differ only by rounding, the first is taken. A flat frame has none.
  pushes = cases.map(case => case.stance.tipping.push else F64.infinity())
  least = pushes.min() else panic("there's at least one case")
  pushes.find_where(push => push <= least * (1.0 + 1e-9)) else panic("one is the least")
}

expect is_worse(1.0 + 1e-12, 1.0) and not is_worse(0.5 + 1e-12, 0.5)
