// Words the results for the maker, in newtons, newton-meters, MPa and millimeters.
import ./assessment { CaseResult, Checks, is_sound }
import ./design { Design }
import ./figures { columns, fixed, margin }
import ./frame { Frame }
import ./joint_fit { Misfit }
import ./stance { Fall, Tipping }
import ./strength { are_within, is_overloaded }
import ./worst_cases { Envelope, Weakest }

// Describes each case, and then each member and joint: in its worst case, or else in all of them.
pub fn analysis(design: Design, frame: Frame, results: [CaseResult], every_case: Bool) -> Text {
  require results.size == design.cases.size
  claim if succeeds {
    every i, outcome in results {
      case_text(design, frame, design.cases[i].name, outcome, every_case) returns text
        and result.contains(text)
    }
  }

  claim if succeeds
      and not every_case
      and results.any(outcome => outcome is :stands(checks) and checks.sliding.members.size > 0) {
    result.ends_with(tables(design, Envelope.of(design, results)))
  }

  var text = ""
  for i, outcome in results {
    invariant every k, done in results[..i] {
      case_text(design, frame, design.cases[k].name, done, every_case) returns own
        and text.contains(own)
    }

    text.add(case_text(design, frame, design.cases[i].name, outcome, every_case))
  }

  worst = Envelope.of(design, results)
  if not every_case and not worst.members.is_empty() {
    text.add("Members and joints as drawn, each in its worst case\n")
    text.add(tables(design, worst))
  }

  text
}

fn case_text(
  design: Design,
  frame: Frame,
  name: Str,
  outcome: CaseResult,
  every_case: Bool,
) -> Text {
  claim if succeeds {
    verdict_on(design, frame, outcome) returns verdict
      and result.starts_with("Case {name}: {verdict}\n")
  }

  var text = "Case {name}: {verdict_on(design, frame, outcome)}\n"
  if outcome is :stands(checks) {
    text.add("{footing(design, checks)}\n")
    if every_case {
      text.add(tables(design, Envelope.of_one(checks.sliding, name)))
    }
  } else {
    text.add("\n")
  }

  text
}

fn verdict_on(design: Design, frame: Frame, outcome: CaseResult) -> Text {
  claim if succeeds {
    match outcome {
      :stands(checks) => if is_sound(outcome) {
        result == "passes"
      } else if are_within(checks.sliding) and checks.sways {
        checks.thrusts.margin(frame, design.safety, above: 0) returns percent
          and result == "SWAYS, with a margin of {percent}%"
      } else {
        result.starts_with("OVERLOADS")
      }
      :falls(:tips(_)) => result.starts_with("TIPS")
      :falls(_) => result.starts_with("FALLS")
    }
  }

  match outcome {
    :stands(checks) => standing_text(design, frame, checks)
    :falls(fall) => fall_text(design, fall)
  }
}

fn standing_text(design: Design, frame: Frame, checks: Checks) -> Text {
  members = checks.sliding.members.count(member => is_overloaded(member.usage))
  joints = checks.sliding.joints.count(joint => is_overloaded(joint.usage))
  if members + joints > 0 {
    return "OVERLOADS {members.with_noun("member", "members")} and "
      + joints.with_noun("joint", "joints")
  }

  if checks.sways {
    return "SWAYS, with a margin of {checks.thrusts.margin(frame, design.safety, above: 0)}%"
  }

  held = checks.held else panic("a case that gets this far is checked with its feet held")
  if not held.are_exceeded() { return "passes" }
  weakest = Weakest.of(held)
  "OVERLOADS {name_of(design, weakest)} with its feet held, with a margin of {margin(weakest.usage)}"
}

pub fn name_of(design: Design, weakest: Weakest) -> Text {
  node = weakest.joint_at else return design.members[weakest.member].name
  joint_name(design, weakest.member, node)
}

fn names(design: Design, nodes: [Size]) -> Text {
  nodes.map(node => design.nodes[node].name).join(" and ")
}

fn fall_text(design: Design, fall: Fall) -> Text {
  match fall {
    :lifts_off => "FALLS, since the loads lift it off the floor"
    :grounds(node) => "FALLS, since {design.nodes[node].name} meets the floor before it balances"
    :tips(tipping) => {
      holding = if tipping.push is some(push) {
        " Holding it up takes {fixed(-push, 0)} N at the top."
      } else {
        ""
      }

      "TIPS over {names(design, tipping.over)}\n"
        + "  The load lands {fixed(-tipping.inside, 1)} mm outside.{holding}"
    }
  }
}

pub fn tipping_margin(design: Design, tipping: Tipping) -> Text {
  pushing = if tipping.push is some(push) {
    " Another {fixed(push.floor(), 0)} N at the top would tip it."
  } else {
    ""
  }

  "The load lands {fixed(tipping.inside, 1)} mm inside {names(design, tipping.over)}.{pushing}"
}

fn footing(design: Design, checks: Checks) -> Text {
  stance = checks.stance
  var text = ""
  if stance.feet.size == 2 {
    feet = names(design, stance.feet.map(foot => foot.node))
    text.add("  It balances on {feet} at a tilt of {fixed(stance.tilt.degrees(), 1)}°.\n")
  }

  var rows: List<List<Text>> = [["floor on", "x N", "y N", "z N"]]
  for i, support in checks.supports {
    force = support.force
    name = design.nodes[stance.feet[i].node].name
    note = if force.z == 0.0 { "lifted" } else { "" }
    rows.push([name, fixed(force.x, 1), fixed(force.y, 1), fixed(force.z, 1), note])
  }

  "{text}  {tipping_margin(design, stance.tipping)}\n{columns(rows, "lrrrl")}"
}

fn flag(usage: F64) -> Str {
  claim result == if usage <= 1.0 { "" } else { "OVERLOADED" }

  if is_overloaded(usage) { "OVERLOADED" } else { "" }
}

// Ends with a blank line.
fn tables(design: Design, envelope: Envelope) -> Text {
  claim result.starts_with(columns(member_rows(design, envelope), "llrrrrlll"))
  claim envelope.joints.is_empty()
    or result.contains(columns(joint_rows(design, envelope), "lrrrrrll"))

  members = columns(member_rows(design, envelope), "llrrrrlll")
  if envelope.joints.is_empty() { return "{members}\n" }
  "{members}\n{columns(joint_rows(design, envelope), "lrrrrrll")}\n"
}

fn member_rows(design: Design, envelope: Envelope) -> List<List<Text>> {
  // Below the headings, each member has a row with its own margin, case and flag.
  claim result.size == envelope.members.size + 1
  claim every i, worst in envelope.members {
    result[i + 1] is [name, _, _, _, _, spare, _, case, flagged]
      and name == design.members[i].name
      and spare == margin(worst.check.usage)
      and case == worst.case
      and flagged == flag(worst.check.usage)
  }

  var rows: List<List<Text>> = [
    ["member", "size", "moment Nm", "stress MPa", "bow mm", "margin", "limit", "case"],
  ]

  for i, worst in envelope.members {
    check = worst.check
    rows.push([
      design.members[i].name,
      "{design.members[i].section}",
      fixed(check.moment / 1000.0, 1),
      fixed(check.stress, 1),
      fixed(check.bow, 2),
      margin(check.usage),
      check.limit.name,
      worst.case,
      flag(check.usage),
    ])
  }

  rows
}

fn joint_name(design: Design, member: Size, node: Size) -> Text {
  "{design.members[member].name} at {design.nodes[node].name}"
}

fn joint_rows(design: Design, envelope: Envelope) -> List<List<Text>> {
  // So has each joint.
  claim result.size == envelope.joints.size + 1
  claim every i, worst in envelope.joints {
    result[i + 1] is [name, _, _, _, _, spare, case, flagged]
      and name == joint_name(design, worst.check.member, worst.check.node)
      and spare == margin(worst.check.usage)
      and case == worst.case
      and flagged == flag(worst.check.usage)
  }

  var rows: List<List<Text>> = [
    ["joint", "pull N", "shear N", "moment Nm", "twist Nm", "margin", "case"],
  ]

  for worst in envelope.joints {
    check = worst.check
    rows.push([
      joint_name(design, check.member, check.node),
      fixed(check.forces.pull, 0),
      fixed(check.forces.shear, 0),
      fixed(check.forces.moment / 1000.0, 1),
      fixed(check.forces.twist / 1000.0, 1),
      margin(check.usage),
      worst.case,
      flag(check.usage),
    ])
  }

  rows
}

// It's empty if there are none, and otherwise ends with a blank line.
pub fn misfit_table(design: Design, misfits: [Misfit]) -> Text {
  if misfits.is_empty() { return "" }
  var rows: List<List<Text>> = [["joint", "piece", "size", "needs"]]
  for misfit in misfits {
    piece = design.members[misfit.piece]
    rows.push([
      joint_name(design, misfit.member, misfit.node),
      piece.name,
      "{piece.section}",
      "{misfit.needs.width}x{misfit.needs.depth}",
    ])
  }

  "Joints that don't fit as drawn\n{columns(rows, "llll")}\n"
}
