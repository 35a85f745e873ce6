// The cutting list, with the margins that are left at its sizes.
import parallel
import ./assessment { Checks }
import ./design { Design }
import ./figures { columns, fixed, margin, percent_spare, rounded_up }
import ./frame { Frame }
import ./joint_fit
import ./report { Envelope, Part }
import ./sawing { Lengths }
import ./slimming { Cut }
import ./timber { Section }

// A chair that was slimmed can still be cut as drawn, if its flush lines have put it all back.
pub fn list(design: Design, frame: Frame, cut: Cut, was_slimmed: Bool) -> Text {
  // No list is made unless the chair passes with these very sizes, and the maker has them.
  proved require slimming.is_confirmed(design, frame, cut.sections)
  proved require slimming.keeps_to_stock(design, cut.sections)

  // Every joint fits, with all of them together.
  proved require joint_fit.every_joint_fits(design, cut.sections)

  // Its margins are for those sizes too.
  proved require slimming.has_own_results(design, frame, cut)

  // It only says that no smaller size passes after a full solve has refused each that fits.
  proved require was_slimmed or slimming.nothing_smaller_passes(design, frame)

  // A flush line's members have one depth, or the list says that they weren't made flush.
  claim if succeeds {
    every line in design.flush_lines {
      has_one_depth(cut.sections, line) or result.contains(passed_over(design, line))
    }
  }

  claim if succeeds {
    result.contains(
      columns(pieces(design, cut.sections, Envelope.of(design, cut.results)), alignments(design))
    ) and result.contains(saving(design, cut.sections, was_slimmed))
  }

  Cut { sections, results } = cut
  worst = Envelope.of(design, results)
  cases = results.map(outcome => {
    :stands(checks) = outcome else panic("a chair that passes stands in every case")
    checks
  })

  var text = "Cutting list, with {kind_of_lengths(design)}\n"
  text.add(columns(pieces(design, sections, worst), alignments(design)))
  text.add("\n  {saving(design, sections, was_slimmed)}\n")
  text.add(not_made_flush(design, sections))
  if nearest_to_swaying(design, frame, cases, least_margin(worst)) is some((case, percent)) {
    text.add("  Its margin against swaying is {percent}%, in the case {design.cases[case].name}.\n")
  }

  text.add(with_feet_held(design, cases, least_margin(worst)))
  text.add("  {nearest_to_tipping(design, cases)}\n\n")
  text
}

fn kind_of_lengths(design: Design) -> Str {
  if design.has_tenons() { "shoulders and tenons" } else { "lengths from node to node" }
}

fn alignments(design: Design) -> Str {
  if design.has_tenons() { "llrrrllrlr" } else { "llrllrlr" }
}

// Returns the highest usage of each member's joints, if it has any.
fn joint_usages(count: Size, worst: Envelope) -> List<F64?> {
  claim result.size == count
  claim every joint in worst.joints {
    result[joint.check.member] is some(usage) and not joint.check.usage > usage
  }

  claim every i, highest in result {
    if highest is some(usage) {
      any joint in worst.joints {
        joint.check.member == i and identical(joint.check.usage, usage)
      }
    }
  }

  var usages = List<F64?>.filled(count, none)
  for joint in worst.joints {
    check = joint.check
    if usages[check.member] is not some(usage) or check.usage > usage {
      usages[check.member] = check.usage
    }
  }

  usages
}

fn pieces(design: Design, sections: [Section], worst: Envelope) -> List<List<Text>> {
  // Below the headings, each member has a row with its size to cut, and the margins at that size.
  claim result.size == design.members.size + 1
  claim every row in result {
    row.size == if design.has_tenons() { 10 } else { 8 }
  }

  claim every i, member in design.members {
    result[i + 1] is [name, .., size, _, spare, _, at_joints]
      and name == member.name
      and size == "{sections[i].width}x{sections[i].depth}"
      and spare == margin(worst.members[i].check.usage)
      and if joint_usages(sections.size, worst)[i] is some(usage) {
        at_joints == margin(usage)
      } else {
        at_joints == "-"
      }
  }

  at_joints = joint_usages(sections.size, worst)
  to_saw = if design.has_tenons() { sawing.lengths(design, sections) } else { none }
  var rows: List<List<Text>> = [["member", "wood", "length"]]
  if to_saw is not none { rows[0].append(["shoulders", "blank"]) }
  rows[0].append(["cut", "drawn", "margin", "limit", "joint margin"])

  for i, member in design.members {
    var row: List<Text> = [member.name, member.wood.name, rounded_up(design.length_of(member))]
    if to_saw is some(lengths) { row.append(saw_cells(lengths[i])) }
    row.append([
      "{sections[i]}",
      if sections[i] == member.section { "same" } else { "{member.section}" },
      margin(worst.members[i].check.usage),
      worst.members[i].check.limit.name,
      if at_joints[i] is some(usage) { margin(usage) } else { "-" },
    ])
    rows.push(row)
  }

  rows
}

fn saw_cells(lengths: Lengths) -> List<Text> {
  shoulders = if lengths.shoulders is some(between) { fixed(between, 1) } else { "-" }
  [shoulders, rounded_up(lengths.blank)]
}

fn kilograms(design: Design, sections: [Section]) -> Text {
  var total = 0.0
  for i, member in design.members {
    total += member.wood.density * sections[i].area() * design.length_of(member)
  }

  "{fixed(total, 2)} kg"
}

fn saving(design: Design, sections: [Section], was_slimmed: Bool) -> Text {
  claim result.ends_with("No smaller stock size passes.")
    == (design.slim_lines.size > 0 and not was_slimmed)

  drawn = design.drawn_sections()
  weight = "The frame weighs {kilograms(design, sections)}"
  if design.slim_lines.is_empty() {
    return "{weight}. Add stock and slim lines to try smaller sizes."
  }

  if not was_slimmed { return "{weight}. No smaller stock size passes." }
  if sections == drawn { return "{weight}." }
  "{weight}, down from {kilograms(design, drawn)}."
}

spec fn has_one_depth(sections: [Section], line: [Size]) -> Bool {
  every a in line {
    every b in line { sections.get(a)?.depth == sections.get(b)?.depth }
  }
}

// It goes by the sizes in the list, so no line is left out, whatever kept it from being flush.
fn not_made_flush(design: Design, sections: [Section]) -> Text {
  claim every line in design.flush_lines {
    has_one_depth(sections, line) or result.contains(passed_over(design, line))
  }

  var text = ""
  for line in design.flush_lines {
    if line.any(i => sections[i].depth != sections[line[0]].depth) {
      text.add(passed_over(design, line))
    }
  }

  text
}

fn passed_over(design: Design, line: [Size]) -> Text {
  "  Not made flush: {line.map(i => design.members[i].name).join(" ")}\n"
}

// Returns the lowest of the margins in the list, in percent.
fn least_margin(worst: Envelope) -> Int {
  usages =
    worst.members.map(member => member.check.usage) + worst.joints.map(joint => joint.check.usage)
  highest = usages.max() else panic("there are members")
  percent_spare(highest).to_int() else panic("a chair that passes has 0 to 100% to spare")
}

// Returns the first of the cases that have the worst margin against swaying, and that margin, if
// it's less than `above`.
fn nearest_to_swaying(design: Design, frame: Frame, cases: [Checks], above: Int) -> (Size, Int)? {
  // None of them sways, so none has less than 0%.
  var worst: (Size, Int)? = none, least = above, from = 0
  while least > 0 {
    percent = least
    skipped = parallel.find_where(
      cases[from..],
      case => case.thrusts.have_less_than(frame, design.safety, percent),
    ) else break
    case = from + skipped
    least = cases[case].thrusts.margin(frame, design.safety, above: least)
    (worst, from) = ((case, least), case + 1)
  }

  worst
}

// Gives the worst margin with the feet held, in the first case that has it, if it's less than
// `above`.
fn with_feet_held(design: Design, cases: [Checks], above: Int) -> Text {
  parts = cases.map(case => {
    report.weakest(design, case.held else panic("a case that passes has had its feet held"))
  })

  case =
    parts.find_min_by(part => percent_spare(part.usage)) else panic("there's at least one case")
  Part { name, usage } = parts[case]
  if percent_spare(usage) >= F64(above) { return "" }
  "  With its feet held, {name} has a margin of {margin(usage)}, in the case {design.cases[case].name}.\n"
}

fn nearest_to_tipping(design: Design, cases: [Checks]) -> Text {
  tippings = cases.map(case => case.stance.tipping)

  // Of pushes that differ only by rounding, the first is taken. A flat frame has none.
  pushes = tippings.map(tipping => tipping.push else F64.infinity())
  least = pushes.min() else panic("there's at least one case")
  nearest = pushes.find_where(push => push <= least * (1.0 + 1e-9)) else panic("one is the least")
  "It's nearest to tipping in the case {design.cases[nearest].name}.\n"
    + "  {report.tipping_margin(design, tippings[nearest])}"
}
