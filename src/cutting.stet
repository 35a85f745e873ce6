// The cutting list, with the margins that are left at its sizes.
import ./assessment { CaseResult }
import ./design { Design }
import ./figures { columns, fixed, margin, percent_spare, rounded_up }
import ./frame { Frame }
import ./joint_fit
import ./report
import ./sawing
import ./slimming { Cut }
import ./timber { Section }
import ./worst_cases { Envelope }

// A chair that was slimmed can still be cut as drawn, if its flush lines have put it all back.
pub fn list(design: Design, frame: Frame, cut: Cut, was_slimmed: Bool) -> Text {
  // No list is made unless the chair passes with these very sizes, and the maker has them.
  proved require slimming.is_confirmed(design, frame, cut.sections)
  proved require slimming.keeps_to_stock(design, cut.sections)

  // Every joint fits, with all of them together.
  proved require joint_fit.every_joint_fits(design, cut.sections)

  // Its margins are for those sizes too.
  proved require slimming.has_own_results(design, frame, cut)

  // It only says that no smaller size passes after a full solve has refused each that fits.
  proved require was_slimmed or slimming.nothing_smaller_passes(design, frame)

  // A flush line's members have one depth, or the list says that they weren't made flush.
  claim if succeeds {
    every line in design.flush_lines {
      has_one_depth(cut.sections, line) or result.contains(passed_over(design, line))
    }
  }

  claim if succeeds {
    listed = pieces(design, cut.sections, Envelope.of(design, cut.results))
    result.contains(columns(listed.rows, listed.alignments))
      and result.contains(saving(design, cut.sections, was_slimmed))
  }

  Cut { sections, results } = cut
  worst = Envelope.of(design, results)
  Table { subtitle, rows, alignments } = pieces(design, sections, worst)
  var text = "Cutting list, with {subtitle}\n"
  text.add(columns(rows, alignments))
  text.add("\n  {saving(design, sections, was_slimmed)}\n")
  text.add(not_made_flush(design, sections))
  text.add("{worst_case_lines(design, frame, results, worst)}\n")
  text
}

data Table { subtitle: Text, rows: List<List<Text>>, alignments: Text }

// Returns the columns of lengths, with their headings first. Only these differ from chair to chair.
fn length_columns(design: Design, sections: [Section]) -> Table {
  claim result.rows.size == design.members.size + 1
  claim every row in result.rows {
    row.size == if design.has_tenons() { 3 } else { 1 }
  }

  var rows: List<List<Text>> = [["length"]]
  for member in design.members { rows.push([rounded_up(design.length_of(member))]) }
  if not design.has_tenons() {
    return Table { subtitle: "lengths from node to node", rows, alignments: "r" }
  }

  rows[0].append(["shoulders", "blank"])
  for i, lengths in sawing.lengths(design, sections) {
    shoulders = if lengths.shoulders is some(between) { fixed(between, 1) } else { "-" }
    rows[i + 1].append([shoulders, rounded_up(lengths.blank)])
  }

  Table { subtitle: "shoulders and tenons", rows, alignments: "rrr" }
}

fn pieces(design: Design, sections: [Section], worst: Envelope) -> Table {
  // Below the headings, each member has a row with its size to cut, and the margins at that size.
  claim result.rows.size == design.members.size + 1
  claim every row in result.rows {
    row.size == if design.has_tenons() { 10 } else { 8 }
  }

  claim every i, member in design.members {
    result.rows[i + 1] is [name, .., size, _, spare, _, at_joints]
      and name == member.name
      and size == "{sections[i].width}x{sections[i].depth}"
      and spare == margin(worst.members[i].check.usage)
      and if worst.joint_usages(sections.size)[i] is some(usage) {
        at_joints == margin(usage)
      } else {
        at_joints == "-"
      }
  }

  at_joints = worst.joint_usages(sections.size)
  lengths = length_columns(design, sections)
  var rows: List<List<Text>> = [["member", "wood"]]
  rows[0].extend(lengths.rows[0])
  rows[0].append(["cut", "drawn", "margin", "limit", "joint margin"])

  for i, member in design.members {
    var row: List<Text> = [member.name, member.wood.name]
    row.extend(lengths.rows[i + 1])
    row.append([
      "{sections[i]}",
      if sections[i] == member.section { "same" } else { "{member.section}" },
      margin(worst.members[i].check.usage),
      worst.members[i].check.limit.name,
      if at_joints[i] is some(usage) { margin(usage) } else { "-" },
    ])
    rows.push(row)
  }

  Table { subtitle: lengths.subtitle, rows, alignments: "ll{lengths.alignments}llrlr" }
}

fn kilograms(design: Design, sections: [Section]) -> Text {
  var total = 0.0
  for i, member in design.members {
    total += member.wood.density * sections[i].area() * design.length_of(member)
  }

  "{fixed(total, 2)} kg"
}

fn saving(design: Design, sections: [Section], was_slimmed: Bool) -> Text {
  claim result.ends_with("No smaller stock size passes.")
    == (design.slim_lines.size > 0 and not was_slimmed)

  drawn = design.drawn_sections()
  weight = "The frame weighs {kilograms(design, sections)}"
  if design.slim_lines.is_empty() {
    return "{weight}. Add stock and slim lines to try smaller sizes."
  }

  if not was_slimmed { return "{weight}. No smaller stock size passes." }
  if sections == drawn { return "{weight}." }
  "{weight}, down from {kilograms(design, drawn)}."
}

spec fn has_one_depth(sections: [Section], line: [Size]) -> Bool {
  every a in line {
    every b in line { sections.get(a)?.depth == sections.get(b)?.depth }
  }
}

// It goes by the sizes in the list, so no line is left out, whatever kept it from being flush.
fn not_made_flush(design: Design, sections: [Section]) -> Text {
  claim every line in design.flush_lines {
    has_one_depth(sections, line) or result.contains(passed_over(design, line))
  }

  var text = ""
  for line in design.flush_lines {
    if line.any(i => sections[i].depth != sections[line[0]].depth) {
      text.add(passed_over(design, line))
    }
  }

  text
}

fn passed_over(design: Design, line: [Size]) -> Text {
  "  Not made flush: {line.map(i => design.members[i].name).join(" ")}\n"
}

// Gives the margins against swaying and with the feet held, if they're lower than all of the
// list's, and then the case that's nearest to tipping.
fn worst_case_lines(design: Design, frame: Frame, results: [CaseResult], worst: Envelope) -> Text {
  cases = results.map(outcome => {
    :stands(checks) = outcome else panic("a chair that passes stands in every case")
    checks
  })

  least = percent_spare(worst.weakest().usage).to_int()
    else panic("a chair that passes has 0 to 100% to spare")
  var text = ""
  if worst_cases.nearest_to_swaying(design, frame, cases, above: least) is some((case, percent)) {
    text.add("  Its margin against swaying is {percent}%, in the case {design.cases[case].name}.\n")
  }

  if worst_cases.weakest_with_feet_held(cases, above: least) is some((case, weakest)) {
    text.add("  With its feet held, {report.name_of(design, weakest)} has a margin of ")
    text.add("{margin(weakest.usage)}, in the case {design.cases[case].name}.\n")
  }

  nearest = worst_cases.nearest_to_tipping(cases)
  text.add("  It's nearest to tipping in the case {design.cases[nearest].name}.\n")
  text.add("  {report.tipping_margin(design, cases[nearest].stance.tipping)}\n")
  text
}
