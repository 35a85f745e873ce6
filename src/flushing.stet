// Brings the members on each flush line to one depth, once they've been slimmed.
//
// More wood isn't always safe. A deeper member draws load onto its joints, moves the chair's weight
// and can outgrow its host, so the sizes that result are checked just as slimmer ones are.
import ./design { Design }
import ./fit
import ./frame { Frame }
import ./slimming { Cut }
import ./timber { Section }

// Passes over the lines with which the chair couldn't be cut.
pub fn flush(design: Design, frame: Frame, take slimmed: Cut) -> Cut {
  // Two lines can each fail alone, and pass together.
  var wanted = copy slimmed.sections
  for line in design.flush_lines {
    if deepened(design, wanted, line) is some(deeper) { wanted = deeper }
  }

  if wanted == slimmed.sections { return slimmed }
  confirm(design, frame, wanted) else one_at_a_time(design, frame, slimmed)
}

// Takes each line in turn if it can, until none that's left can be added.
fn one_at_a_time(design: Design, frame: Frame, take slimmed: Cut) -> Cut {
  var cut = slimmed, next = 0, settled = 0
  while settled < design.flush_lines.size {
    if deepened(design, cut.sections, design.flush_lines[next]) is some(trial)
        and trial != cut.sections
        and confirm(design, frame, trial) is some(deeper) {
      cut = deeper
      settled = 0
    }

    settled += 1
    next = (next + 1) % design.flush_lines.size
  }

  cut
}

// Returns the sections with the line's members at the greatest of their depths, if the maker can
// cut each of them so. The deepest may be as it was drawn, at a depth that's not in stock.
fn deepened(design: Design, sections: [Section], line: [Size]) -> List<Section>? {
  depth = line.map(i => sections[i].depth).max() else panic("a flush line has members")
  var deeper = copy sections
  for i in line {
    (section, drawn) = (Section { ..sections[i], depth }, design.members[i].section)
    if section != drawn and (depth > drawn.depth or not design.stock.has(depth)) { return none }
    deeper[i] = section
  }

  deeper
}

fn confirm(design: Design, frame: Frame, sections: [Section]) -> Cut? {
  if fit.all_fit(design, sections) { slimming.confirm(design, frame, sections) } else { none }
}
