// Brings the members on each flush line to one depth, once they've been slimmed.
//
// More wood isn't always safe. A deeper member draws load onto its joints, moves the chair's weight
// and can outgrow its host, so the sizes that result are checked just as slimmer ones are.
import ./design { Design }
import ./fit
import ./frame { Frame }
import ./slimming { Cut }
import ./timber { Section }

// Takes each line in turn, and passes over those with which the chair couldn't be cut.
pub fn flush(design: Design, frame: Frame, take slimmed: Cut) -> Cut {
  var cut = slimmed
  for line in design.flush_lines {
    trial = deepened(design, cut.sections, line) else continue
    if trial != cut.sections and confirm(design, frame, trial) is some(deeper) { cut = deeper }
  }

  cut
}

// Returns the sections with the line's members at the greatest of their depths, if the maker can
// cut each of them so. The deepest may be as it was drawn, at a depth that's not in stock.
fn deepened(design: Design, sections: [Section], line: [Size]) -> List<Section>? {
  depth = line.map(i => sections[i].depth).max() else panic("a flush line has members")
  var deeper = copy sections
  for i in line {
    (section, drawn) = (Section { ..sections[i], depth }, design.members[i].section)
    if section != drawn and (depth > drawn.depth or not design.stock.has(depth)) { return none }
    deeper[i] = section
  }

  deeper
}

fn confirm(design: Design, frame: Frame, sections: [Section]) -> Cut? {
  if fit.all_fit(design, sections) { slimming.confirm(design, frame, sections) } else { none }
}
