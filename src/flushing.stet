// Brings the members on each flush line to one depth, once they've been slimmed.
//
// More wood isn't always safe. A deeper member draws load onto its joints, moves the chair's weight
// and can outgrow its host, so the sizes that result are checked just as slimmer ones are.
import ./design { Design }
import ./frame { Frame }
import ./joint_fit
import ./slimming { Cut }
import ./timber { Section }

// The maker has these sizes, the chair passes and fits with them, and the results are their own.
spec fn is_fit_to_cut(design: Design, frame: Frame, cut: Cut) -> Bool {
  slimming.keeps_to_stock(design, cut.sections)
    and joint_fit.every_joint_fits(design, cut.sections)
    and slimming.is_confirmed(design, frame, cut.sections)
    and slimming.has_own_results(design, frame, cut)
}

// Each member keeps its width and is no shallower, and only those on a flush line change at all.
spec fn only_deepens(design: Design, before: [Section], after: [Section]) -> Bool {
  after.size == before.size and every i in 0..after.size {
    after[i].width == before[i].width
      and after[i].depth >= before[i].depth
      and (after[i] == before[i] or any line in design.flush_lines { line.has(i) })
  }
}

// Passes over the lines with which the chair couldn't be cut.
pub fn flush(design: Design, frame: Frame, take slimmed: Cut) -> Cut {
  proved require is_fit_to_cut(design, frame, slimmed)
  claim is_fit_to_cut(design, frame, result)
  claim only_deepens(design, slimmed.sections, result.sections)

  // If they all pass together, that's where `in_order` would end, and this takes only one solve.
  var wanted = copy slimmed.sections
  for line in design.flush_lines {
    if deepened(design, wanted, line) is some(deeper) { wanted = deeper }
  }

  if wanted == slimmed.sections { return slimmed }
  confirm_joints_and_cases(design, frame, wanted) else in_order(design, frame, slimmed)
}

// Settles each line as if it were the file's last, so a later one can only add to those taken.
fn in_order(design: Design, frame: Frame, take slimmed: Cut) -> Cut {
  proved require is_fit_to_cut(design, frame, slimmed)
  claim is_fit_to_cut(design, frame, result)
  claim only_deepens(design, slimmed.sections, result.sections)

  spec before = slimmed.sections
  var wanted = copy slimmed.sections, cut = slimmed
  for last, line in design.flush_lines {
    invariant only_deepens(design, before, wanted)
    invariant only_deepens(design, before, cut.sections)

    deeper = deepened(design, wanted, line) else continue
    if deeper == wanted { continue }
    wanted = deeper

    // Two lines can each fail alone, and pass together.
    cut = confirm_joints_and_cases(design, frame, wanted)
      else one_at_a_time(design, frame, cut, last)
  }

  cut
}

// Takes the line `last` if it can. That may make room for earlier ones, so those are then tried in
// turn, until none that's left can be added.
fn one_at_a_time(design: Design, frame: Frame, take earlier: Cut, last: Size) -> Cut {
  proved require is_fit_to_cut(design, frame, earlier)
  claim is_fit_to_cut(design, frame, result)
  claim only_deepens(design, earlier.sections, result.sections)

  // No earlier line can be added to the cut as it is now, so at first only `last` is left to try.
  var cut = earlier, next = last, untried = 1
  while untried > 0 {
    untried -= 1
    if deepened(design, cut.sections, design.flush_lines[next]) is some(trial)
        and trial != cut.sections
        and confirm_joints_and_cases(design, frame, trial) is some(deeper) {
      cut = deeper
      untried = last  // That's every line but this one.
    }

    next = (next + 1) % (last + 1)
  }

  cut
}

// Returns the sections with the line's members at the greatest of their depths, if the maker can
// cut each of them so. The deepest may be as it was drawn, at a depth that's not in stock.
fn deepened(design: Design, sections: [Section], line: [Size]) -> List<Section>? {
  proved require slimming.keeps_to_stock(design, sections)
  claim if result is some(deeper) { slimming.keeps_to_stock(design, deeper) }
  claim if result is some(deeper) {
    deeper.size == sections.size and every i in 0..sections.size {
      if line.has(i) {
        deeper[i].width == sections[i].width and deeper[i].depth >= sections[i].depth
      } else {
        deeper[i] == sections[i]
      }
    }
  }

  depth = line.map(i => sections[i].depth).max() else panic("a flush line has members")
  var deeper = copy sections
  for i in line {
    (section, drawn) = (Section { ..sections[i], depth }, design.members[i].section)
    if section != drawn and (depth > drawn.depth or not design.stock.has(depth)) { return none }
    deeper[i] = section
  }

  deeper
}

fn confirm_joints_and_cases(design: Design, frame: Frame, sections: [Section]) -> Cut? {
  if joint_fit.all_fit(design, sections) {
    slimming.confirm_cases(design, frame, sections)
  } else {
    none
  }
}
