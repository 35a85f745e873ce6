// The plain search, to compare with. It solves the whole chair, as a report does, for every trial.
import ./design { Design }
import ./frame { Frame }
import ./plain_joinery
import ./slimming { passes }
import ./timber { Section }

// Gives each group in turn the smallest section that passes, until none of them can get smaller.
pub fn slim(design: Design, frame: Frame) -> List<Section> {
  var sections = design.drawn_sections(), next = 0, settled = 0
  while settled < design.slim_lines.size {
    if slim_group(design, frame, sections, design.slim_lines[next]) is some(slimmer) {
      sections = slimmer
      settled = 0
    }

    settled += 1
    next = (next + 1) % design.slim_lines.size
  }

  sections
}

fn slim_group(design: Design, frame: Frame, sections: [Section], group: [Size]) -> List<Section>? {
  options = smaller_sections(design, sections, group)
  found = try options.find_where(option => {
    trial = with_section(sections, group, option)
    plain_joinery.fits(design, trial) and passes(design, frame, trial)
  })

  with_section(sections, group, options[found])
}

// Returns the stock sections that fit inside each drawn one in the group, and use less wood than
// the group has now. The smallest is first, and of equal areas the deepest.
fn smaller_sections(design: Design, sections: [Section], group: [Size]) -> List<Section> {
  all = design.stock.flat_map(width => design.stock.map(depth => Section { width, depth }))
  options = all.filter(option => is_option(design, sections, group, option))
  options.sorted_by(option => (option.area(), option.width))
}

fn is_option(design: Design, sections: [Section], group: [Size], option: Section) -> Bool {
  group.all(i => option.fits_in(design.members[i].section))
    and F64(group.size) * option.area() < group.sum(i => sections[i].area())
}

fn with_section(sections: [Section], group: [Size], section: Section) -> List<Section> {
  List.filled_by(sections.size, i => if group.has(i) { section } else { sections[i] })
}
