// Looks for smaller stock sizes with which the chair still passes.
//
// Every trial solves the whole chair again. A slimmer rail sheds load onto its neighbors, weakens
// its own joints and makes the chair easier to tip, so its old forces don't settle anything.
import parallel
import ./assessment
import ./design { Design }
import ./frame { Frame }
import ./timber { Section }

// Whether the chair passes every case. One that can't be solved accurately doesn't.
pub fn passes(design: Design, frame: Frame, sections: [Section]) -> Bool {
  results = assessment.assess(design, frame, sections) catch _ { return false }
  assessment.all_pass(results)
}

// This leaves out only a check that panics, after which nothing is printed.
pub spec fn is_confirmed(design: Design, frame: Frame, sections: [Section]) -> Bool {
  if passes(design, frame, sections) returns answer { answer }
}

// Each member is as it was drawn, or else the maker asked for it to be slimmed, and it has two
// stock dimensions that are no larger than the drawn ones.
pub spec fn keeps_to_stock(design: Design, sections: [Section]) -> Bool {
  sections.size == design.members.size and every i in 0..sections.size {
    drawn = design.members[i].section
    sections[i] == drawn
      or (design.stock.has(sections[i].width)
        and design.stock.has(sections[i].depth)
        and sections[i].width <= drawn.width
        and sections[i].depth <= drawn.depth
        and any group in design.groups { group.has(i) })
  }
}

// Gives each group in turn the smallest section that passes, until none of them can get smaller.
pub fn slim(design: Design, frame: Frame) -> List<Section> {
  claim keeps_to_stock(design, result)
  claim identical(result, design.drawn_sections()) or is_confirmed(design, frame, result)

  var sections = design.drawn_sections(), next = 0, settled = 0
  while settled < design.groups.size {
    if slim_group(design, frame, sections, design.groups[next]) is some(slimmer) {
      sections = slimmer
      settled = 0
    }

    settled += 1
    next = (next + 1) % design.groups.size
  }

  sections
}

fn slim_group(design: Design, frame: Frame, sections: [Section], group: [Size]) -> List<Section>? {
  proved require keeps_to_stock(design, sections), design.groups.has(group)

  claim if result is some(slimmer) { keeps_to_stock(design, slimmer) }
  claim if result is some(slimmer) { is_confirmed(design, frame, slimmer) }

  if group.any(i => i >= sections.size) { panic("the reader only puts members in a group") }
  options = smaller_sections(design, sections, group)
  found = try parallel.find_where(options, option => {
    passes(design, frame, with_section(sections, group, option))
  })

  with_section(sections, group, options[found])
}

// Returns the stock sections that fit inside each drawn one in the group, and use less wood than
// each has now. The smallest is first, and of equal areas the deepest.
fn smaller_sections(design: Design, sections: [Section], group: [Size]) -> List<Section> {
  proved require sections.size == design.members.size, every i in group { i < sections.size }

  claim every option in result {
    design.stock.has(option.width) and design.stock.has(option.depth)
  }

  claim every option in result {
    every i in group { option.fits_in(design.members[i].section) }
  }

  all = design.stock.flat_map(width => design.stock.map(depth => Section { width, depth }))
  options = all.filter(option => is_option(design, sections, group, option))
  options.sorted_by(option => (option.area(), option.width))
}

fn is_option(design: Design, sections: [Section], group: [Size], option: Section) -> Bool {
  group.all(i => option.fits_in(design.members[i].section) and option.area() < sections[i].area())
}

fn with_section(sections: [Section], group: [Size], section: Section) -> List<Section> {
  List.filled_by(sections.size, i => if group.has(i) { section } else { sections[i] })
}
