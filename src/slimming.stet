// Looks for smaller stock sizes with which the chair still passes.
//
// Every trial solves the whole chair again. A slimmer rail sheds load onto its neighbors, weakens
// its own joints and makes the chair easier to tip, so its old forces don't settle anything.
import parallel
import ./assessment
import ./design { Design }
import ./frame { Frame }
import ./quick/scout { Scout }
import ./timber { Section, with_section }

// Whether the chair passes every case. One that can't be solved accurately doesn't.
pub fn passes(design: Design, frame: Frame, sections: [Section]) -> Bool {
  results = assessment.assess(design, frame, sections) catch _ { return false }
  assessment.all_pass(results)
}

// This leaves out only a check that panics, after which nothing is printed.
pub spec fn is_confirmed(design: Design, frame: Frame, sections: [Section]) -> Bool {
  if passes(design, frame, sections) returns answer { answer }
}

// Each member is as it was drawn, or else the maker asked for it to be slimmed, and it has two
// stock dimensions that are no larger than the drawn ones.
pub spec fn keeps_to_stock(design: Design, sections: [Section]) -> Bool {
  sections.size == design.members.size and every i in 0..sections.size {
    drawn = design.members[i].section
    sections[i] == drawn
      or (design.stock.has(sections[i].width)
        and design.stock.has(sections[i].depth)
        and sections[i].width <= drawn.width
        and sections[i].depth <= drawn.depth
        and any group in design.groups { group.has(i) })
  }
}

// Gives each group in turn the smallest section that passes, until none of them can get smaller.
pub fn slim(design: Design, frame: Frame) -> List<Section> {
  tested claim keeps_to_stock(design, result)
  tested claim identical(result, design.drawn_sections()) or is_confirmed(design, frame, result)

  estimated = search(design, frame, is_quick: true)
  if estimated == design.drawn_sections() or passes(design, frame, estimated) { return estimated }
  search(design, frame, is_quick: false)
}

// A quick search goes by estimates wherever they leave no doubt.
fn search(design: Design, frame: Frame, is_quick: Bool) -> List<Section> {
  tested claim keeps_to_stock(design, result)
  tested claim is_quick
    or identical(result, design.drawn_sections())
    or is_confirmed(design, frame, result)

  var scout = if is_quick and not design.groups.is_empty() {
    Scout.new(design, frame)
  } else {
    none
  }

  var sections = design.drawn_sections(), next = 0, settled = 0
  while settled < design.groups.size {
    group = design.groups[next]
    if group.any(i => i >= sections.size) { panic("the reader only puts members in a group") }
    options = smaller_sections(design, sections, group)
    found = if edit scout is some(quick) {
      quick.first_passing(next, options, trial => passes(design, frame, trial))
    } else {
      parallel.find_where(
        options,
        option => passes(design, frame, with_section(sections, group, option)),
      )
    }

    if found is some(index) {
      sections = with_section(sections, group, options[index])
      settled = 0
    }

    settled += 1
    next = (next + 1) % design.groups.size
  }

  sections
}

// Returns the stock sections that fit inside each drawn one in the group, and use less wood than
// each has now. The smallest is first, and of equal areas the deepest.
fn smaller_sections(design: Design, sections: [Section], group: [Size]) -> List<Section> {
  proved require sections.size == design.members.size, every i in group { i < sections.size }

  tested claim every option in result {
    design.stock.has(option.width) and design.stock.has(option.depth)
  }

  tested claim every option in result {
    every i in group { option.fits_in(design.members[i].section) }
  }

  all = design.stock.flat_map(width => design.stock.map(depth => Section { width, depth }))
  options = all.filter(option => is_option(design, sections, group, option))
  options.sorted_by(option => (option.area(), option.width))
}

fn is_option(design: Design, sections: [Section], group: [Size], option: Section) -> Bool {
  group.all(i => option.fits_in(design.members[i].section) and option.area() < sections[i].area())
}
