// Looks for smaller stock sizes with which the chair still passes.
//
// Every trial solves the whole chair again. A slimmer rail sheds load onto its neighbors, weakens
// its own joints and makes the chair easier to tip, so its old forces don't settle anything.
import parallel
import ./assessment { CaseResult }
import ./design { Design }
import ./frame { Frame }
import ./quick/scout { Scout }
import ./timber { Section, with_section }

// Whether the chair passes every case. One that can't be solved accurately doesn't.
pub fn passes(design: Design, frame: Frame, sections: [Section]) -> Bool {
  results = assessment.assess(design, frame, sections) catch _ { return false }
  assessment.all_pass(results)
}

// This leaves out only a check that panics, after which nothing is printed.
pub spec fn is_confirmed(design: Design, frame: Frame, sections: [Section]) -> Bool {
  if passes(design, frame, sections) returns answer { answer }
}

// Each member is as it was drawn, or else the maker asked for it to be slimmed, and it has two
// stock dimensions that are no larger than the drawn ones.
pub spec fn keeps_to_stock(design: Design, sections: [Section]) -> Bool {
  sections.size == design.members.size and every i in 0..sections.size {
    drawn = design.members[i].section
    sections[i] == drawn
      or (design.stock.has(sections[i].width)
        and design.stock.has(sections[i].depth)
        and sections[i].width <= drawn.width
        and sections[i].depth <= drawn.depth
        and any group in design.groups { group.has(i) })
  }
}

// The sizes to cut, and how the chair does with them in each case.
pub data Cut { sections: List<Section>, results: List<CaseResult> }

pub spec fn has_own_results(design: Design, frame: Frame, cut: Cut) -> Bool {
  if assessment.assess(design, frame, cut.sections) returns results {
    identical(results, cut.results)
  }
}

// Gives each group in turn the smallest section that passes, until none of them can get smaller.
// Returns none if the chair is to be cut as it was drawn.
pub fn slim(design: Design, frame: Frame) -> Cut? {
  claim if result is some(cut) { keeps_to_stock(design, cut.sections) }
  claim if result is some(cut) { is_confirmed(design, frame, cut.sections) }
  claim if result is some(cut) { has_own_results(design, frame, cut) }

  if design.groups.is_empty() { return none }
  estimated = search(design, frame, is_quick: true)
  if estimated == design.drawn_sections() { return none }

  // No size is suggested on an estimate's word alone.
  confirm(design, frame, estimated)
    else confirm(design, frame, search(design, frame, is_quick: false))
}

fn confirm(design: Design, frame: Frame, sections: [Section]) -> Cut? {
  results = assessment.assess(design, frame, sections) catch _ { return none }
  if assessment.all_pass(results) { Cut { sections, results } } else { none }
}

// A quick search goes by estimates wherever they leave no doubt.
fn search(design: Design, frame: Frame, is_quick: Bool) -> List<Section> {
  claim keeps_to_stock(design, result)
  claim is_quick
    or identical(result, design.drawn_sections())
    or is_confirmed(design, frame, result)

  var scout = if is_quick { Scout.new(design, frame) } else { none }
  stock = stock_sections(design)
  var sections = design.drawn_sections(), next = 0, settled = 0
  while settled < design.groups.size {
    group = design.groups[next]
    options = smaller_sections(design, stock, sections, group)
    found = if edit scout is some(quick) {
      quick.first_passing(next, options, trial => passes(design, frame, trial))
    } else {
      parallel.find_where(
        options,
        option => passes(design, frame, with_section(sections, group, option)),
      )
    }

    if found is some(index) {
      sections = with_section(sections, group, options[index])
      settled = 0
    }

    settled += 1
    next = (next + 1) % design.groups.size
  }

  sections
}

// Returns the stock sections that fit inside some group's members. The smallest is first, and of
// equal areas the deepest.
fn stock_sections(design: Design) -> List<Section> {
  claim every option in result {
    design.stock.has(option.width) and design.stock.has(option.depth)
  }

  rooms = design.groups.map(group => room_in(design, group))
  sizes = design.stock.sorted()
  var all = List<Section>()
  for width in sizes {
    var deepest = 0
    for room in rooms {
      if width <= room.width { deepest = max(deepest, room.depth) }
    }

    for depth in sizes {
      if depth > deepest { break }
      all.push(Section { width, depth })
    }
  }

  // Positive floats are in the order of their bits.
  all.sort_by_int(option => Int(option.area().bits()))
  all
}

// Returns the largest section that fits inside each drawn one in the group.
fn room_in(design: Design, group: [Size]) -> Section {
  claim every i in group {
    i < design.members.size and result.fits_in(design.members[i].section)
  }

  var room = Section { width: Int.max_value(), depth: Int.max_value() }
  for i in group {
    drawn = design.members[i].section
    room = Section { width: min(room.width, drawn.width), depth: min(room.depth, drawn.depth) }
  }

  room
}

// Returns those of `stock` that fit inside each drawn section in the group, and use less wood than
// each has now.
fn smaller_sections(
  design: Design,
  stock: [Section],
  sections: [Section],
  group: [Size],
) -> List<Section> {
  claim every option in result { stock.has(option) }
  claim every option in result {
    every i in group { option.fits_in(design.members[i].section) }
  }

  room = room_in(design, group)
  count = stock.partition_point(option => group.all(i => option.area() < sections[i].area()))
  stock[..count].filter(option => option.fits_in(room))
}
