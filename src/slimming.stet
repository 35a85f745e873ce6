// Looks for smaller stock sizes with which the chair still passes, and its joints still fit.
//
// The members on one slim line are a group, and get the same section.
//
// Every trial solves the whole chair again. A slimmer rail sheds load onto its neighbors, weakens
// its own joints and makes the chair easier to tip, so its old forces don't settle anything.
import parallel
import ./assessment { CaseResult }
import ./design { Design }
import ./frame { Frame }
import ./joint_fit { every_joint_fits }
import ./quick/scout { Scout }
import ./timber { Millimeters, Section, with_section }

// Whether the chair passes every case. One that can't be solved accurately doesn't.
pub fn passes(design: Design, frame: Frame, sections: [Section]) -> Bool {
  results = assessment.assess(design, frame, sections) catch _ { return false }
  assessment.all_pass(results)
}

// This leaves out only a check that panics, after which nothing is printed.
pub spec fn is_confirmed(design: Design, frame: Frame, sections: [Section]) -> Bool {
  if passes(design, frame, sections) returns answer { answer }
}

// Each member is as it was drawn, or else the maker asked for it to be slimmed, and it has two
// stock dimensions that are no larger than the drawn ones.
pub spec fn keeps_to_stock(design: Design, sections: [Section]) -> Bool {
  sections.size == design.members.size and every i in 0..sections.size {
    drawn = design.members[i].section
    sections[i] == drawn
      or (design.stock.has(sections[i].width)
        and design.stock.has(sections[i].depth)
        and sections[i].width <= drawn.width
        and sections[i].depth <= drawn.depth
        and any group in design.slim_lines { group.has(i) })
  }
}

// Each stock section that would save wood in this group, with the rest as drawn, leaves a joint
// that doesn't fit or is refused by a full solve.
spec fn is_least(design: Design, frame: Frame, group: [Size]) -> Bool {
  every width in design.stock {
    every depth in design.stock {
      option = Section { width, depth }
      trial = with_section(design.drawn_sections(), group, option)
      if saves_wood(design, option, group) and every_joint_fits(design, trial) {
        is_refused(design, frame, trial)
      }
    }
  }
}

// It fits in each member, and takes some wood off at least one of them.
spec fn saves_wood(design: Design, option: Section, group: [Size]) -> Bool {
  (every i in group {
    design.members.get(i) is some(member) and option.fits_in(member.section)
  })
    and any i in group {
      design.members.get(i) is some(member) and option != member.section
    }
}

spec fn is_refused(design: Design, frame: Frame, sections: [Section]) -> Bool {
  opaque

  if passes(design, frame, sections) returns answer { not answer }
}

pub spec fn nothing_smaller_passes(design: Design, frame: Frame) -> Bool {
  every group in design.slim_lines { is_least(design, frame, group) }
}

// The sizes to cut, and how the chair does with them in each case.
pub data Cut { sections: List<Section>, results: List<CaseResult> }

pub spec fn has_own_results(design: Design, frame: Frame, cut: Cut) -> Bool {
  if assessment.assess(design, frame, cut.sections) returns results {
    identical(results, cut.results)
  }
}

// Gives each group in turn the smallest section that passes, until none of them can get smaller.
// Returns none if the chair is to be cut as it was drawn.
pub fn slim(design: Design, frame: Frame) -> Cut? {
  claim if result is some(cut) {
    is_slimmer(design, frame, cut)
  } else {
    nothing_smaller_passes(design, frame)
  }

  if design.slim_lines.is_empty() { return none }
  settle(design, frame, search(design, frame, is_quick: true))
}

spec fn is_slimmer(design: Design, frame: Frame, cut: Cut) -> Bool {
  keeps_to_stock(design, cut.sections)
    and every_joint_fits(design, cut.sections)
    and is_confirmed(design, frame, cut.sections)
    and has_own_results(design, frame, cut)
    and cut.sections != design.drawn_sections()
}

// Nothing is said on an estimate's word alone. If its sizes fail, or it found none, the search
// starts over with full solves.
fn settle(design: Design, frame: Frame, estimated: [Section]) -> Cut? {
  proved require keeps_to_stock(design, estimated)
  proved require estimated == design.drawn_sections() or every_joint_fits(design, estimated)
  claim if result is some(cut) {
    is_slimmer(design, frame, cut)
  } else {
    nothing_smaller_passes(design, frame)
  }

  drawn = design.drawn_sections()
  if estimated != drawn and confirm_cases(design, frame, estimated) is some(cut) { return cut }
  solved = search(design, frame, is_quick: false)
  if solved == drawn { none } else { confirm_cases(design, frame, solved) }
}

// Returns none unless the chair passes every case. It doesn't look at whether the joints fit.
pub fn confirm_cases(design: Design, frame: Frame, sections: [Section]) -> Cut? {
  results = assessment.assess(design, frame, sections) catch _ { return none }
  if assessment.all_pass(results) { Cut { sections, results } } else { none }
}

// A quick search goes by estimates wherever they leave no doubt.
fn search(design: Design, frame: Frame, is_quick: Bool) -> List<Section> {
  claim keeps_to_stock(design, result)
  claim result == design.drawn_sections() or every_joint_fits(design, result)
  claim is_quick
    or identical(result, design.drawn_sections())
    or is_confirmed(design, frame, result)
  claim if not is_quick and result == design.drawn_sections() {
    nothing_smaller_passes(design, frame)
  }

  var scout = if is_quick { Scout.new(design, frame) } else { none }
  stock = stock_sections(design)
  var sections = design.drawn_sections(), next = 0, settled = 0
  while settled < design.slim_lines.size {
    // Every size so far is from the stock list, whichever search chose it.
    invariant keeps_to_stock(design, sections)

    // After each change every joint fits, and not just those of the group that changed.
    invariant sections == design.drawn_sections() or every_joint_fits(design, sections)
    invariant if not is_quick {
      scout is none
        and if has_shrunk(design, sections) {
          is_confirmed(design, frame, sections)
        } else {
          sections == design.drawn_sections()
            and 0 <= settled <= design.slim_lines.size
            and (next == settled or settled == design.slim_lines.size)
            and every done in 0..settled { is_least(design, frame, design.slim_lines[done]) }
        }
    }

    if slim_group(design, frame, stock, sections, next, edit scout) is some(slimmer) {
      sections = slimmer
      settled = 0
    }

    settled += 1
    next = (next + 1) % design.slim_lines.size
  }

  sections
}

// Returns the sections with the smallest one that passes for this group, if it can get smaller.
fn slim_group(
  design: Design,
  frame: Frame,
  stock: [Section],
  sections: [Section],
  index: Size,
  edit scout: Scout?,
) -> List<Section>? {
  proved require is_stock(design, stock) and has_all_options(design, stock)
  proved require keeps_to_stock(design, sections)
  claim if result is some(slimmer) {
    keeps_to_stock(design, slimmer)
      and has_shrunk(design, slimmer)
      and every_joint_fits(design, slimmer)
  }

  claim if old scout is none {
    scout is none
      and if result is some(slimmer) {
        is_confirmed(design, frame, slimmer)
      } else {
        sections != design.drawn_sections() or is_least(design, frame, design.slim_lines[index])
      }
  }

  group = design.slim_lines[index]
  options =
    those_that_fit(design, sections, group, smaller_sections(design, stock, sections, group))
  found = if edit scout is some(quick) {
    quick.first_passing(index, options, trial => passes(design, frame, trial))
  } else {
    first_passing_in_full(design, frame, sections, group, options)
  }

  with_section(sections, group, options[try found])
}

// Returns the group's options with which every joint fits, while the other members stay as they
// are.
fn those_that_fit(
  design: Design,
  sections: [Section],
  group: [Size],
  take options: List<Section>,
) -> List<Section> {
  claim every option: Section {
    result.has(option)
      == (options.has(option) and every_joint_fits(design, with_section(sections, group, option)))
  }

  if design.fittings.is_empty() { return options }
  options.filter(option => joint_fit.all_fit(design, with_section(sections, group, option)))
}

fn first_passing_in_full(
  design: Design,
  frame: Frame,
  sections: [Section],
  group: [Size],
  options: [Section],
) -> Size? {
  claim if result is some(i) {
    i < options.size and is_confirmed(design, frame, with_section(sections, group, options[i]))
  } else {
    every option in options {
      is_refused(design, frame, with_section(sections, group, option))
    }
  }

  // Smaller sections tend to fail in the case that the largest one does.
  largest = with_section(sections, group, try options.last())
  likely = assessment.refusing_panel(design, frame, largest) else 0
  var at: Size = 0
  loop {
    invariant every option in options[..at] {
      is_refused(design, frame, with_section(sections, group, option))
    }

    at += try parallel.find_where(
      options[at..],
      option => assessment.refusing_panel(
        design,
        frame,
        with_section(sections, group, option),
        likely,
      ) is none,
    )
    if passes(design, frame, with_section(sections, group, options[at])) { return at }
    at += 1
  }
}

spec fn has_shrunk(design: Design, sections: [Section]) -> Bool {
  any i, section in sections {
    design.members.get(i) is some(member) and section != member.section
  }
}

spec fn is_stock(design: Design, options: [Section]) -> Bool {
  every option in options {
    design.stock.has(option.width) and design.stock.has(option.depth)
  }
}

spec fn has_all_options(design: Design, options: [Section]) -> Bool {
  every group in design.slim_lines {
    every option: Section {
      if design.stock.has(option.width)
          and design.stock.has(option.depth)
          and saves_wood(design, option, group) {
        options.has(option)
      }
    }
  }
}

// Returns the stock sections that fit inside some group's members. The smallest is first, and of
// equal areas the deepest.
fn stock_sections(design: Design) -> List<Section> {
  claim is_stock(design, result) and has_all_options(design, result)

  rooms = design.slim_lines.map(group => room_in(design, group))
  var all = sections_within(design.stock.sorted(), rooms)

  // Positive floats are in the order of their bits.
  all.sort_by_int(option => Int(option.area().bits()))
  all
}

// Returns each pair of sizes that fits inside one of the rooms.
fn sections_within(sizes: [Millimeters], rooms: [Section]) -> List<Section> {
  claim every option: Section {
    result.has(option)
      == (sizes.has(option.width)
        and sizes.has(option.depth)
        and rooms.any(room => option.fits_in(room)))
  }

  var all = List<Section>()
  for widths, width in sizes {
    invariant every option: Section {
      all.has(option)
        == (sizes[..widths].has(option.width)
          and sizes.has(option.depth)
          and rooms.any(room => option.fits_in(room)))
    }

    spec earlier = all
    for depths, depth in sizes {
      invariant every option: Section {
        all.has(option)
          == (earlier.has(option)
            or (option.width == width
              and sizes[..depths].has(option.depth)
              and rooms.any(room => option.fits_in(room))))
      }

      next = Section { width, depth }
      if rooms.any(room => next.fits_in(room)) { all.push(next) }
    }
  }

  all
}

// Returns the largest section that fits inside each drawn one in the group.
fn room_in(design: Design, group: [Size]) -> Section {
  claim every i in group {
    i < design.members.size and result.fits_in(design.members[i].section)
  }

  claim every option: Section {
    if saves_wood(design, option, group) { option.fits_in(result) }
  }

  var room = Section { width: Int.max_value(), depth: Int.max_value() }
  for i in group {
    drawn = design.members[i].section
    room = Section { width: min(room.width, drawn.width), depth: min(room.depth, drawn.depth) }
  }

  room
}

// Returns those of `stock` that fit inside each drawn section in the group, and use less wood than
// the group has now. Its members are all alike once it's been slimmed, but may not be drawn so.
fn smaller_sections(
  design: Design,
  stock: [Section],
  sections: [Section],
  group: [Size],
) -> List<Section> {
  require sections.size == design.members.size
  claim every option in result { stock.has(option) }
  claim every option in result {
    every i in group { option.fits_in(design.members[i].section) }
  }

  claim every option in result {
    any i in group { option.is_smaller_than(sections[i]) }
  }

  claim if sections == design.drawn_sections() {
    every option in stock {
      if saves_wood(design, option, group) { result.has(option) }
    }
  }

  room = room_in(design, group)
  stock.filter(
    option => option.fits_in(room) and group.any(i => option.is_smaller_than(sections[i]))
  )
}
