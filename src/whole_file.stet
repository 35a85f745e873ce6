// The checks on a chair file that have to wait until all of its lines are read.
import ./design { Design }
import ./joint_layout
import ./leans
import ./mechanics { negligible_length }
import ./mistakes { Mistake, bad }
import ./sawing

// Returns the design with its fittings, or fails with the first of its mistakes in this order.
pub fn complete(draft: Design, has_safety: Bool, flush_line_numbers: [Int]) -> Design {
  for i, members in draft.flush_lines { check_flush_line(draft, members, flush_line_numbers[i]) }
  if draft.members.is_empty() { fail bad("there are no members") }
  check_meetings(draft)
  if draft.cases.is_empty() { fail bad("there are no load cases") }
  if draft.stock.is_empty() and not draft.slim_lines.is_empty() {
    fail bad("slim needs a stock line")
  }

  if not has_safety { fail bad("there's no safety line, such as: safety 2") }
  for case in draft.cases {
    if case.lean is some((a, b)) { leans.check(draft, case.name, a, b) }
  }

  design = Design { ..draft, fittings: joint_layout.find(draft) }
  check_shoulders(design)
  design
}

// A slim line's members are kept alike, so a flush line needs all of them or none.
fn check_flush_line(design: Design, members: [Size], line_number: Int) {
  flushed = Set.of(members)
  for group in design.slim_lines {
    if group.any(i => flushed.has(i))
        and group.first_where(i => not flushed.has(i)) is some(left_out) {
      name = design.members[left_out].name
      fail Mistake {
        line: line_number,
        problem: "it has only some of a slim line's members, and leaves out {name}",
      }
    }
  }
}

fn check_meetings(design: Design) {
  var members_at = List.filled(design.nodes.size, List<Text>())
  for member in design.members {
    for node in member.nodes { members_at[node].push(member.name) }
  }

  for index, node in design.nodes {
    if members_at[index].is_empty() { fail bad("no member goes through the node {node.name}") }
    if members_at[index] is [only] and node.host is none {
      fail bad("{only} has a joint at {node.name}, but no other member goes through that node")
    }
  }
}

// A host never grows when it's slimmed, so there's at least as much between the shoulders as cut.
fn check_shoulders(design: Design) {
  for i, lengths in sawing.lengths(design, design.drawn_sections()) {
    if lengths.shoulders is some(between) and between < negligible_length {
      fail bad("{design.members[i].name} has nothing between its shoulders")
    }
  }
}
