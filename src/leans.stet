// Which two feet a chair can lean on.
import ./design { Design }
import ./mechanics { negligible_length }
import ./mistakes { bad }

// A foot that's nearer than this to a lean's line would stay on the floor, and take some of the
// load.
const clearance = 10.0

// Fails unless all of the other feet are clear of the line through a and b, and on one side of it.
pub fn check(design: Design, case: Str, a: Size, b: Size) {
  (first, second) = (design.nodes[a], design.nodes[b])
  line = second.at - first.at
  for index, node in design.nodes {
    if index == a or index == b or not node.is_foot() { continue }
    if line.cross(node.at - first.at).length() / line.length() < clearance - negligible_length {
      fail bad(
        "the case {case} can't lean on {first.name} and {second.name}, since {node.name} is less "
          + "than {clearance} mm from the line through them"
      )
    }
  }

  if design.inward_from(a, b) is none {
    fail bad("the case {case} can't lean on two feet that have others on both sides")
  }
}
