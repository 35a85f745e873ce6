// The straight runs of a chair's members. Two that share two nodes would be the same piece of wood,
// counted twice.
import ./design { Node }
import ./mechanics { negligible_length }
import ./mistakes { bad }

pub type Runs {
  members: List<Text> = [],                // The member that each run is part of.
  at_nodes: Map<Int, List<Size>> = Map(),  // The runs that go through each node.
}

pub fn Runs.new() -> Runs { Runs {} }

// `path` has the member's nodes. Fails if another member already takes one of its runs.
pub fn Runs.add_member(edit self, member: Str, path: [Size], nodes: [Node]) {
  for run in split_at_bends(path, nodes) { @add(member, run, nodes) }
}

// Each bend ends one run and begins the next.
fn split_at_bends(path: [Size], nodes: [Node]) -> List<List<Size>> {
  var runs = List<List<Size>>(), first = 0
  for i in 1..path.size - 1 {
    here = nodes[path[i]].at
    (before, after) = (here - nodes[path[i - 1]].at, nodes[path[i + 1]].at - here)
    off_line = before.cross(after).length() / (before + after).length()
    if before.dot(after) > 0.0 and off_line < negligible_length { continue }
    runs.push(path[first..=i])
    first = i
  }

  runs.push(path[first..])
  runs
}

fn Runs.add(edit self, member: Str, run: [Size], nodes: [Node]) {
  var met_at = Map<Int, Size>()
  for node in run {
    edit others = @at_nodes.get_or_insert(node, [])
    for other in others {
      if met_at.get(other) is some(earlier) {
        (from, to) = (nodes[earlier].name, nodes[node].name)
        fail bad("{member} runs straight from {from} to {to}, and so does {@members[other]}")
      }

      met_at[other] = node
    }

    others.push(@members.size)
  }

  @members.push(member)
}
