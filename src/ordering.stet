// Numbers a graph's nodes so that neighbors are close together, which keeps the skyline low. This
// is the reverse Cuthill-McKee order.

// No path leads from node 0 to `node`.
pub data Unreached { node: Size }

pub fn narrow_order(node_count: Size, edges: [(Size, Size)]) -> List<Size> {
  require node_count > 0

  var neighbors = List.filled(node_count, List<Size>())
  for (a, b) in edges {
    neighbors[a].push(b)
    neighbors[b].push(a)
  }

  degrees = neighbors.map(others => others.size)
  for edit others in neighbors { others.sort_by(other => degrees[other]) }

  // The first search only finds a node at the edge of the graph, to start the second from.
  farthest = breadth_first(neighbors, 0)[node_count - 1]
  breadth_first(neighbors, farthest).reversed()
}

fn breadth_first(neighbors: [List<Size>], start: Size) -> List<Size> {
  var order: List<Size> = [start], seen = List.filled(neighbors.size, false), next = 0
  seen[start] = true
  while next < order.size {
    for other in neighbors[order[next]] {
      if not seen[other] { order.push(other) }
      seen[other] = true
    }

    next += 1
  }

  if seen.find(false) is some(node) { fail Unreached { node } }
  order
}

expect narrow_order(5, [(0, 3), (4, 1), (0, 4), (2, 3)]) == [2, 3, 0, 4, 1]
expect narrow_order(4, [(0, 1), (2, 3)]) fails Unreached { node: 2 }
