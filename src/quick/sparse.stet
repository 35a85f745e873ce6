// Cholesky's method with one tile for each pair of nodes that touch. A chair is mostly chains of
// nodes, so this takes a fraction of the skyline's work.
import ../lanes { Lanes, zeros }
import ../mechanics { freedoms }
import ../tile

// A tile of the matrix, which uses six lanes, or one node's rows of eight right-hand sides.
pub type Block = [Lanes; freedoms]

pub const zero_block: Block = [zeros; freedoms]

// A Block that's ever copied whole stays in memory, so the kernels copy theirs by these.
pub inline fn load(block: Block) -> Block {
  [block[0], block[1], block[2], block[3], block[4], block[5]]
}

pub inline fn store(edit target: Block, block: Block) {
  for i in 0..freedoms { target[i] = block[i] }
}

pub inline fn clear(edit blocks: [Block]) {
  for edit block in blocks { store(edit block, zero_block) }
}

// The column of one node. Its blocks below the diagonal are those in `from..to`.
data Column { from: Size, to: Size }

// Where the blocks are. A node's block on the diagonal has that node's number.
pub type Pattern {
  pub readonly anchor: Size,      // It's fixed, and has no row or column.
  ranks: List<Size>,              // The order in which the nodes are eliminated.
  rows: List<Size>,               // The node of each block's row. In a column, they're by rank.
  columns: List<Column>,          // One for each node.
  pub readonly base: List<Size>,  // The nodes that a load on the feet reaches in `forward`.
  pub readonly rest: List<Size>,  // The others, which can all be eliminated first.
}

pub fn Pattern.new(node_count: Size, edges: [(Size, Size)], anchor: Size, feet: [Size]) -> Pattern {
  var neighbors = List.filled(node_count, List<Size>())
  for (a, b) in edges {
    if a == anchor or b == anchor { continue }
    neighbors[a].push_unique(b)
    neighbors[b].push_unique(a)
  }

  order = eliminate_by_degree(edit neighbors)
  var ranks = List<Size>.filled(node_count, 0), is_base = List.filled(node_count, false)
  for rank, node in order { ranks[node] = rank }
  for foot in feet { is_base[foot] = true }

  var rows = List<Size>.filled_by(node_count, node => node), base = List<Size>()
  var columns = List.filled(node_count, Column { from: 0, to: 0 }), rest = List<Size>()
  for node in order {
    if node == anchor { continue }
    columns[node] = Column { from: rows.size, to: rows.size + neighbors[node].size }
    rows.append(neighbors[node].sorted_by(other => ranks[other]))
    if is_base[node] {
      base.push(node)
      for other in neighbors[node] { is_base[other] = true }
    } else {
      rest.push(node)
    }
  }

  Pattern { anchor, ranks, rows, columns, base, rest }
}

// Returns the order of always removing a node with the fewest neighbors, and joining those to each
// other. Each node is left with the neighbors that it had when it was removed.
fn eliminate_by_degree(edit neighbors: [List<Size>]) -> List<Size> {
  var queue = Heap<(Size, Size)>(), order = List<Size>()
  var is_removed = List.filled(neighbors.size, false), is_known = List.filled(neighbors.size, false)
  for node, others in neighbors { queue.push((others.size, node), (a, b) => a < b) }
  while queue.pop((a, b) => a < b) is some((degree, node)) {
    if is_removed[node] or degree != neighbors[node].size { continue }
    is_removed[node] = true
    order.push(node)
    around = copy neighbors[node]
    for other in around {
      edit known = neighbors[other]
      known.retain(next => next != node)
      for next in known { is_known[next] = true }
      for next in around {
        if next != other and not is_known[next] { known.push(next) }
      }

      for next in known { is_known[next] = false }
      queue.push((known.size, other), (a, b) => a < b)
    }
  }

  order
}

pub fn Pattern.block_count(self) -> Size { @rows.size }

// The block between two nodes, and whether the first of them has its column.
pub data Link { block: Size, is_first_column: Bool }

// Returns none if either node is the anchor. They have to be the ends of an edge.
pub fn Pattern.link(self, a: Size, b: Size) -> Link? {
  if a == @anchor or b == @anchor { return none }
  is_first_column = @ranks[a] < @ranks[b]
  (column, row) = if is_first_column { (@columns[a], b) } else { (@columns[b], a) }
  offset = @rows[column.from..column.to].find(row) else panic("every edge has a block")
  Link { block: column.from + offset, is_first_column }
}

// Subtracts `left × transpose(right)` from `target`.
inline fn subtract_outer(edit target: Block, left: Block, right: Block) {
  for column in 0..freedoms {
    var sum = target[column]
    for k in 0..freedoms { sum = sum.plus_scaled(-left[k], right[k].of[column]) }
    target[column] = sum
  }
}

// Replaces a matrix by its factor. Returns false if it isn't positive definite.
pub simd fn Pattern.factor(self, edit blocks: [Block]) -> Bool {
  for nodes in [@rest[..], @base[..]] {
    for node in nodes {
      if tile.factor(edit blocks[node], 0.0) is not none { return false }
      Column { from, to } = @columns[node]
      for i in from..to {
        var block = load(blocks[i])
        tile.divide_by_transpose(edit block, blocks[node])
        store(edit blocks[i], block)
      }

      for i in from..to {
        right = copy blocks[i]
        subtract_outer(edit blocks[@rows[i]], right, right)
        var target = @columns[@rows[i]].from
        for below in i + 1..to {
          while @rows[target] != @rows[below] { target += 1 }
          left = load(blocks[below])
          subtract_outer(edit blocks[target], left, right)
        }
      }
    }
  }

  true
}

// Does these nodes' part of the first half of a solve. `panel` has a block for each node.
pub simd fn Pattern.forward(self, factor: [Block], nodes: [Size], edit panel: [Block]) {
  for node in nodes {
    var block = load(panel[node])
    tile.divide_by_transpose(edit block, factor[node])
    store(edit panel[node], block)
    Column { from, to } = @columns[node]
    for i in from..to { subtract_outer(edit panel[@rows[i]], block, factor[i]) }
  }
}

// Does their part of the second half, which leaves their movements in the panel.
pub simd fn Pattern.backward(self, factor: [Block], nodes: [Size], edit panel: [Block]) {
  panel[@anchor] = zero_block
  for node in reverse nodes {
    var block = load(panel[node])
    Column { from, to } = @columns[node]
    for i in reverse from..to {
      tile.subtract_product(edit block, panel[@rows[i]], factor[i])
    }

    tile.divide(edit block, factor[node])
    store(edit panel[node], block)
  }
}

// Replaces eight right-hand sides by their solutions.
pub fn Pattern.solve(self, factor: [Block], edit panel: [Block]) {
  @forward(factor, @rest, edit panel)
  @solve_base(factor, edit panel)
  @backward(factor, @rest, edit panel)
}

// The middle of a solve, which is all that it takes to see how loads on the feet move the feet.
pub fn Pattern.solve_base(self, factor: [Block], edit panel: [Block]) {
  @forward(factor, @base, edit panel)
  @backward(factor, @base, edit panel)
}
