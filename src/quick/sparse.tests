import random

type NodeCount = Int where 2 <= it <= 14

test "the solution puts the right-hand sides back" (seed: u32, node_count: NodeCount) {
  var rng = random.new(seed), edges = List<(Size, Size)>()
  for node in 1..node_count {
    for _ in 0..rng.between(1, 3) { edges.push((rng.below(node), node)) }
  }

  anchor = rng.below(node_count)
  pattern = Pattern.new(node_count, edges, anchor, [rng.below(node_count), rng.below(node_count)])

  // The matrix is also kept as a list of its entries. Its diagonal outweighs the rest.
  var blocks = List.filled(pattern.block_count(), zero_block), entries = List<(Int, Int, F64)>()
  for row in 0..6 * node_count {
    blocks[row / 6][row % 6].of[row % 6] = 99.0
    entries.push((row, row, 99.0))
  }

  for (a, b) in edges {
    link = pattern.link(a, b) else continue
    for _ in 0..9 {
      (i, j, value) = (rng.below(6), rng.below(6), rng.float())
      (column, row) = if link.is_first_column { (i, j) } else { (j, i) }
      blocks[link.block][column].of[row] += value
      entries.extend([(6 * a + i, 6 * b + j, value), (6 * b + j, 6 * a + i, value)])
    }
  }

  var left_over = List.filled(node_count, zero_block)
  for row in 0..6 * node_count {
    left_over[row / 6][row % 6] = lanes.by_lane(_ => rng.normal())
  }

  var solution = copy left_over
  expect pattern.factor(edit blocks)
  pattern.solve(blocks, edit solution)
  for (row, column, value) in entries {
    left_over[row / 6][row % 6] -= solution[column / 6][column % 6] * value
  }

  expect solution[anchor] == zero_block
  for node, block in left_over {
    expect node == anchor or block.all(row => row.of.all(value => value.abs() < 1e-12))
  }
}

test "a matrix that isn't positive definite is refused" {
  pattern = Pattern.new(2, [(0, 1)], 0, [])
  var blocks = List.filled(pattern.block_count(), zero_block)
  expect not pattern.factor(edit blocks)
}
