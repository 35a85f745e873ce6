import random

type Bands = Int where 0 <= it <= 3

test "each lane's solution puts its right-hand side back" (
  seed: u32,
  coupled: Bands,
  alone: Bands,
) {
  var rng = random.new(seed)
  count = coupled + alone
  var rows = List.filled(side * count, List.filled(side * count, 0.0))
  var diagonal = List.filled(count, zero_block), right = List.filled(count, zero_block)
  for row in 0..side * count {
    diagonal[row / side][row % side] =
      lanes.by_lane(_ => if rng.chance(0.5) { 20.0 } else { -30.0 })
    right[row / side][row % side] = lanes.by_lane(_ => rng.normal())
    for column in (if row < side * coupled { 0 } else { row - row % side })..=row {
      value = rng.float()
      (rows[row][column], rows[column][row]) = (value, value)
    }
  }

  common = Common.new(count, coupled, (band, row, column) => rows[band * side + row][column])
  var factored = Factored.new(), solution = copy right, work = lanes.zeros
  factored.factor(common, diagonal)
  factored.forward(edit solution)
  product = factored.product(solution, solution)
  factored.backward(edit solution)
  for index, row in rows {
    (band, k) = (index / side, index % side)
    var left_over = right[band][k] - diagonal[band][k] * solution[band][k]
    for column, value in row { left_over -= solution[column / side][column % side] * value }
    expect left_over.of.all(value => value.abs() < 1e-12)
    work += right[band][k] * solution[band][k]
  }

  expect (work - product).of.all(value => value.abs() < 1e-12)
}
