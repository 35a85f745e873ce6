import random

type Unknowns = Int where 0 <= it <= 9

test "each lane's solution of its own matrix puts the right-hand side back" (
  seed: u32,
  size: Unknowns,
) {
  // The diagonal outweighs the rest.
  var rng = random.new(seed), rows = List.filled(size, List.filled(size, lanes.zeros))
  for row in 0..size {
    for column in 0..=row {
      value = lanes.by_lane(_ => rng.float() + if row == column { 10.0 } else { 0.0 })
      (rows[row][column], rows[column][row]) = (value, value)
    }
  }

  right = List.filled_by(size, _ => lanes.by_lane(_ => rng.normal()))
  var lower = List<Lanes>(), solution = copy right
  for index, row in rows { lower.extend(row[..=index]) }
  solve(edit lower, edit solution)
  for index, row in rows {
    var left_over = right[index]
    for column, value in row { left_over -= value * solution[column] }
    expect left_over.of.all(value => value.abs() < 1e-12)
  }
}
