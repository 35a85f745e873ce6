import random

type Rows = List<List<F64>>

// The plain version: Gaussian elimination of the whole matrix, for one right-hand side.
fn plain_solve(take matrix: Rows, take right: List<F64>) -> List<F64> {
  var a = take matrix, x = take right
  for k in 0..x.size {
    for row in k + 1..x.size {
      ratio = a[row][k] / a[k][k]
      for column in k..x.size { a[row][column] -= ratio * a[k][column] }
      x[row] -= ratio * x[k]
    }
  }

  for row in reverse 0..x.size {
    for column in row + 1..x.size { x[row] -= a[row][column] * x[column] }
    x[row] /= a[row][row]
  }

  x
}

// A positive definite matrix with a ragged skyline.
fn random_rows(edit rng: random.Rng, size: Size) -> Rows {
  var rows = List.filled(size, List.filled(size, 0.0))
  for row in 0..size {
    rows[row][row] += 0.1
    reach = if rng.chance(0.1) { row } else { min(row, 5) }
    for column in row - rng.below(reach + 1)..row {
      value = 2.0 * rng.float() - 1.0
      rows[row][column] = value
      rows[column][row] = value
      rows[row][row] += value.abs()
      rows[column][column] += value.abs()
    }
  }

  rows
}

fn tiled(rows: Rows) -> Matrix {
  first_columns = List.filled_by(rows.size, row => rows[row].find_where(x => x != 0.0) else row)
  var matrix = Matrix.new(first_columns)
  for row, first in first_columns {
    for column in first..=row { matrix.add(row, column, rows[row][column]) }
  }

  matrix
}

fn expect_plain_answers(seed: Int, size: Size, count: Size) {
  var rng = random.new(seed), vectors = Vectors.new(size, count)
  rows = random_rows(edit rng, size)
  rights = List.filled_by(count, _ => List.filled_by(size, _ => rng.float() - 0.5))
  for vector, right in rights {
    for row, value in right { vectors.at(vector, row) = value }
  }

  tiled(rows).factor(0.0).solve(edit vectors)
  for vector, right in rights {
    for row, expected in plain_solve(rows, right) {
      expect vectors.at(vector, row).is_near(expected, 1e-11)
    }
  }
}

type Unknowns = Int where 0 <= it <= 34
type Sides = Int where 0 <= it <= 10

test "tiles give the plain version's answers" (seed: u32, size: Unknowns, count: Sides) {
  expect_plain_answers(seed, size, count)
}

test "tiles give the plain answers at sizes around the edges of tiles and panels" {
  expect_plain_answers(1, each(1, 7, 8, 9, 16, 41), each(1, 8, 9, 17))
}

test "a singular matrix is refused at the row that depends on earlier ones" {
  row = each(1, 7, 8, 19)
  var rows = List.filled_by(20, i => List.filled_by(20, j => if i == j { 4.0 } else { 0.0 }))
  rows[row][0] = -4.0
  expect tiled(rows).factor(1e-9) fails Singular { row }
}

test "a pivot that isn't a positive number is refused" {
  pivot = each(0.0, -1.0, F64.nan(), F64.infinity())
  expect tiled([[pivot]]).factor(0.0) fails Singular { row: 0 }
}
