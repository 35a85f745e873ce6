// Solves eight small symmetric systems at once, one in each lane. Unlike those of ./dense.stet, the
// matrices can have any size and nothing in common, and each is only solved once.
import ../lanes { Lanes }

// Replaces a vector by its solution. `lower` has the matrices' lower triangle, row by row, and is
// left with L and D.
pub simd fn solve(edit lower: [Lanes], edit vector: [Lanes]) {
  for row in 0..vector.size {
    own = start_of(row)
    for column in 0..row {
      for k in 0..column {
        lower[own + column] -= lower[own + k] * lower[start_of(column) + k]
      }
    }

    for column in 0..row {
      ratio = lower[own + column] / lower[start_of(column) + column]
      lower[own + row] -= ratio * lower[own + column]
      vector[row] -= ratio * vector[column]
      lower[own + column] = ratio
    }
  }

  for row in 0..vector.size { vector[row] /= lower[start_of(row) + row] }
  for row in reverse 0..vector.size {
    for column in 0..row {
      vector[column] -= lower[start_of(row) + column] * vector[row]
    }
  }
}

inline fn start_of(row: Size) -> Size { row * (row + 1) / 2 }
