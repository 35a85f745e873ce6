// The vector kernels of the solver, on square tiles of numbers.
//
// A tile is stored by columns, so `tile[column][row]` is one number and `tile[column]` is a vector.
// Every kernel works on whole columns. They're inlined into the `simd` functions that call them.

pub const side = 8
const half = side / 2

pub type Column = [F64; side]
pub type Tile = [Column; side]

pub const zero: Tile = [[0.0; side]; side]

// The busiest loops add up their products and subtract once, which saves negating each factor.
inline fn add_scaled(edit target: Column, source: Column, factor: F64) {
  for row in 0..side { target[row] = source[row].mul_add(factor, target[row]) }
}

inline fn subtract(edit target: Column, source: Column) {
  for row in 0..side { target[row] -= source[row] }
}

inline fn subtract_scaled(edit target: Column, source: Column, factor: F64) {
  add_scaled(edit target, source, -factor)
}

inline fn scale(edit target: Column, factor: F64) {
  for row in 0..side { target[row] *= factor }
}

// Subtracts the sum of `left[i] × transpose(right[i])` from `target`. Nearly all of a large
// factoring is spent here. It does half of the columns at a time, so that AVX2's registers can hold
// them for the whole sum.
pub inline fn subtract_products(edit target: Tile, left: [Tile], right: [Tile]) {
  require left.size == right.size

  for first in 0..side by half {
    var sums = [[0.0; side]; half]
    for i in 0..left.size {
      for k in 0..side {
        source = left[i][k]
        for column in 0..half {
          add_scaled(edit sums[column], source, right[i][k][first + column])
        }
      }
    }

    for column in 0..half { subtract(edit target[first + column], sums[column]) }
  }
}

// Subtracts `left × right` from `target`.
pub inline fn subtract_product(edit target: Tile, left: Tile, right: Tile) {
  for column in 0..side {
    var sum = [0.0; side]
    for k in 0..side { add_scaled(edit sum, left[k], right[column][k]) }
    subtract(edit target[column], sum)
  }
}

// Replaces the lower triangle of `block` by its Cholesky factor, with the reciprocal of each number
// on the diagonal, so that the kernels below needn't divide. The upper triangle is left with junk.
// Stops at the first column whose pivot isn't above `min_pivot`, and returns that column.
pub inline fn factor(edit block: Tile, min_pivot: F64) -> Int? {
  for column in 0..side {
    var sum = block[column]
    for k in 0..column { subtract_scaled(edit sum, block[k], block[k][column]) }
    pivot = sum[column]
    if not (pivot > min_pivot and pivot.is_finite()) { return column }
    reciprocal = 1.0 / pivot.sqrt()
    scale(edit sum, reciprocal)
    block[column] = sum
    block[column][column] = reciprocal
  }

  none
}

// Replaces `target` by the x for which `x × transpose(lower) = target`. `lower` is from `factor`.
pub inline fn divide_by_transpose(edit target: Tile, lower: Tile) {
  for k in 0..side {
    scale(edit target[k], lower[k][k])
    solved = target[k]
    for column in 0..side {
      if column > k {
        subtract_scaled(edit target[column], solved, lower[k][column])
      }
    }
  }
}

// Replaces `target` by the x for which `x × lower = target`. `lower` is from `factor`.
pub inline fn divide(edit target: Tile, lower: Tile) {
  for step in 0..side {
    k = side - 1 - step
    scale(edit target[k], lower[k][k])
    solved = target[k]
    for column in 0..side {
      if column < k {
        subtract_scaled(edit target[column], solved, lower[column][k])
      }
    }
  }
}
