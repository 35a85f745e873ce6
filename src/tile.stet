// The vector kernels of the solvers, on tiles of eight rows and up to eight columns.
//
// A tile is stored by columns, so `tile[column].of[row]` is one number. Every kernel works on whole
// columns. They're inlined into the `simd` functions that call them.
import ./lanes { Lanes, lane_count, zeros }

pub const side = lane_count
const half = side / 2

pub type Tile = [Lanes; side]

pub const zero: Tile = [zeros; side]

// Subtracts the sum of `left[i] × transpose(right[i])` from `target`. Nearly all of a large
// factoring is spent here. It does half of the columns at a time, so that AVX2's registers can hold
// them for the whole sum, and subtracts once, which saves negating each factor.
pub inline fn subtract_products(edit target: Tile, left: [Tile], right: [Tile]) {
  require left.size == right.size

  for first in 0..side by half {
    var sums = [zeros; half]
    for i in 0..left.size {
      for k in 0..side {
        source = left[i][k]
        for column in 0..half {
          sums[column] = sums[column].plus_scaled(source, right[i][k].of[first + column])
        }
      }
    }

    for column in 0..half { target[first + column] -= sums[column] }
  }
}

// Subtracts `left × right` from `target`.
pub inline fn subtract_product<n>(edit target: [Lanes; n], left: [Lanes; n], right: [Lanes; n]) {
  for column in 0..n {
    var sum = zeros
    for k in 0..n { sum = sum.plus_scaled(left[k], right[column].of[k]) }
    target[column] -= sum
  }
}

// Replaces the lower triangle of `block` by its Cholesky factor, with the reciprocal of each number
// on the diagonal, so that the kernels below needn't divide. The upper triangle is left with junk.
// Stops at the first column whose pivot isn't above `min_pivot`, and returns that column.
pub inline fn factor<n>(edit block: [Lanes; n], min_pivot: F64) -> Int? {
  for column in 0..n {
    var sum = block[column]
    for k in 0..column { sum = sum.plus_scaled(block[k], -block[k].of[column]) }
    pivot = sum.of[column]
    if not (pivot > min_pivot and pivot.is_finite()) { return column }
    reciprocal = 1.0 / pivot.sqrt()
    block[column] = sum * reciprocal
    block[column].of[column] = reciprocal
  }

  none
}

// Replaces `target` by the x for which `x × transpose(lower) = target`. `lower` is from `factor`.
pub inline fn divide_by_transpose<n>(edit target: [Lanes; n], lower: [Lanes; n]) {
  for k in 0..n {
    solved = target[k] * lower[k].of[k]
    target[k] = solved
    for column in 0..n {
      if column > k {
        target[column] = target[column].plus_scaled(-solved, lower[k].of[column])
      }
    }
  }
}

// Replaces `target` by the x for which `x × lower = target`. `lower` is from `factor`.
pub inline fn divide<n>(edit target: [Lanes; n], lower: [Lanes; n]) {
  for step in 0..n {
    k = n - 1 - step
    solved = target[k] * lower[k].of[k]
    target[k] = solved
    for column in 0..n {
      if column < k {
        target[column] = target[column].plus_scaled(-solved, lower[column].of[k])
      }
    }
  }
}
