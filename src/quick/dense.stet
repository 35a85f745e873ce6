// Factors eight small symmetric matrices at once, one in each lane, as L × D × transpose(L). They
// only differ on the diagonal, and needn't be positive definite.
//
// The rows are in bands of six. A Block is one column of a band, or a band's part of a vector.
import ../lanes { Lanes, splat }
import ./sparse { Block, zero_block }

const side = 6
const half = side / 2

// A band has the columns of the bands from `first` up to itself. Those of band b are in the tile
// `origin + b`.
data Band { first: Size, origin: Int }

// The part that the matrices have in common.
pub type Common { bands: List<Band> = [], tiles: List<[[F64; side]; side]> = [] }

// Only the first `coupled` bands have anything to do with each other. `entry` takes a band, a row
// within it, and a column.
pub inline fn Common.new(count: Size, coupled: Size, entry: fn(Size, Size, Size) -> F64) -> Common {
  var common = Common {}
  for band in 0..count {
    first = if band < coupled { 0 } else { band }
    common.bands.push(Band { first, origin: common.tiles.size - first })
    for other in first..=band {
      var tile = [[0.0; side]; side]
      for column in 0..side {
        for row in 0..side { tile[column][row] = entry(band, row, other * side + column) }
      }

      common.tiles.push(tile)
    }
  }

  common
}

pub type Factored {
  common: read Common,
  lower: List<[Block; side]>,
  reciprocals: List<Block>,     // Of D.
  scaled: List<[Block; side]>,  // One band of L × D.
}

// Returns the space for `factor` to work in.
pub fn Factored.new(common: Common) -> Factored {
  Factored {
    common,
    lower: List.filled(common.tiles.size, [zero_block; side]),
    reciprocals: List.filled(common.bands.size, zero_block),
    scaled: List.filled(common.bands.size, [zero_block; side]),
  }
}

// Factors the common matrix with `diagonal` added to it. Most of a search is spent here. It does
// half of a tile at a time, which is as much as the registers hold.
pub simd fn Factored.factor(edit self, diagonal: [Block]) {
  for index, band in @common.bands {
    for other in band.first..=index {
      above = @common.bands[other].origin
      for from in 0..side by half {
        var sums = [zero_block; half]
        common = @common.tiles[band.origin + other]
        for column in 0..half {
          for row in 0..side { sums[column][row] = splat(common[from + column][row]) }
        }

        left = @scaled[band.first..other]
        right = @lower[above + band.first..above + other]
        for i in 0..left.size {
          for k in 0..side { subtract_outer(edit sums, left[i][k], right[i][k], from) }
        }

        for k in 0..from {
          subtract_outer(edit sums, @scaled[other][k], @lower[above + other][k], from)
        }

        for column in 0..half {
          k = from + column
          if other == index {
            @reciprocals[index][k] = (sums[column][k] + diagonal[index][k]).inverse()
          }

          reciprocal = @reciprocals[other][k]
          @scaled[other][k] = sums[column]
          for row in 0..side {
            @lower[band.origin + other][k][row] = sums[column][row] * reciprocal
          }

          for later in 0..half {
            if later > column {
              subtract_scaled(
                edit sums[later],
                sums[column],
                @lower[above + other][k][from + later],
              )
            }
          }
        }
      }
    }
  }
}

inline fn subtract_outer(edit sums: [Block; half], left: Block, right: Block, from: Size) {
  for column in 0..half {
    subtract_scaled(edit sums[column], left, right[from + column])
  }
}

inline fn subtract_scaled(edit sum: Block, column: Block, factor: Lanes) {
  for row in 0..side { sum[row] = sum[row].plus_product(-column[row], factor) }
}

// Divides a vector by L, which is the first half of a solve.
pub simd fn Factored.forward(self, edit vector: [Block]) {
  for index, band in @common.bands {
    var sum = vector[index]
    for other in band.first..index {
      tile = @lower[band.origin + other]
      known = vector[other]
      for k in 0..side { subtract_scaled(edit sum, tile[k], known[k]) }
    }

    own = @lower[band.origin + index]
    for k in 0..side {
      for row in 0..side {
        if row > k { sum[row] = sum[row].plus_product(-own[k][row], sum[k]) }
      }
    }

    vector[index] = sum
  }
}

// Returns `a · inverse(matrix) × b`, once both vectors have been through `forward`.
pub simd fn Factored.product(self, a: [Block], b: [Block]) -> Lanes {
  var sums = zero_block
  for index, reciprocals in @reciprocals {
    for k in 0..side {
      sums[k] = sums[k].plus_product(a[index][k] * reciprocals[k], b[index][k])
    }
  }

  sums[0] + sums[1] + sums[2] + (sums[3] + sums[4] + sums[5])
}

// Finishes a solve.
pub simd fn Factored.backward(self, edit vector: [Block]) {
  for index, edit part in vector {
    for k in 0..side { part[k] *= @reciprocals[index][k] }
  }

  for index, band in reverse @common.bands {
    var known = vector[index]
    own = @lower[band.origin + index]
    for step in 0..side {
      row = side - 1 - step
      for k in 0..side {
        if k < row { known[k] = known[k].plus_product(-own[k][row], known[row]) }
      }
    }

    vector[index] = known
    for other in band.first..index {
      tile = @lower[band.origin + other]
      var sum = vector[other]
      for k in 0..side {
        for row in 0..side { sum[k] = sum[k].plus_product(-tile[k][row], known[row]) }
      }

      vector[other] = sum
    }
  }
}
