// Factors eight small symmetric matrices at once, one in each lane, as L × D × transpose(L). They
// only differ on the diagonal, and needn't be positive definite.
//
// The rows are in bands of six. A Block is one column of a band, or a band's part of a vector.
import ../lanes { Lanes, splat }
import ./sparse { Block, load, store, zero_block }

const side = 6
const half = side / 2

// A band has the columns of the bands from `first` up to itself. Those of band b are in the tile
// `origin + b`.
data Band { first: Size, origin: Int }

type CommonTile = [[F64; side]; side]

// The part that the matrices have in common.
pub type Common { bands: List<Band> = [], tiles: List<CommonTile> = [] }

// Only the first `coupled` bands have anything to do with each other. `entry` takes a band, a row
// within it, and a column.
pub inline fn Common.new(count: Size, coupled: Size, entry: fn(Size, Size, Size) -> F64) -> Common {
  var common = Common {}
  for band in 0..count {
    first = if band < coupled { 0 } else { band }
    common.bands.push(Band { first, origin: common.tiles.size - first })
    for other in first..=band {
      var tile = [[0.0; side]; side]
      for column in 0..side {
        for row in 0..side { tile[column][row] = entry(band, row, other * side + column) }
      }

      common.tiles.push(tile)
    }
  }

  common
}

// It can be used again for any matrix, and keeps its space.
pub type Factored {
  bands: List<Band> = [],
  lower: List<Block> = [],
  reciprocals: List<Block> = [],  // Of D.
  scaled: List<Block> = [],       // One band of L × D.
}

pub fn Factored.new() -> Factored { Factored {} }

inline fn tile_at(blocks: [Block], index: Int) -> edit [Block] {
  blocks[index * side..index * side + side]
}

// Factors the common matrix with `diagonal` added to it. Most of a search is spent here.
pub simd fn Factored.factor(edit self, common: Common, diagonal: [Block]) {
  @bands = common.bands
  @lower.grow_to(common.tiles.size * side, zero_block)
  @reciprocals.grow_to(@bands.size, zero_block)
  @scaled.grow_to(@bands.size * side, zero_block)
  for index, band in common.bands {
    for other in band.first..index {
      @eliminate<0>(band, other, common.tiles[band.origin + other])
      @eliminate<half>(band, other, common.tiles[band.origin + other])
    }

    @pivot(band, index, common.tiles[band.origin + index], diagonal[index])
  }
}

// Finds three columns of a tile below the diagonal, which is as much as the registers hold. They
// only stay in registers as separate variables.
inline fn Factored.eliminate<from>(edit self, band: Band, other: Size, common: CommonTile) {
  var a = spread(common[from]), b = spread(common[from + 1]), c = spread(common[from + 2])
  above = @bands[other].origin
  left = @scaled[..other * side + from]
  right = @lower[above * side..][..left.size]
  for k in 0..left.size {
    subtract_scaled(edit a, left[k], right[k][from])
    subtract_scaled(edit b, left[k], right[k][from + 1])
    subtract_scaled(edit c, left[k], right[k][from + 2])
  }

  own = tile_at(@lower, above + other)
  subtract_scaled(edit b, a, own[from][from + 1])
  subtract_scaled(edit c, a, own[from][from + 2])
  subtract_scaled(edit c, b, own[from + 1][from + 2])

  edit scaled = tile_at(edit @scaled, other)
  edit lower = tile_at(edit @lower, band.origin + other)
  reciprocals = @reciprocals[other]
  for row in 0..side {
    scaled[from][row] = a[row]
    scaled[from + 1][row] = b[row]
    scaled[from + 2][row] = c[row]
    lower[from][row] = a[row] * reciprocals[from]
    lower[from + 1][row] = b[row] * reciprocals[from + 1]
    lower[from + 2][row] = c[row] * reciprocals[from + 2]
  }
}

// Finds a band's tile on the diagonal, and its part of D.
inline fn Factored.pivot(edit self, band: Band, index: Size, common: CommonTile, diagonal: Block) {
  var a = spread(common[0]), b = spread(common[1]), c = spread(common[2])
  var d = spread(common[3]), e = spread(common[4]), f = spread(common[5])
  left = @scaled[band.first * side..index * side]
  right = @lower[(band.origin + band.first) * side..][..left.size]
  for k in 0..left.size {
    subtract_below(edit a, left[k], right[k], 0)
    subtract_below(edit b, left[k], right[k], 1)
    subtract_below(edit c, left[k], right[k], 2)
    subtract_below(edit d, left[k], right[k], 3)
    subtract_below(edit e, left[k], right[k], 4)
    subtract_below(edit f, left[k], right[k], 5)
  }

  edit scaled = tile_at(edit @scaled, index)
  edit lower = tile_at(edit @lower, band.origin + index)
  edit reciprocals = @reciprocals[index]
  reciprocals[0] = finish_column<0>(edit a, diagonal[0], edit scaled, edit lower)
  reciprocals[1] = finish_column<1>(edit b, diagonal[1], edit scaled, edit lower)
  reciprocals[2] = finish_column<2>(edit c, diagonal[2], edit scaled, edit lower)
  reciprocals[3] = finish_column<3>(edit d, diagonal[3], edit scaled, edit lower)
  reciprocals[4] = finish_column<4>(edit e, diagonal[4], edit scaled, edit lower)
  reciprocals[5] = finish_column<5>(edit f, diagonal[5], edit scaled, edit lower)
}

// Returns the reciprocal of the column's pivot.
inline fn finish_column<column>(
  edit sum: Block,
  added: Lanes,
  edit scaled: [Block],
  edit lower: [Block],
) -> Lanes {
  for k in 0..column { subtract_below(edit sum, scaled[k], lower[k], column) }
  reciprocal = (sum[column] + added).inverse()
  for row in column + 1..side {
    scaled[column][row] = sum[row]
    lower[column][row] = sum[row] * reciprocal
  }

  reciprocal
}

inline fn spread(column: [F64; side]) -> Block {
  [
    splat(column[0]),
    splat(column[1]),
    splat(column[2]),
    splat(column[3]),
    splat(column[4]),
    splat(column[5]),
  ]
}

// Subtracts one column of `left × transpose(right)`, from the diagonal down.
inline fn subtract_below(edit sum: Block, left: Block, right: Block, column: Size) {
  for row in 0..side {
    if row >= column { sum[row] = sum[row].plus_product(-left[row], right[column]) }
  }
}

inline fn subtract_scaled(edit sum: Block, column: Block, factor: Lanes) {
  for row in 0..side { sum[row] = sum[row].plus_product(-column[row], factor) }
}

// Divides a vector by L, which is the first half of a solve.
pub simd fn Factored.forward(self, edit vector: [Block]) {
  for index, band in @bands {
    var sum = load(vector[index])
    for other in band.first..index {
      tile = tile_at(@lower, band.origin + other)
      known = vector[other]
      for k in 0..side { subtract_scaled(edit sum, tile[k], known[k]) }
    }

    own = tile_at(@lower, band.origin + index)
    for k in 0..side {
      for row in 0..side {
        if row > k { sum[row] = sum[row].plus_product(-own[k][row], sum[k]) }
      }
    }

    store(edit vector[index], sum)
  }
}

// Returns `a · inverse(matrix) × b`, once both vectors have been through `forward`.
pub simd fn Factored.product(self, a: [Block], b: [Block]) -> Lanes {
  var sums = zero_block
  for index, reciprocals in @reciprocals[..@bands.size] {
    for k in 0..side {
      sums[k] = sums[k].plus_product(a[index][k] * reciprocals[k], b[index][k])
    }
  }

  sums[0] + sums[1] + sums[2] + (sums[3] + sums[4] + sums[5])
}

// Finishes a solve.
pub simd fn Factored.backward(self, edit vector: [Block]) {
  for index, edit part in vector {
    for k in 0..side { part[k] *= @reciprocals[index][k] }
  }

  for index, band in reverse @bands {
    var known = load(vector[index])
    own = tile_at(@lower, band.origin + index)
    for step in 0..side {
      row = side - 1 - step
      for k in 0..side {
        if k < row { known[k] = known[k].plus_product(-own[k][row], known[row]) }
      }
    }

    store(edit vector[index], known)
    for other in band.first..index {
      tile = tile_at(@lower, band.origin + other)
      var sum = load(vector[other])
      for k in 0..side {
        for row in 0..side { sum[k] = sum[k].plus_product(-tile[k][row], known[row]) }
      }

      store(edit vector[other], sum)
    }
  }
}
