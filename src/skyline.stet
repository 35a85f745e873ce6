// Solves a symmetric system of equations by Cholesky's method, for many right-hand sides at once.
//
// The matrix is cut into tiles. Each band (a row of tiles) is stored only from its first tile that
// isn't zero up to the diagonal, since factoring fills in nothing outside that skyline.
import ./tile { Tile, side }

pub type Matrix {
  size: Size,
  first: List<Int>,   // The tile column at which each band starts.
  origin: List<Int>,  // A band's tile in column c is at `tiles[origin[band] + c]`.
  tiles: List<Tile>,
}

// The matrix isn't positive definite: the unknowns up to `row` can move without resistance.
pub data Singular { row: Int }

// Returns a matrix of zeros. `first_columns` has the first column that each row will use.
pub fn Matrix.new(first_columns: [Int]) -> Matrix {
  size = first_columns.size
  var first = List.filled_by(size.ceil_div(side), band => band)
  for row, column in first_columns { first[row / side] = min(first[row / side], column / side) }

  var origin = List<Int>(), count = 0
  for band, start in first {
    origin.push(count - start)
    count += band - start + 1
  }

  // The rows that pad the last band stand alone, and have a pivot that's never too small.
  var tiles = List.filled(count, tile.zero)
  for row in size..first.size * side { tiles[count - 1][row % side].of[row % side] = 1.0 }
  Matrix { size, first, origin, tiles }
}

// Adds to a number on or below the diagonal, which stands for its mirror image too.
pub inline fn Matrix.add(edit self, row: Size, column: Size, value: F64) {
  require column <= row < @size, column / side >= @first[row / side]

  @tiles[@origin[row / side] + column / side][column % side].of[row % side] += value
}

// A matrix's lower triangular factor, in the same layout.
pub type Factored { lower: Matrix }

// Fails at the first pivot that isn't above `min_pivot`.
pub simd fn Matrix.factor(take self, min_pivot: F64) -> Factored {
  require 0.0 <= min_pivot < 1.0

  Matrix { size, first, origin, tiles: unfactored } = take self
  var tiles = take unfactored
  for band, start in first {
    here = origin[band]
    for column in start..=band {
      above = origin[column]
      from = max(start, first[column])
      var block = tiles[here + column]
      tile.subtract_products(
        edit block,
        tiles[here + from..here + column],
        tiles[above + from..above + column],
      )

      if column < band {
        tile.divide_by_transpose(edit block, tiles[above + column])
      } else if tile.factor(edit block, min_pivot) is some(row) {
        fail Singular { row: band * side + row }
      }

      tiles[here + column] = block
    }
  }

  Factored { lower: Matrix { size, first, origin, tiles } }
}

// Several right-hand sides, or their solutions. They're kept in panels of eight, with one in each
// vector lane, so that a panel has the layout of one more band of the matrix.
pub type Vectors { bands: Size, tiles: List<Tile> }

pub fn Vectors.new(size: Size, count: Size) -> Vectors {
  bands = size.ceil_div(side)
  Vectors { bands, tiles: List.filled(bands * count.ceil_div(side), tile.zero) }
}

pub inline fn Vectors.at(self, vector: Size, row: Size) -> edit F64 {
  @tiles[vector / side * @bands + row / side][row % side].of[vector % side]
}

// Replaces each right-hand side by its solution.
pub fn Factored.solve(self, edit vectors: Vectors) {
  require vectors.bands == @lower.first.size

  bands = vectors.bands
  var start = 0
  while start < vectors.tiles.size {
    solve_panel(@lower, edit vectors.tiles[start..start + bands])
    start += bands
  }
}

simd fn solve_panel(lower: Matrix, edit panel: [Tile]) {
  for band, start in lower.first {
    here = lower.origin[band]
    var block = panel[band]
    tile.subtract_products(edit block, panel[start..band], lower.tiles[here + start..here + band])
    tile.divide_by_transpose(edit block, lower.tiles[here + band])
    panel[band] = block
  }

  for band, start in reverse lower.first {
    here = lower.origin[band]
    var block = panel[band]
    tile.divide(edit block, lower.tiles[here + band])
    panel[band] = block
    for column in start..band {
      tile.subtract_product(edit panel[column], block, lower.tiles[here + column])
    }
  }
}
