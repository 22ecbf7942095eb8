// Lays a courtyard's stones in rows of uneven sizes. Their edges fall between cells, so every cell
// is on just one stone.
import random
import ./grid { cell_count, cell_size, columns, rows }
import ./vector { Vector, at }

// A stone's place, counted in cells.
pub data Slab { column: Int, row: Int, columns: Int, rows: Int }

pub fn Slab.corner(self) -> Vector { at(F64(@column), F64(@row)) * cell_size }
pub fn Slab.size(self) -> Vector { at(F64(@columns), F64(@rows)) * cell_size }

// `across` and `down` run from 0 to 1.
pub fn Slab.point(self, across: F64, down: F64) -> Vector {
  @corner() + at(@size().x * across, @size().y * down)
}

pub fn lay(seed: Int) -> List<Slab> {
  var rng = random.new(seed), slabs = List<Slab>()
  for (row, height) in cut(edit rng, rows, 8, 11) {
    for (column, width) in cut(edit rng, columns, 9, 17) {
      slabs.push(Slab { column, row, columns: width, rows: height })
    }
  }

  slabs
}

// Cuts a length into pieces, and gives the start and length of each. The last piece takes what's
// over, so that no sliver is left.
fn cut(edit rng: random.Rng, length: Int, shortest: Int, longest: Int) -> List<(Int, Int)> {
  var pieces = List<(Int, Int)>(), start = 0
  while start < length {
    wanted = shortest + rng.below(longest - shortest + 1)
    piece = if length - start - wanted < shortest / 2 { length - start } else { wanted }
    pieces.push((start, piece))
    start += piece
  }

  pieces
}

// For each cell, the position in `slabs` of the stone that it's on.
pub fn stone_at_each_cell(slabs: [Slab]) -> List<Int> {
  var stones = List.filled(cell_count, 0)
  for stone, slab in slabs {
    for row in slab.row..slab.row + slab.rows {
      for column in slab.column..slab.column + slab.columns {
        stones[row * columns + column] = stone
      }
    }
  }

  stones
}

test "the stones cover the courtyard, with no gap or overlap" (seed: u16) {
  slabs = lay(seed)
  expect slabs.sum(slab => slab.columns * slab.rows) == cell_count
  for cell, stone in stone_at_each_cell(slabs) {
    slab = slabs[stone]
    expect 0 <= cell % columns - slab.column < slab.columns
    expect 0 <= cell / columns - slab.row < slab.rows
  }
}
