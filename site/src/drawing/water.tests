import ../rules/grid { Cell, cell_count }

// The most opaque of the sixteen pixels that a cell covers.
fn opacity_of(pixels: [u8], cell: Cell) -> u8 {
  corner = (cell / columns * width + cell % columns) * pixels_per_cell
  var most: u8 = 0
  for down in 0..pixels_per_cell {
    for across in 0..pixels_per_cell {
      most = max(most, pixels[(corner + down * width + across) * 4 + 3])
    }
  }

  most
}

test "a lone mark shows, however faint and wherever it is, and the cells two away stay clear" {
  // Between them, these sixteen lattices have every cell.
  (column, row) = (each(0..4), each(0..4))
  darkness = each<u8>(1, 255)
  lone = List.filled_by(cell_count, cell => {
    if cell % 4 == column and cell / columns % 4 == row { darkness } else { 0 }
  })

  var pixels = List.filled(cell_count * 16 * 4, u8(255))
  shade_pixels(edit pixels, lone)
  for cell in 0..cell_count {
    is_two_away = cell % 4 == (column + 2) % 4 or cell / columns % 4 == (row + 2) % 4
    if lone[cell] > 0 { expect opacity_of(pixels, cell) >= 20 }
    if is_two_away { expect opacity_of(pixels, cell) == 0 }
  }
}

test "a lone trace of water shows where the stone's grain is at its roughest" {
  cell = 81 * columns + 88
  var darkness = List.filled(cell_count, u8(0)), pixels = List.filled(cell_count * 16 * 4, u8(0))
  darkness[cell] = 1
  shade_pixels(edit pixels, darkness)
  expect opacity_of(pixels, cell) >= 20
}
