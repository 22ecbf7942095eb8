import ../rules/grid { Cell, cell_count }

// The most opaque of the sixteen pixels that a cell covers.
fn opacity_of(pixels: [u8], cell: Cell) -> u8 {
  corner = (cell / columns * width + cell % columns) * pixels_per_cell
  var most: u8 = 0
  for down in 0..pixels_per_cell {
    for across in 0..pixels_per_cell {
      most = max(most, pixels[(corner + down * width + across) * 4 + 3])
    }
  }

  most
}

test "a lone trace of water shows, wherever it is, and the cells two away stay clear" {
  lone = List.filled_by(
    cell_count,
    cell => u8(if cell % 4 == 0 and cell / columns % 4 == 3 { 1 } else { 0 }),
  )
  var pixels = List.filled(cell_count * 16 * 4, u8(255))
  shade_pixels(edit pixels, lone)
  for cell in 0..cell_count {
    if lone[cell] > 0 { expect opacity_of(pixels, cell) >= 20 }
    if cell % 4 == 2 or cell / columns % 4 == 1 { expect opacity_of(pixels, cell) == 0 }
  }
}

test "a lone trace of water shows where the stone's grain is at its roughest" {
  cell = 81 * columns + 88
  var darkness = List.filled(cell_count, u8(0)), pixels = List.filled(cell_count * 16 * 4, u8(0))
  darkness[cell] = 1
  shade_pixels(edit pixels, darkness)
  expect opacity_of(pixels, cell) >= 20
}
