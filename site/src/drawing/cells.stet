// The chalk of a player's design, which is drawn cell by cell, so that it shows just what's scored.
import ../rules/grid { cell_count, columns, rows }
import ./pen { Pen }
import ./pixels { PixelLayer, pixels_per_cell, width }

// The outline is this many pixels wide, and lies inside the design.
const outline = 3

pub fn chalk_layer(covers: [Bool]) -> Pen {
  chalk = PixelLayer()
  chalk.update((edit pixels) => {
    for cell in 0..cell_count {
      if covers[cell] { chalk_cell(edit pixels, covers, cell) }
    }
  })

  chalk.layer
}

fn chalk_cell(edit pixels: [u8], covers: [Bool], cell: Int) {
  (column, row) = (cell % columns, cell / columns)
  (left, top) = (column * pixels_per_cell, row * pixels_per_cell)

  // The outline runs along each side that has no more of the design beyond it.
  inner_left = left + inset(column > 0 and covers[cell - 1])
  inner_right = left + pixels_per_cell - inset(column < columns - 1 and covers[cell + 1])
  inner_top = top + inset(row > 0 and covers[cell - columns])
  inner_bottom = top + pixels_per_cell - inset(row < rows - 1 and covers[cell + columns])
  for y in top..top + pixels_per_cell {
    for x in left..left + pixels_per_cell {
      at = (y * width + x) * 4
      if inner_left <= x < inner_right and inner_top <= y < inner_bottom {
        set_pixel(edit pixels, at, 255, 253, 246, 107)
      } else {
        set_pixel(edit pixels, at, 196, 73, 47, if is_hollow(x, y) { 100 } else { 205 })
      }
    }
  }
}

fn inset(has_neighbor: Bool) -> Int {
  if has_neighbor { 0 } else { outline }
}

// Chalk only catches the high spots of a stone.
fn is_hollow(x: Int, y: Int) -> Bool { (x / 2 * 31 + y * 17 + x / 2 * y * 7) % 23 < 4 }

fn set_pixel(edit pixels: [u8], at: Int, red: u8, green: u8, blue: u8, alpha: u8) {
  pixels[at] = red
  pixels[at + 1] = green
  pixels[at + 2] = blue
  pixels[at + 3] = alpha
}
