// The chalk of a player's design, which is drawn cell by cell, so that it shows just what's scored.
import browser
import ../rules/grid { cell_count, columns, rows }
import ./pen { Pen, new_layer }

const pixels_per_cell = 4
const width = columns * pixels_per_cell
const height = rows * pixels_per_cell

// The outline is this many pixels wide, and lies inside the design.
const outline = 3

pub fn chalk_layer(covers: [Bool]) -> Pen {
  layer = new_layer(F64(pixels_per_cell) / grid.cell_size)
  image = layer.create_image_data(width, height)
  image.data.update((edit pixels) => {
    for cell in 0..cell_count {
      if covers[cell] { chalk_cell(edit pixels, covers, cell) }
    }
  })

  layer.put_image_data(image, 0, 0)
  layer
}

fn chalk_cell(edit pixels: [u8], covers: [Bool], cell: Int) {
  (left, top) = (cell % columns * pixels_per_cell, cell / columns * pixels_per_cell)
  for y in top..top + pixels_per_cell {
    for x in left..left + pixels_per_cell {
      is_inside = is_covered(covers, x - outline, y)
        and is_covered(covers, x + outline, y)
        and is_covered(covers, x, y - outline)
        and is_covered(covers, x, y + outline)

      for channel, level in color_of(is_inside, is_hollow(x, y)) {
        pixels[(y * width + x) * 4 + channel] = level
      }
    }
  }
}

fn is_covered(covers: [Bool], x: Int, y: Int) -> Bool {
  0 <= x < width and 0 <= y < height and covers[y / pixels_per_cell * columns + x / pixels_per_cell]
}

// Chalk only catches the high spots of a stone.
fn is_hollow(x: Int, y: Int) -> Bool { (x / 2 * 31 + y * 17 + x / 2 * y * 7) % 23 < 4 }

table color_of(is_inside: Bool, is_hollow: Bool) -> [u8; 4] {
  true  | _     => [255, 253, 246, 107]
  false | false => [196, 73, 47, 205]
  false | true  => [196, 73, 47, 100]
}
