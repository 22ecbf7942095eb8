// A layer that's drawn pixel by pixel, with a square of pixels for each cell of the ground.
import browser
import ../rules/grid { columns, rows }
import ./pen { Pen, new_layer }

pub const pixels_per_cell = 4
pub const width = columns * pixels_per_cell
pub const height = rows * pixels_per_cell

pub type PixelLayer { pub readonly layer: Pen, image: ImageData }

pub fn PixelLayer.new() -> PixelLayer {
  layer = new_layer(F64(pixels_per_cell) / grid.cell_size)
  PixelLayer { layer, image: layer.create_image_data(width, height) }
}

// The pixels come row by row, and each has four bytes: red, green, blue and alpha.
pub fn PixelLayer.update(self, change: fn(edit [u8])) {
  @image.data.update((edit pixels) => change(edit pixels))
  @layer.put_image_data(@image, 0, 0)
}
