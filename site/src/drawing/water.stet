// Wet stone. Each cell is drawn as sixteen pixels, which blend into the cells around it and follow
// the grain of the stone, so that a mark has the ragged edge of real water.
import random
import ../rules/grid { columns, rows }
import ../rules/photo { Photo }
import ./pen { Pen, show_layer }
import ./pixels { PixelLayer, height, pixels_per_cell, width }

const grain_size = 64
const grain = stone_grain()

pub fn draw_water(pen: Pen, water: PixelLayer, view: Photo) {
  water.update((edit pixels) => shade_pixels(edit pixels, view.darkness))
  show_layer(pen, water.layer)
}

// A cell at the courtyard's edge stands in for its missing neighbor, so its water reaches the edge.
fn shade_pixels(edit pixels: [u8], darkness: [u8]) {
  pixels.fill(0)
  for row in -1..rows {
    (above, below) = (max(row, 0) * columns, min(row + 1, rows - 1) * columns)
    for column in -1..columns {
      (left, right) = (max(column, 0), min(column + 1, columns - 1))
      (a, b) = (darkness[above + left], darkness[above + right])
      (c, d) = (darkness[below + left], darkness[below + right])
      if (a | b | c | d) == 0 { continue }
      shade_square(edit pixels, column, row, Corners { a: F64(a), b: F64(b), c: F64(c), d: F64(d) })
    }
  }
}

// Values at the centers of four cells that meet: two above, and two below.
data Corners { a: F64, b: F64, c: F64, d: F64 }

fn Corners.blend(self, across: F64, down: F64) -> F64 {
  above = @a + (@b - @a) * across
  below = @c + (@d - @c) * across
  above + (below - above) * down
}

// The pixels in a square's corners are in the middles of its cells. The grain never hides those.
fn Corners.is_wet_middle(self, across: Int, down: Int) -> Bool {
  last = pixels_per_cell - 1
  (left, right) = if down == 0 { (@a, @b) } else if down == last { (@c, @d) } else { return false }
  (across == 0 and left > 0.0) or (across == last and right > 0.0)
}

// How far a cell's water reaches toward a dry neighbor. A wetter cell's reaches further.
fn reach(darkness: F64) -> F64 {
  if darkness == 0.0 { 0.0 } else { 0.75 + darkness / 300.0 }
}

// Shades the pixels between the center of a cell and that of the next one down and to the right.
fn shade_square(edit pixels: [u8], column: Int, row: Int, darkness: Corners) {
  reaches = Corners {
    a: reach(darkness.a),
    b: reach(darkness.b),
    c: reach(darkness.c),
    d: reach(darkness.d),
  }

  for down in 0..pixels_per_cell {
    y = row * pixels_per_cell + pixels_per_cell / 2 + down
    for across in 0..pixels_per_cell {
      x = column * pixels_per_cell + pixels_per_cell / 2 + across
      if not (0 <= x < width and 0 <= y < height) { continue }
      (u, v) = (pixel_center(across), pixel_center(down))
      roughness = F64(grain[y % grain_size * grain_size + x % grain_size]) / 255.0
      ragged = ((reaches.blend(u, v) - 0.15 - 0.5 * roughness) * 4.0).clamp(0.0, 1.0)
      cover = if darkness.is_wet_middle(across, down) { 1.0 } else { ragged }
      shade_pixel(edit pixels, (y * width + x) * 4, cover, darkness.blend(u, v) / 255.0, roughness)
    }
  }
}

fn pixel_center(pixel: Int) -> F64 { (F64(pixel) + 0.5) / F64(pixels_per_cell) }

// Damp stone is a mottled brown, and standing water is smooth and takes some blue from the sky.
fn shade_pixel(edit pixels: [u8], at: Int, cover: F64, depth: F64, roughness: F64) {
  opacity = 0.2 + 0.95 * depth * (1.0 - 0.3 * depth) + 0.12 * (1.0 - depth) * (0.5 - roughness)
  pixels[at] = byte(62.0 - 62.0 * depth)
  pixels[at + 1] = byte(46.0 - 14.0 * depth)
  pixels[at + 2] = byte(28.0 + 34.0 * depth)
  pixels[at + 3] = byte(255.0 * cover * opacity)
}

fn byte(level: F64) -> u8 { u8(level.to_int_clamped(0, 255)) }

// A square of noise that tiles, blurred a little so that its bumps are a few pixels wide.
fn stone_grain() -> List<u8> {
  var rng = random.new(3)
  noise = rng.bytes(grain_size * grain_size)
  List.filled_by(noise.size, at => {
    near = [0, 1, grain_size, grain_size + 1].sum(step => Int(noise[(at + step) % noise.size]))
    u8((near / 2 - 128).clamp(0, 255))
  })
}
