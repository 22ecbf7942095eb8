// The dry paving, and the design that's chalked on it.
import browser
import random { Rng }
import ../rules/design { Design, half_width }
import ../rules/grid
import ../rules/masonry { Slab }
import ../rules/vector { at }
import ./pen { Pen, between, disc, line, new_layer, oval, show_layer }

const joint = 0.9

pub fn draw_stones(pen: Pen, slabs: [Slab]) {
  var rng = random.new(slabs.size)
  pen.fill_style = "#b3a283"
  pen.fill_rect(0, 0, grid.width, grid.height)
  for slab in slabs { draw_stone(pen, slab, edit rng) }
  for slab in slabs {
    if rng.chance(0.14) { draw_moss(pen, slab, edit rng) }
  }
}

// The stones differ only a little in color, so that a dark one is never taken for a shaded one.
fn draw_stone(pen: Pen, slab: Slab, edit rng: Rng) {
  corner = slab.corner() + at(joint, joint)
  size = slab.size() - at(joint, joint) * 2.0
  tint = "{between(edit rng, 33.0, 43.0)} {between(edit rng, 40.0, 56.0)}%"
  lightness = between(edit rng, 82.0, 85.5)
  face = pen.create_linear_gradient(corner.x + size.x, corner.y, corner.x, corner.y + size.y)
  face.add_color_stop(0, "hsl({tint} {lightness + 1.5}%)")
  face.add_color_stop(1, "hsl({tint} {lightness - 1.5}%)")
  pen.fill_style = face
  pen.begin_path()
  pen.round_rect(corner.x, corner.y, size.x, size.y, between(edit rng, 2.0, 4.5))
  pen.fill()
  line(pen, [corner + at(3.0, 0.8), corner + at(size.x - 3.0, 0.8)], 1.0, "#fffaf066")
  draw_grit(pen, slab, edit rng, "#6e583626")
  draw_grit(pen, slab, edit rng, "#ffffff55")
}

fn draw_grit(pen: Pen, slab: Slab, edit rng: Rng, color: Str) {
  pen.fill_style = color
  pen.begin_path()
  for _ in 0..slab.columns * slab.rows / 4 {
    spot = slab.point(rng.float(), rng.float())
    pen.rect(spot.x, spot.y, between(edit rng, 0.6, 2.0), between(edit rng, 0.6, 1.4))
  }

  pen.fill()
}

fn draw_moss(pen: Pen, slab: Slab, edit rng: Rng) {
  for _ in 0..22 {
    along = between(edit rng, -16.0, 16.0) * rng.float()
    aside = between(edit rng, -1.2, 1.2)
    offset = if rng.chance(0.6) { at(along, aside) } else { at(aside, along) }
    disc(pen, slab.corner() + offset, between(edit rng, 0.6, 1.6), "#74893f88")
  }
}

// The outline is what's left of a wide line once the design itself has been cut out of it.
pub fn draw_chalk(pen: Pen, design: Design, scale: F64) {
  chalk = new_layer(scale)
  for stroke in design.strokes { line(chalk, stroke.points, half_width * 2.0, "#fffdf6") }
  show_layer(pen, chalk, opacity: 0.42)
  for stroke in design.strokes {
    line(chalk, stroke.points, half_width * 2.0 + 5.0, "#c4492f")
  }

  chalk.global_composite_operation = :destination_out
  for stroke in design.strokes { line(chalk, stroke.points, half_width * 2.0, "black") }
  rub(chalk)
  show_layer(pen, chalk, opacity: 0.85)
}

// Chalk only catches the high spots of a stone.
fn rub(chalk: Pen) {
  var rng = random.new(1)
  chalk.fill_style = "#000000aa"
  for y in 0..grid.rows {
    chalk.begin_path()
    for _ in 0..120 {
      chalk.rect(grid.width * rng.float(), (F64(y) + rng.float()) * grid.cell_size, 2.4, 1.6)
    }

    chalk.fill()
  }
}
