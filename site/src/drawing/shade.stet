// Sunlight and shadow.
import browser
import math { tau }
import random { Rng }
import ../rules/drying { Sun }
import ../rules/light { Light }
import ../rules/masonry { Slab }
import ../rules/vector { Vector }
import ./pen { Pen, between, disc, new_layer, oval, polygon, scattered }

const shade_color = "#1c4488"

// The outlines of the shadows are drawn small and shown large, which softens their edges.
pub fn shadow_layer(light: Light) -> Pen {
  layer = new_layer(0.4)
  var rng = random.new(2)
  for shadow in light.shadows {
    if shadow is :leafy(center, radius) { draw_dapples(layer, center, radius, edit rng) }
  }

  for shadow in light.shadows {
    if shadow is :solid(corners) { polygon(layer, corners, shade_color) }
  }

  layer
}

fn draw_dapples(layer: Pen, center: Vector, radius: F64, edit rng: Rng) {
  for _ in 0..(radius * radius / 22.0).to_int_clamped(0, 10_000) {
    leaf = scattered(edit rng, center, radius * between(edit rng, 0.9, 1.08))
    oval(layer, leaf, between(edit rng, 8.0, 15.0), 5.0, tau * rng.float(), shade_color)
  }
}

// Each stone is also dimmed as a whole by the sun that the rules give it, so that what the player
// sees is what decides how fast it dries.
pub fn draw_sun_on_stones(pen: Pen, slabs: [Slab], sun: [Sun]) {
  pen.fill_style = shade_color
  for stone, slab in slabs {
    pen.global_alpha = 0.24 * F64(100 - sun[stone]) / 100.0
    pen.fill_rect(slab.corner().x, slab.corner().y, slab.size().x, slab.size().y)
  }

  pen.global_alpha = 1
}
