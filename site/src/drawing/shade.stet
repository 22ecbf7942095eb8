// Sunlight and shadow.
import browser
import math { tau }
import random { Rng }
import ../rules/drying { Sun }
import ../rules/grid
import ../rules/light { Light, cloud_center, cloud_radius }
import ../rules/masonry { Slab }
import ../rules/vector { Vector }
import ./pen { Pen, between, new_layer, oval, polygon, scattered }

const shade_color = "#1c4488"

// The outlines of the shadows are drawn small and shown large, which softens their edges.
pub fn shadow_layer(light: Light) -> Pen {
  layer = new_layer(0.4)
  var rng = random.new(2)
  for shadow in light.shadows {
    if shadow is :leafy(center, radius) { draw_dapples(layer, center, radius, edit rng) }
  }

  for shadow in light.shadows {
    if shadow is :solid(corners) { polygon(layer, corners, shade_color) }
  }

  layer
}

fn draw_dapples(layer: Pen, center: Vector, radius: F64, edit rng: Rng) {
  for _ in 0..(radius * radius / 22.0).to_int_clamped(0, 10_000) {
    leaf = scattered(edit rng, center, radius * between(edit rng, 0.9, 1.08))
    oval(layer, leaf, between(edit rng, 8.0, 15.0), 5.0, tau * rng.float(), shade_color)
  }
}

// Each stone is also dimmed as a whole by the sun that the rules give it, so that what the player
// sees is what decides how fast it dries.
pub fn draw_sun_on_stones(pen: Pen, slabs: [Slab], sun: [Sun]) {
  pen.fill_style = shade_color
  for stone, slab in slabs {
    pen.global_alpha = 0.24 * F64(100 - sun[stone]) / 100.0
    pen.fill_rect(slab.corner().x, slab.corner().y, slab.size().x, slab.size().y)
  }

  pen.global_alpha = 1
}

// The stones are dimmed by the cloud as well, so this only softens the steps between them.
pub fn draw_cloud(pen: Pen, seconds: F64) {
  center = cloud_center(seconds)
  gloom = pen.create_radial_gradient(center.x, center.y, 0, center.x, center.y, cloud_radius)
  gloom.add_color_stop(0.68, "{shade_color}33")
  gloom.add_color_stop(1, "{shade_color}00")
  pen.fill_style = gloom
  pen.fill_rect(center.x - cloud_radius, 0, cloud_radius * 2.0, grid.height)
}
