// The wooden bucket, seen from above.
import browser
import math { tau }
import ../rules/courtyard { bucket_radius }
import ../rules/vector { Vector, at }
import ./pen { Pen, disc, line, oval, ring }

const water_radius = bucket_radius - 9.0
const stave_count = 14

pub fn draw_bucket(pen: Pen, center: Vector) {
  oval(pen, center + at(7.0, 8.0), bucket_radius + 5.0, bucket_radius, 0.8, "#1b24483d")
  disc(pen, center, bucket_radius, "#3f3a38")
  disc(pen, center, bucket_radius - 2.0, "#b98550")
  for stave in 0..stave_count {
    outward = Vector.polar(tau * F64(stave) / F64(stave_count), 1.0)
    line(pen, [center, center + outward * (bucket_radius - 3.0)], 1.0, "#6d4523")
  }

  disc(pen, center, water_radius + 1.5, "#5a3a1f")
  draw_surface(pen, center)
}

fn draw_surface(pen: Pen, center: Vector) {
  sky = pen.create_linear_gradient(
    center.x - 30.0,
    center.y - 30.0,
    center.x + 30.0,
    center.y + 30.0,
  )
  sky.add_color_stop(0, "#1d5670")
  sky.add_color_stop(1, "#6fb9cf")
  pen.fill_style = sky
  pen.begin_path()
  pen.arc(center.x, center.y, water_radius, 0, tau)
  pen.fill()
  oval(pen, center + at(14.0, 17.0), 12.0, 4.0, -0.7, "#ffffff55")
}

// Rings spread across the water while the brush is in it.
pub fn draw_ripples(pen: Pen, center: Vector, seconds: F64) {
  for ripple in 0..3 {
    age = (seconds * 0.9 + F64(ripple) / 3.0).floor_mod(1.0)
    ring(
      pen,
      center,
      water_radius * (0.4 + 0.6 * age),
      1.5,
      "rgb(255 255 255 / {0.7 * (1.0 - age)})",
    )
  }
}

// A ring swells round the bucket, to call back a brush that's running dry.
pub fn draw_beckoning(pen: Pen, center: Vector, seconds: F64) {
  age = seconds.floor_mod(1.0)
  ring(pen, center, bucket_radius + 3.0 + 26.0 * age, 5.0, "rgb(24 146 196 / {1.0 - age})")
}
