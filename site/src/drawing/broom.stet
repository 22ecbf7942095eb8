// The brush, with a ring round its head that shows how much water it has left.
import browser
import math { tau }
import ../rules/brush { Brush, head_radius }
import ../rules/vector { Vector, at }
import ./pen { Pen, disc, line, polygon, ring }

const shadow_color = "#14264d30"

pub fn draw_brush(pen: Pen, brush: Brush, fullness: F64) {
  lift = if brush.is_down { Vector {} } else { at(2.0, -9.0) }

  // The handle leans the way that it's being pulled.
  lean = at(100.0, -175.0) + brush.velocity * 0.12
  collar = brush.head + lift + lean * 0.14
  disc(pen, brush.head + at(3.0, 3.0), head_radius, shadow_color)
  line(pen, [brush.head, brush.head + at(lean.x + 120.0, 90.0)], 8.0, shadow_color)
  draw_gauge(pen, brush.head, fullness)
  draw_bristles(pen, brush, collar, lift, fullness)
  draw_handle(pen, collar, lean)
}

// Bristles are dark when they're wet, and the color of straw when they're dry.
fn draw_bristles(pen: Pen, brush: Brush, collar: Vector, lift: Vector, fullness: F64) {
  dryness = 1.0 - fullness.sqrt()
  spread = brush.spread()
  pen.line_width = 2.6
  for number, bristle in brush.bristles {
    start = collar + bristle.root * 0.4
    bend = brush.head + lift + bristle.root * spread * 1.15
    tip = bristle.tip + lift
    pen.stroke_style = "hsl(33 32% {20.0 + 48.0 * dryness + F64(number % 5) * 5.5}%)"
    pen.begin_path()
    pen.move_to(start.x, start.y)
    pen.quadratic_curve_to(bend.x, bend.y, tip.x, tip.y)
    pen.stroke()
  }
}

// A bamboo pole, which widens as it comes up toward the balcony.
fn draw_handle(pen: Pen, collar: Vector, lean: Vector) {
  end = collar + lean
  side = at(-lean.y, lean.x) / lean.length()
  polygon(
    pen,
    [collar + side * 5.0, end + side * 7.5, end - side * 7.5, collar - side * 5.0],
    "#c99a45",
  )
  disc(pen, end, 7.5, "#8a6424")
  line(pen, [collar - side * 2.0, collar.toward(end, 0.93) - side * 3.5], 2.2, "#f0d28c")
  for share in [0.36, 0.6, 0.82] {
    knot = collar.toward(end, share)
    half = side * (5.0 + 2.5 * share)
    line(pen, [knot - half, knot + half], 2.0, "#7d5a20")
  }

  line(pen, [collar, collar.toward(end, 0.06)], 19.0, "#a8321f")
  line(pen, [collar - side * 4.0, collar.toward(end, 0.08) - side * 4.0], 2.5, "#e27b62")
}

fn draw_gauge(pen: Pen, center: Vector, fullness: F64) {
  radius = head_radius + 14.0
  ring(pen, center, radius, 5.0, "#ffffff70")
  if fullness == 0.0 { return }
  pen.stroke_style = if fullness < brush.running_low { "#e0552f" } else { "#1892c4" }
  pen.line_width = 3.5
  pen.begin_path()
  pen.arc(center.x, center.y, radius, -tau / 4.0, tau * (fullness - 0.25))
  pen.stroke()
}
