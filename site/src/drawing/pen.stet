// Small helpers for drawing in the courtyard's own units, on a canvas of any size.
import browser
import math { tau }
import random { Rng }
import ../rules/grid
import ../rules/vector { Vector }

pub type Pen = CanvasRenderingContext2D

// Wipes a canvas, and gives it `scale` pixels for each of the courtyard's units.
pub fn pen_for(
  canvas: HTMLCanvasElement,
  scale: F64,
  width: F64 = grid.width,
  height: F64 = grid.height,
) -> Pen {
  canvas.width = (width * scale).round()
  canvas.height = (height * scale).round()
  pen = canvas.get_context("2d") else panic("every canvas here is a 2D one")
  pen.scale(scale, scale)
  pen.line_cap = :round
  pen.line_join = :round
  pen
}

// A canvas off the page, for something that's drawn once and shown in every frame.
pub fn new_layer(scale: F64) -> Pen { pen_for(document.create_element("canvas"), scale) }

pub fn show_layer(pen: Pen, layer: Pen, opacity: F64 = 1.0) {
  pen.global_alpha = opacity
  pen.draw_image(layer.canvas, 0, 0, grid.width, grid.height)
  pen.global_alpha = 1
}

pub fn disc(pen: Pen, center: Vector, radius: F64, color: Str) {
  oval(pen, center, radius, radius, 0.0, color)
}

pub fn oval(pen: Pen, center: Vector, long: F64, short: F64, angle: F64, color: Str) {
  pen.fill_style = color
  pen.begin_path()
  pen.ellipse(center.x, center.y, long, short, angle, 0, tau)
  pen.fill()
}

pub fn ring(pen: Pen, center: Vector, radius: F64, width: F64, color: Str) {
  pen.stroke_style = color
  pen.line_width = width
  pen.begin_path()
  pen.arc(center.x, center.y, radius, 0, tau)
  pen.stroke()
}

pub fn line(pen: Pen, points: [Vector], width: F64, color: Str) {
  pen.stroke_style = color
  pen.line_width = width
  trace_path(pen, points)
  pen.stroke()
}

pub fn polygon(pen: Pen, corners: [Vector], color: Str) {
  pen.fill_style = color
  trace_path(pen, corners)
  pen.fill()
}

fn trace_path(pen: Pen, points: [Vector]) {
  pen.begin_path()
  for point in points { pen.line_to(point.x, point.y) }
}

pub fn between(edit rng: Rng, low: F64, high: F64) -> F64 { low + (high - low) * rng.float() }

// A point anywhere in a circle, with no part of it likelier than another.
pub fn scattered(edit rng: Rng, center: Vector, radius: F64) -> Vector {
  center + Vector.polar(tau * rng.float(), radius * rng.float().sqrt())
}
