// The stick of chalk, which shows someone who is using the keys where they'll draw.
import browser
import ../rules/vector { Vector, at }
import ./pen { Pen, line }

pub fn draw_stick(pen: Pen, tip: Vector) {
  ends = [tip + at(3.0, -4.0), tip + at(24.0, -34.0)]
  line(pen, [ends[0], tip + at(34.0, -14.0)], 10.0, "#1b244833")
  line(pen, ends, 12.0, "#22303f")
  line(pen, ends, 9.0, "#fffdf6")
}
