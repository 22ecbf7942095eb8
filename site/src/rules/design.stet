// The figure that's chalked on the stones, as strokes and as the cells that they cover.
import ./grid { cell_count, cell_size, columns, rows }
import ./vector { Vector, at }

// A design is the cells within this many units of a stroke.
pub const reach = 23
pub const half_width = F64(reach)

// The line along the middle of a stroke, as points that are close together.
pub data Stroke { points: List<Vector> } where points.size >= 2

const point_spacing = 6.0

// A smooth stroke through these places, which is a Catmull-Rom spline.
pub fn curve(places: [(Int, Int)]) -> Stroke {
  require places.size >= 2

  knots = places.map(((x, y)) => at(F64(x), F64(y)))
  last = knots.size - 1
  var points = List<Vector>()
  for index in 0..last {
    (from, to) = (knots[index], knots[index + 1])
    leaving = from + (to - knots[max(0, index - 1)]) / 6.0
    arriving = to - (knots[min(last, index + 2)] - from) / 6.0
    count = points_along(from.distance_to(to))
    for step in 0..count {
      points.push(bezier(from, leaving, arriving, to, F64(step) / F64(count)))
    }
  }

  Stroke { points: points + [knots[last]] }
}

// Straight lines from each of these places to the next.
pub fn lines(places: [(Int, Int)]) -> Stroke {
  require places.size >= 2

  var stroke = curve(places[..2])
  for index in 2..places.size { stroke = stroke.then(curve(places[index - 1..=index])) }
  stroke
}

fn points_along(length: F64) -> Int { (length / point_spacing).ceil().to_int_clamped(1, 1000) }

fn bezier(a: Vector, b: Vector, c: Vector, d: Vector, share: F64) -> Vector {
  middle = b.toward(c, share)
  a.toward(b, share).toward(middle, share).toward(middle.toward(c.toward(d, share), share), share)
}

// Part of a circle. The angles are in degrees, clockwise from the right.
pub fn arc(center: Vector, radius: F64, from: F64, to: F64) -> Stroke {
  sweep = (to - from).to_radians()
  count = points_along(sweep.abs() * radius)
  angles = List.filled_by(count + 1, step => from.to_radians() + sweep * F64(step) / F64(count))
  Stroke { points: angles.map(angle => center + Vector.polar(angle, radius)) }
}

// Goes on into another stroke, round a sharp corner.
pub fn Stroke.then(take self, next: Stroke) -> Stroke { Stroke { points: @points + next.points } }

// The same stroke on the other side of an upright line.
pub fn Stroke.mirrored(self, x: F64) -> Stroke {
  Stroke { points: @points.map(point => at(2.0 * x - point.x, point.y)) }
}

pub fn Stroke.length(self) -> F64 {
  var total = 0.0
  for index in 1..@points.size { total += @points[index - 1].distance_to(@points[index]) }
  total
}

// The place that's this far along the stroke, or its end if it's shorter than that.
pub fn Stroke.point_after(self, distance: F64) -> Vector {
  var left = distance
  for index in 1..@points.size {
    (from, to) = (@points[index - 1], @points[index])
    if left < from.distance_to(to) { return from.toward(to, left / from.distance_to(to)) }
    left -= from.distance_to(to)
  }

  @points[@points.size - 1]
}

// `covers` says of each cell whether it's part of the design.
pub type Design { pub readonly strokes: List<Stroke>, pub readonly covers: List<Bool> }
  claim @covers.size == cell_count

pub fn Design.new(strokes: [Stroke]) -> Design {
  var covers = List.filled(cell_count, false)
  for stroke in strokes {
    for point in stroke.points { cover_around(edit covers, point) }
  }

  Design { strokes, covers }
}

// A design whose cells have been worked out by another rule.
pub fn Design.covering(covers: [Bool], strokes: [Stroke]) -> Design {
  require covers.size == cell_count

  Design { strokes, covers }
}

fn cover_around(edit covers: [Bool], point: Vector) {
  (left, right) = span(point.x, columns)
  (top, bottom) = span(point.y, rows)
  for row in top..=bottom {
    for column in left..=right {
      cell = row * columns + column
      if grid.center_of(cell).distance_to(point) <= half_width { covers[cell] = true }
    }
  }
}

// The first and last of the rows or columns that a stroke through this place could reach.
fn span(place: F64, count: Int) -> (Int, Int) {
  first = ((place - half_width) / cell_size).to_int_clamped(0, count - 1)
  last = ((place + half_width) / cell_size).to_int_clamped(0, count - 1)
  (first, last)
}

pub fn Design.size(self) -> Int { @covers.count(is_covered => is_covered) }
