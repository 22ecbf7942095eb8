// Works out how much sun reaches each stone.
import ./drying { Sun }
import ./grid
import ./masonry { Slab }
import ./vector { Vector, at }

pub type Shadow = solid(corners: List<Vector>) | leafy(center: Vector, radius: F64)

// The share of the sun that each kind of shade keeps off.
const solid_depth = 0.9
const leafy_depth = 0.82
const cloud_depth = 0.85

// `strength` is the sun on a stone that nothing shades.
pub data Light { strength: Sun, shadows: List<Shadow> = [], has_cloud: Bool = false }

fn Shadow.depth_at(self, point: Vector) -> F64 {
  match self {
    :solid(corners) => if encloses(corners, point) { solid_depth } else { 0.0 }
    :leafy(center, radius) => if point.distance_to(center) < radius { leafy_depth } else { 0.0 }
  }
}

// A point is inside a polygon if a line from it to the right crosses an odd number of sides.
fn encloses(corners: [Vector], point: Vector) -> Bool {
  var is_inside = false
  for index, from in corners {
    to = corners[(index + 1) % corners.size]
    if (from.y > point.y) == (to.y > point.y) { continue }
    crossing = from.toward(to, (point.y - from.y) / (to.y - from.y))
    if crossing.x > point.x { is_inside = not is_inside }
  }

  is_inside
}

// A stone that's partly in shadow warms evenly, so it has the average of the sun across it.
pub fn Light.clear_sun_on(self, slab: Slab) -> Sun {
  spots = [0.125, 0.375, 0.625, 0.875]
  var depth = 0.0
  for across in spots {
    for down in spots { depth += @depth_at(slab.point(across, down)) }
  }

  dimmed(@strength, depth / F64(spots.size * spots.size))
}

fn Light.depth_at(self, point: Vector) -> F64 {
  var deepest = 0.0
  for shadow in @shadows { deepest = max(deepest, shadow.depth_at(point)) }
  deepest
}

fn dimmed(sun: Sun, depth: F64) -> Sun { (F64(sun) * (1.0 - depth)).round().to_int_clamped(0, 100) }

pub const cloud_radius = 380.0
const cloud_fringe = 120.0
const cloud_speed = 24.0

// The cloud drifts from left to right, and another follows as soon as it has gone.
pub fn cloud_center(seconds: F64) -> Vector {
  journey = grid.width + 2.0 * cloud_radius
  at((cloud_radius + seconds * cloud_speed).floor_mod(journey) - cloud_radius, grid.height / 2.0)
}

pub fn under_cloud(clear: Sun, slab: Slab, seconds: F64) -> Sun {
  inside = cloud_radius - slab.point(0.5, 0.5).distance_to(cloud_center(seconds))
  dimmed(clear, cloud_depth * (inside / cloud_fringe).clamp(0.0, 1.0))
}
