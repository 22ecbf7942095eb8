// A place in the courtyard, in whole units. Chalk is measured in whole numbers, so that a design
// comes out the same in every browser.
import ./grid { Cell, columns, units_across, units_down, units_per_cell }
import ./vector { Vector, at }

// Lengths are in thousandths of a unit.
pub const unit = 1000

pub type Across = Int where 0 <= it < units_across
pub type Down = Int where 0 <= it < units_down
pub data Spot { x: Across, y: Down }

pub fn Spot.nearest(point: Vector) -> Spot {
  Spot {
    x: point.x.round().to_int_clamped(0, units_across - 1),
    y: point.y.round().to_int_clamped(0, units_down - 1),
  }
}

pub fn Spot.in_middle_of(cell: Cell) -> Spot {
  half = units_per_cell / 2
  Spot { x: cell % columns * units_per_cell + half, y: cell / columns * units_per_cell + half }
}

pub fn Spot.point(self) -> Vector { at(F64(@x), F64(@y)) }

fn Spot.squared_distance_to(self, other: Spot) -> Int {
  (other.x - @x) * (other.x - @x) + (other.y - @y) * (other.y - @y)
}

pub fn Spot.length_to(self, other: Spot) -> Int {
  (@squared_distance_to(other) * unit * unit).isqrt()
}

// Whether this is no more than `reach` units from the straight line between two spots.
pub fn Spot.is_within(self, reach: Int, from: Spot, to: Spot) -> Bool {
  (dx, dy) = (to.x - from.x, to.y - from.y)
  along = (@x - from.x) * dx + (@y - from.y) * dy
  aside = (@x - from.x) * dy - (@y - from.y) * dx
  span = from.squared_distance_to(to)
  if along <= 0 { return @squared_distance_to(from) <= reach * reach }
  if along >= span { return @squared_distance_to(to) <= reach * reach }
  aside * aside <= reach * reach * span
}

// Where a line toward `goal` ends if it can be no longer than `length`. If it stops short of the
// goal, it's within a unit of that length.
pub fn Spot.toward(self, goal: Spot, length: Int) -> Spot {
  require length >= 0
  claim @length_to(result) <= length
  claim if @length_to(goal) <= length { result == goal }

  if @length_to(goal) <= length { return goal }
  exact = @point().toward(goal.point(), F64(length) / F64(@length_to(goal)))
  var end = self
  for x in [exact.x.floor(), exact.x.ceil()] {
    for y in [exact.y.floor(), exact.y.ceil()] {
      near = Spot.nearest(at(x, y))
      if @length_to(end) < @length_to(near) <= length { end = near }
    }
  }

  end
}

test "a line that's cut short is all but as long as it may be, and heads for its goal" (
  from: Spot,
  goal: Spot,
  percent: u8,
) {
  length = from.length_to(goal) * percent / 256
  end = from.toward(goal, length)
  expect length - unit < from.length_to(end) <= length and end.is_within(2, from, goal)
}

test "a cell's middle is its center" (cell: Cell) {
  expect Spot.in_middle_of(cell).point() == grid.center_of(cell)
}
