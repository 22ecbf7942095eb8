// The ground is divided into small square cells, which are numbered row by row. Water lies in
// cells, and the score counts them.
import ./vector { Vector, at }

pub const columns = 240
pub const rows = 180
pub const cell_count = columns * rows

// Lengths are in the units that the courtyard is drawn in.
pub const units_per_cell = 4
pub const units_across = columns * units_per_cell
pub const units_down = rows * units_per_cell

// The same lengths, for sums that have fractions.
pub const cell_size = F64(units_per_cell)
pub const width = F64(units_across)
pub const height = F64(units_down)

pub type Cell = Int where 0 <= it < cell_count

// Returns none for a point outside the courtyard.
pub fn cell_at(point: Vector) -> Cell? {
  column = try (point.x / cell_size).floor().to_int(0, columns - 1)
  row = try (point.y / cell_size).floor().to_int(0, rows - 1)
  row * columns + column
}

pub fn center_of(cell: Cell) -> Vector {
  at(F64(cell % columns) + 0.5, F64(cell / columns) + 0.5) * cell_size
}

pub fn nearest_inside(point: Vector) -> Vector {
  at(point.x.clamp(0.0, width - 1.0), point.y.clamp(0.0, height - 1.0))
}

expect cell_at(at(5.0, 9.0)) == 481
expect cell_at(at(-0.5, 9.0)) is none
expect cell_at(at(960.0, 9.0)) is none
expect cell_at(at(5.0, -0.5)) is none
expect cell_at(at(5.0, 720.0)) is none

test "a cell's center is in that cell" (cell: Cell) { expect cell_at(center_of(cell)) == cell }
