// The strokes that a player has chalked, the chalk that they've used, and the cells that they
// cover.
import ./courtyard { bucket_radius }
import ./design { Design, Stroke, reach }
import ./grid { Cell, cell_count, columns, rows, units_per_cell }
import ./spot { Spot, unit }
import ./vector { Vector }

pub const most_strokes = 40
pub const most_units = 5000
pub const supply = most_units * unit

// The prompts stand over these.
const top_rows = 10

// Corners are at least this far apart, so that any design fits in a link.
pub const shortest_leg = 8 * unit

// Straight legs from each spot to the next. A dot is one leg of no length.
pub data ChalkStroke { spots: List<Spot> } where spots.size >= 2

pub spec fn length_through(spots: [Spot]) -> Int {
  claim result >= 0

  last = spots.size - 1
  if last < 1 {
    0
  } else {
    length_through(spots[..last]) + spots[last - 1].length_to(spots[last])
  }
}

fn ChalkStroke.length(self) -> Int {
  claim result == length_through(@spots)

  var total = 0
  for number in 1..@spots.size {
    invariant total == length_through(@spots[..number])

    total += @spots[number - 1].length_to(@spots[number])
  }

  total
}

// The last leg may be short, since it ends wherever the chalk was lifted.
pub fn ChalkStroke.has_long_legs(self) -> Bool {
  (@spots.size - 2).all_below(leg => @spots[leg].length_to(@spots[leg + 1]) >= shortest_leg)
}

pub type Chalking { pub readonly strokes: List<ChalkStroke> = [] }
  claim @strokes.size <= most_strokes
  claim @strokes.sum(stroke => length_through(stroke.spots)) <= supply
  claim every stroke in @strokes { stroke.has_long_legs() }

pub fn Chalking.new() -> Chalking { Chalking {} }

// Returns none if nobody could have chalked these.
pub fn Chalking.of(strokes: [ChalkStroke]) -> Chalking? {
  if strokes.size > most_strokes or strokes.sum(stroke => stroke.length()) > supply { return none }
  if strokes.all(stroke => stroke.has_long_legs()) { Chalking { strokes } } else { none }
}

fn Chalking.left(self) -> Int { supply - @strokes.sum(stroke => stroke.length()) }

// Less than a unit counts as none.
pub fn Chalking.units_left(self) -> Int { @left() / unit }

// Begins a stroke as a dot, and says whether there was chalk for it.
pub fn Chalking.begin(edit self, spot: Spot) -> Bool {
  claim result == (old @strokes.size < most_strokes and old @units_left() > 0)
  claim @strokes == old @strokes + if result { [ChalkStroke { spots: [spot, spot] }] } else { [] }

  if @strokes.size == most_strokes or @units_left() == 0 { return false }
  @strokes.push(ChalkStroke { spots: [spot, spot] })
  true
}

// Where the last stroke's last leg begins and ends.
pub fn Chalking.last_leg(self) -> (Spot, Spot) {
  require @strokes.size > 0

  spots = @strokes[@strokes.size - 1].spots
  (spots[spots.size - 2], spots[spots.size - 1])
}

// Makes a corner where the last stroke ends, and says whether its last leg was long enough for one.
pub fn Chalking.turn(edit self) -> Bool {
  require @strokes.size > 0
  claim @strokes.size == old @strokes.size
  claim every number in 0..@strokes.size - 1 { @strokes[number] == old @strokes[number] }

  (corner, end) = @last_leg()
  if corner.length_to(end) < shortest_leg { return false }
  @strokes[@strokes.size - 1].spots.push(end)
  true
}

// Swings the last leg round to end at `goal`, or where the chalk runs out on the way.
pub fn Chalking.draw_to(edit self, goal: Spot) {
  require @strokes.size > 0
  claim @strokes.size == old @strokes.size
  claim every number in 0..@strokes.size - 1 { @strokes[number] == old @strokes[number] }

  (corner, end) = @last_leg()
  new_end = corner.toward(goal, @left() + corner.length_to(end))
  edit spots = @strokes[@strokes.size - 1].spots
  spots[spots.size - 1] = new_end
}

pub fn Chalking.undo(edit self) {
  claim @strokes == old @strokes[..max(0, @strokes.size - 1)]

  _ = @strokes.pop()
}

// Whether each cell is in the design, in a courtyard that has its bucket here.
pub fn Chalking.covers(self, bucket: Vector) -> List<Bool> {
  claim result.size == cell_count

  claim every cell in 0..cell_count {
    result[cell]
      == (cell >= 2400
        and grid.center_of(cell).distance_to(bucket) > 46.0
        and any stroke in @strokes { is_along(cell, stroke.spots) })
  }

  // No part of a design is hidden by a prompt, or out of the brush's reach.
  claim every cell in 0..cell_count {
    if result[cell] {
      cell >= 2400 and grid.center_of(cell).distance_to(bucket) > bucket_radius
    }
  }

  var is_near = List.filled(cell_count, false)
  for done, stroke in @strokes {
    invariant every cell in 0..cell_count {
      is_near[cell] == any earlier in @strokes[..done] { is_along(cell, earlier.spots) }
    }

    spec before = is_near
    for number in 1..stroke.spots.size {
      invariant every cell in 0..cell_count {
        is_near[cell] == (before[cell] or is_along(cell, stroke.spots[..number]))
      }

      mark_near(edit is_near, stroke.spots[number - 1], stroke.spots[number])
    }
  }

  List.filled_by(cell_count, cell => is_near[cell] and takes_chalk(cell, bucket))
}

spec fn is_along(cell: Cell, spots: [Spot]) -> Bool {
  any leg in 1..spots.size {
    Spot.in_middle_of(cell).is_within(23, spots[leg - 1], spots[leg])
  }
}

// No cell is missed by looking only at the box around a leg.
proof fn stays_in_box(spot: Spot, from: Spot, to: Spot) {
  claim if spot.is_within(23, from, to) {
    min(from.x, to.x) - 23 <= spot.x <= max(from.x, to.x) + 23
      and min(from.y, to.y) - 23 <= spot.y <= max(from.y, to.y) + 23
  }

  offset_is_bounded(spot.x - from.x, spot.y - from.y, to.x - from.x, to.y - from.y)
  offset_is_bounded(spot.y - from.y, spot.x - from.x, to.y - from.y, to.x - from.x)
}

proof fn root_is_bounded(root: Int, bound: Int) {
  claim if bound >= 0 and root * root <= bound * bound { -bound <= root <= bound }
}

proof fn offset_is_bounded(x: Int, y: Int, dx: Int, dy: Int) {
  spec along = x * dx + y * dy
  spec aside = x * dy - y * dx
  spec square = dx * dx + dy * dy
  claim if 0 < along < square and aside * aside <= 529 * square {
    min(0, dx) - 23 <= x <= max(0, dx) + 23
  }

  if 0 < along < square and aside * aside <= 529 * square {
    // The offset is a part along the leg, which is inside the box, and a part aside from it.
    prove square * x == along * dx + aside * dy
    prove (aside * aside) * (dy * dy) <= (529 * square) * square
    root_is_bounded(aside * dy, 23 * square)
    prove square * min(0, dx) <= along * dx <= square * max(0, dx)
  }
}

fn mark_near(edit is_near: [Bool], from: Spot, to: Spot) {
  require is_near.size == cell_count
  claim every cell in 0..cell_count {
    is_near[cell] == (old is_near[cell] or Spot.in_middle_of(cell).is_within(23, from, to))
  }

  (left, right) = span(from.x, to.x, columns)
  (top, bottom) = span(from.y, to.y, rows)
  prove every cell in 0..cell_count {
    if Spot.in_middle_of(cell).is_within(23, from, to) {
      left <= cell % columns <= right and top <= cell / columns <= bottom
    }
  } by {
    stays_in_box(Spot.in_middle_of(cell), from, to)
  }

  for row in top..=bottom {
    invariant every cell in 0..cell_count {
      is_near[cell]
        == (old is_near[cell]
          or (cell < row * columns and Spot.in_middle_of(cell).is_within(23, from, to)))
    }

    for column in left..=right {
      here = row * columns + column
      if Spot.in_middle_of(here).is_within(reach, from, to) { is_near[here] = true }
    }
  }
}

// The first and last of the rows or columns that a leg between these could reach.
fn span(from: Int, to: Int, count: Int) -> (Int, Int) {
  first = max(0, min(from, to) - reach) / units_per_cell
  (first, min(count - 1, (max(from, to) + reach) / units_per_cell))
}

fn takes_chalk(cell: Cell, bucket: Vector) -> Bool {
  cell / columns >= top_rows and grid.center_of(cell).distance_to(bucket) > bucket_radius
}

pub fn Chalking.design(self, bucket: Vector) -> Design {
  claim result.covers == @covers(bucket)

  strokes = @strokes.map(stroke => Stroke { points: stroke.spots.map(spot => spot.point()) })
  Design.covering(@covers(bucket), strokes)
}
