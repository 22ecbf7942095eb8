// The strokes that a player has chalked, the chalk that they've used, and the cells that they
// cover.
import ./courtyard { bucket_radius }
import ./design { Design, Stroke }
import ./grid { Cell, cell_count, columns, rows }
import ./spot { Spot, unit, units_per_cell }
import ./vector { Vector }

pub const most_strokes = 40
pub const most_units = 5000
pub const supply = most_units * unit

// A design is the cells within this many units of a stroke.
const reach = 23

// The prompts stand over these.
const top_rows = 10

// Corners are at least this far apart, so that any design fits in a link.
pub const shortest_leg = 8 * unit

// Straight legs from each spot to the next. A dot is one leg of no length.
pub data ChalkStroke { spots: List<Spot> } where spots.size >= 2

fn ChalkStroke.leg(self, number: Int) -> Int { @spots[number].length_to(@spots[number + 1]) }

pub fn ChalkStroke.length(self) -> Int {
  var total = 0
  for number in 0..@spots.size - 1 { total += @leg(number) }
  total
}

// The last leg may be short, since it ends wherever the chalk was lifted.
pub fn ChalkStroke.has_long_legs(self) -> Bool {
  (@spots.size - 2).all_below(number => @leg(number) >= shortest_leg)
}

pub type Chalking { pub readonly strokes: List<ChalkStroke> = [] }
  claim @strokes.size <= most_strokes
  claim @strokes.sum(stroke => stroke.length()) <= supply
  claim every stroke in @strokes { stroke.has_long_legs() }

pub fn Chalking.new() -> Chalking { Chalking {} }

// Returns none if nobody could have chalked these.
pub fn Chalking.of(strokes: [ChalkStroke]) -> Chalking? {
  if strokes.size > most_strokes or strokes.sum(stroke => stroke.length()) > supply { return none }
  if strokes.all(stroke => stroke.has_long_legs()) { Chalking { strokes } } else { none }
}

fn Chalking.left(self) -> Int { supply - @strokes.sum(stroke => stroke.length()) }

// Less than a unit counts as none.
pub fn Chalking.units_left(self) -> Int { @left() / unit }

// Begins a stroke as a dot, and says whether there was chalk for it.
pub fn Chalking.begin(edit self, spot: Spot) -> Bool {
  claim result == (old @strokes.size < most_strokes and old @units_left() > 0)
  claim @strokes == old @strokes + if result { [ChalkStroke { spots: [spot, spot] }] } else { [] }

  if @strokes.size == most_strokes or @units_left() == 0 { return false }
  @strokes.push(ChalkStroke { spots: [spot, spot] })
  true
}

// Where the last stroke's last leg begins and ends.
pub fn Chalking.last_leg(self) -> (Spot, Spot) {
  require @strokes.size > 0

  spots = @strokes[@strokes.size - 1].spots
  (spots[spots.size - 2], spots[spots.size - 1])
}

// Makes a corner where the last stroke ends, and says whether its last leg was long enough for one.
pub fn Chalking.turn(edit self) -> Bool {
  require @strokes.size > 0
  claim @strokes.size == old @strokes.size
  claim every number in 0..@strokes.size - 1 { @strokes[number] == old @strokes[number] }

  (corner, end) = @last_leg()
  if corner.length_to(end) < shortest_leg { return false }
  @strokes[@strokes.size - 1].spots.push(end)
  true
}

// Swings the last leg round to end at `goal`, or where the chalk runs out on the way.
pub fn Chalking.draw_to(edit self, goal: Spot) {
  require @strokes.size > 0
  claim @strokes.size == old @strokes.size
  claim every number in 0..@strokes.size - 1 { @strokes[number] == old @strokes[number] }

  (corner, end) = @last_leg()
  new_end = corner.toward(goal, @left() + corner.length_to(end))
  edit spots = @strokes[@strokes.size - 1].spots
  spots[spots.size - 1] = new_end
}

pub fn Chalking.undo(edit self) {
  claim @strokes == old @strokes[..max(0, @strokes.size - 1)]

  _ = @strokes.pop()
}

// Whether each cell is in the design, in a courtyard that has its bucket here.
pub fn Chalking.covers(self, bucket: Vector) -> List<Bool> {
  claim result.size == cell_count

  // No part of a design is hidden by a prompt, or out of the brush's reach.
  claim every cell in 0..cell_count {
    if result[cell] {
      cell >= 2400 and grid.center_of(cell).distance_to(bucket) > bucket_radius
    }
  }

  var is_near = List.filled(cell_count, false)
  for stroke in @strokes {
    for number in 1..stroke.spots.size {
      mark_near(edit is_near, stroke.spots[number - 1], stroke.spots[number])
    }
  }

  List.filled_by(cell_count, cell => is_near[cell] and takes_chalk(cell, bucket))
}

fn mark_near(edit is_near: [Bool], from: Spot, to: Spot) {
  (left, right) = span(from.x, to.x, columns)
  (top, bottom) = span(from.y, to.y, rows)
  for row in top..=bottom {
    for column in left..=right {
      cell = row * columns + column
      if Spot.in_middle_of(cell).is_within(reach, from, to) { is_near[cell] = true }
    }
  }
}

// The first and last of the rows or columns that a leg between these could reach.
fn span(from: Int, to: Int, count: Int) -> (Int, Int) {
  first = max(0, min(from, to) - reach) / units_per_cell
  (first, min(count - 1, (max(from, to) + reach) / units_per_cell))
}

fn takes_chalk(cell: Cell, bucket: Vector) -> Bool {
  cell / columns >= top_rows and grid.center_of(cell).distance_to(bucket) > bucket_radius
}

pub fn Chalking.design(self, bucket: Vector) -> Design {
  claim result.covers == @covers(bucket)

  strokes = @strokes.map(stroke => Stroke { points: stroke.spots.map(spot => spot.point()) })
  Design.covering(@covers(bucket), strokes)
}
