import ./drags { Scribble, chalked, drag_through, scribbled }
import ./vector { Vector, at }

test "a 41st stroke adds nothing until one is undone" {
  var chalk = Chalk()
  for tap in 0..40 { drag_through(edit chalk, [(100 + 20 * tap, 200)]) }
  forty = copy chalk.chalking
  drag_through(edit chalk, [(500, 500), (600, 500)])
  expect chalk.chalking == forty and forty.strokes.size == 40
  chalk.undo()
  drag_through(edit chalk, [(500, 500), (600, 500)])
  expect chalk.chalking.strokes.size == 40 and chalk.chalking.units_left() == 4900
}

test "a drag to and fro stops 200 units into its ninth pass, however often it's heard" {
  stride = each(1, 3, 7, 50, 600)
  var places = List<(Int, Int)>(), chalk = Chalk()
  for pass in 0..12 {
    for gone in 0..600 by stride {
      places.push((if pass % 2 == 0 { 200 + gone } else { 800 - gone }, 300))
    }
  }

  drag_through(edit chalk, places)
  drag_through(edit chalk, [(500, 500)])
  expect chalk.chalking.strokes.size == 1 and chalk.chalking.units_left() == 0
  expect chalk.chalking.strokes[0].spots.map(spot => spot.x)
    == [200, 800, 200, 800, 200, 800, 200, 800, 200, 400]

  chalk.undo()
  expect chalk.chalking.units_left() == 5000
}

test "a stroke keeps close to a curve, and uses about its length in chalk" {
  radius = each(15.0, 60.0, 300.0)
  path = List.filled_by(1001, step => {
    at(480.0, 360.0) + Vector.polar(F64(step * 360).to_radians() / 1000.0, radius)
  })

  chalking = chalked([path.map(point => (Spot.nearest(point).x, Spot.nearest(point).y))])
  spots = chalking.strokes[0].spots
  for point in path {
    expect (spots.size - 1).any_below(
      leg => Spot.nearest(point).is_within(2, spots[leg], spots[leg + 1])
    )
  }

  expect F64(5000 - chalking.units_left()).is_near(6.283 * radius, 0.2 * radius)
}

test "a stroke that's undone while it's being drawn doesn't go on, or move the one before" {
  var chalk = Chalk()
  drag_through(edit chalk, [(100, 100), (200, 100)])
  before = copy chalk.chalking
  chalk.follow(Hand { target: at(300.0, 300.0), is_pressing: true })
  chalk.undo()
  drag_through(edit chalk, [(400, 300), (400, 400)])
  expect chalk.chalking == before
}

test "whatever the hand does, its strokes are within the limits" (scribbles: List<Scribble>) {
  chalking = scribbled(scribbles)
  expect Chalking.of(chalking.strokes) == chalking
}
