import ./drags { Scribble, chalked, scribbled }
import ./places { Place }

fn size_of(drags: [List<(Int, Int)>]) -> Int { chalked(drags).design(Place.circle.bucket).size() }

test "lines and dots have the cells that they should, less the bucket's and the top rows" {
  line: List<(Int, Int)> = [(300, 360), (700, 360)]
  expect size_of([line]) == 1312 and size_of([line, [(500, 200)]]) == 1424
  expect size_of([[(500, 200)]]) == 112
  expect size_of([[(40, 600), (440, 600)]]) == 1048
  expect size_of([[(300, 40), (700, 40)]]) == 656
  expect size_of([[(300, 200), (800, 200), (800, 400), (300, 400), (300, 600), (800, 600)]]) == 5780
  expect size_of([]) == 0
}

fn distance_to_leg(point: Vector, from: Vector, to: Vector) -> F64 {
  if from == to { return point.distance_to(from) }
  share = (point - from).dot(to - from) / (to - from).dot(to - from)
  point.distance_to(from.toward(to, share.clamp(0.0, 1.0)))
}

test "the cells are those that a slow search finds" (one: Scribble, two: Scribble, place: Place) {
  chalking =
    scribbled([one, two].map(it => Scribble { ..it, moves: it.moves[..min(4, it.moves.size)] }))
  for cell, is_covered in chalking.covers(place.bucket) {
    center = grid.center_of(cell)
    var nearest = 9999.0
    for stroke in chalking.strokes {
      for leg in 1..stroke.spots.size {
        (from, to) = (stroke.spots[leg - 1].point(), stroke.spots[leg].point())
        nearest = min(nearest, distance_to_leg(center, from, to))
      }
    }

    is_left_out = center.y < 40.0 or center.distance_to(place.bucket) <= 46.0
    expect is_covered == (nearest < 23.000000001 and not is_left_out)
  }
}

test "strokes are refused if there are too many, or they're too long or too crooked" {
  (left, right) = (Spot { x: 0, y: 300 }, Spot { x: 500, y: 300 })
  (dot, line) = (ChalkStroke { spots: [left, left] }, ChalkStroke { spots: [left, right] })
  expect Chalking.of(List.filled(40, dot)) is not none and Chalking.of(List.filled(41, dot)) is none
  expect Chalking.of(List.filled(10, line)) is not none
  expect Chalking.of(List.filled(10, line) + [ChalkStroke { spots: [left, Spot { x: 1, y: 300 }] }])
    is none

  for (x, is_allowed) in [(7, false), (8, true)] {
    stroke = ChalkStroke { spots: [left, Spot { x, y: 300 }, right] }
    expect (Chalking.of([stroke]) is not none) == is_allowed
  }
}
