import ./brush { running_low }
import ./courtyard { bucket_radius }
import ./design { half_width, lines }
import ./grid
import ./photo { Photo, Tally }
import ./places { Place }
import ./vector { Vector, at }

// The photograph that's taken as the last stroke ends.
fn painted(place: Place, strokes: [Stroke]) -> Tally {
  var round = Round(place.courtyard()), gardener = Gardener(strokes)
  while not gardener.is_done() { round.step(gardener.next_hand(round)) }
  Photo.of(round.paving).tally(round.courtyard.design)
}

test "three stars can be earned in every courtyard" {
  place = each(Place.all)
  expect painted(place, place.courtyard().design.strokes).stars() == 3
}

test "after the first courtyard, painting backward loses a tenth of the design or more" {
  place = each(Place.all[1..])
  strokes = place.courtyard().design.strokes
  backward = strokes.reversed().map(stroke => Stroke { points: stroke.points.reversed() })
  (good, bad) = (painted(place, strokes), painted(place, backward))
  expect good.score() - bad.score() >= good.design_size / 10
}

test "no design runs off the paving or under the bucket" {
  courtyard = each(Place.all).courtyard()
  for stroke in courtyard.design.strokes {
    for point in stroke.points {
      expect half_width < point.x < grid.width - half_width
      expect half_width < point.y < grid.height - half_width
      expect point.distance_to(courtyard.bucket) > bucket_radius + half_width
    }
  }
}

// How many cells of a column, near a row, the brush has wetted at any time.
fn width_at(was_wet: [Bool], x: Int, y: Int) -> Int {
  List.filled_by(20, row => (y / 4 - 10 + row) * grid.columns + x / 4).count(cell => was_wet[cell])
}

test "with a reserve, a long stroke is broken off for the bucket, and is as wide all the way" {
  stroke = lines([(300, 200), (800, 200), (800, 400), (300, 400), (300, 600), (800, 600)])
  var round = Round(Place.circle.courtyard()), gardener = Gardener([stroke], reserve: running_low)
  var was_wet = List.filled(grid.cell_count, false), landings = List<Vector>(), dips = 0
  while not gardener.is_done() {
    (was_down, was_dipping) = (round.brush.is_down, round.is_dipping())
    round.step(gardener.next_hand(round))
    if round.brush.is_down and not was_down { landings.push(round.brush.head) }
    if round.is_dipping() and not was_dipping { dips += 1 }
    for cell in round.brush.touches(round.fullness()) {
      if round.paving.water[cell] > 0 { was_wet[cell] = true }
    }
  }

  expect landings.size == 2 and landings[0].distance_to(at(300.0, 200.0)) < 8.0 and dips == 1

  // Nearer a corner than this, the bristles are still trailing round it.
  for x in 400..=700 by 4 {
    expect [200, 400, 600].map(y => width_at(was_wet, x, y)) == [10, 10, 10]
  }
}
