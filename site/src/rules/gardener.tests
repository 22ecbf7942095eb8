import ./courtyard { bucket_radius }
import ./design { half_width }
import ./grid
import ./photo { Photo, Tally }
import ./places { Place }

// The photograph that's taken as the last stroke ends.
fn painted(place: Place, strokes: [Stroke]) -> Tally {
  var round = Round(place.courtyard()), gardener = Gardener(strokes)
  while not gardener.is_done() { round.step(gardener.next_hand(round)) }
  Photo.of(round.paving).tally(round.courtyard.design)
}

test "three stars can be earned in every courtyard" {
  place = each(Place.all)
  expect painted(place, place.courtyard().design.strokes).stars() == 3
}

test "after the first courtyard, painting backward loses a tenth of the design or more" {
  place = each(Place.all[1..])
  strokes = place.courtyard().design.strokes
  backward = strokes.reversed().map(stroke => Stroke { points: stroke.points.reversed() })
  (good, bad) = (painted(place, strokes), painted(place, backward))
  expect good.score() - bad.score() >= good.design_size / 10
}

test "no design runs off the paving or under the bucket" {
  courtyard = each(Place.all).courtyard()
  for stroke in courtyard.design.strokes {
    for point in stroke.points {
      expect half_width < point.x < grid.width - half_width
      expect half_width < point.y < grid.height - half_width
      expect point.distance_to(courtyard.bucket) > bucket_radius + half_width
    }
  }
}
