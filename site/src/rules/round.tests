import ./light { Light }
import ./photo { Photo, Shot }
import ./places { Place }
import ./vector { Vector, at }

fn under(light: Light) -> Round {
  first = Place.circle.courtyard()
  Round(Courtyard(first.slabs, light, first.bucket, first.design))
}

fn hold(edit round: Round, target: Vector, ticks: Int, is_pressing: Bool = false) {
  for _ in 0..ticks { round.step(Hand { target, is_pressing }) }
}

fn water_at(round: Round, x: F64, y: F64) -> Int {
  round.paving.water[grid.cell_at(at(x, y)) else panic("that's outside the courtyard")]
}

// Paints from left to right along y = 200, and lifts the brush.
fn stroke_at(speed: Int) -> Round {
  var round = under(Light { strength: 0 })
  hold(edit round, at(200.0, 200.0), 60)
  for tick in 0..500 * ticks_per_second / speed {
    hold(edit round, at(200.0 + F64(tick * speed) / 60.0, 200.0), 1, is_pressing: true)
  }

  round
}

// Paints in circles, and counts the ticks until the brush is empty.
fn ticks_to_empty(speed: F64) -> Int {
  var round = under(Light { strength: 0 })
  hold(edit round, at(700.0, 300.0), 60)
  while round.reservoir.water > 0 {
    angle = F64(round.ticks - 60) / 60.0 * speed / 200.0
    hold(edit round, at(500.0, 300.0) + Vector.polar(angle, 200.0), 1, is_pressing: true)
  }

  round.ticks - 60
}

test "a slow stroke is wetter all along than a quick one" {
  (slow, quick) = (stroke_at(150), stroke_at(400))
  for x in 250..600 by 10 {
    expect water_at(slow, F64(x), 200.0) > water_at(quick, F64(x), 200.0)
  }
}

test "a slow brush is empty sooner, by the clock as well as by distance" {
  expect ticks_to_empty(0.0) < ticks_to_empty(150.0) < ticks_to_empty(400.0)
}

test "a stroke is solid, and about as wide as the brush" {
  round = stroke_at(each(100, 300, 550))
  for x in 260..600 by 4 {
    for y in 186..=214 by 4 { expect water_at(round, F64(x), F64(y)) > 0 }
    expect water_at(round, F64(x), 174.0) == 0 and water_at(round, F64(x), 226.0) == 0
  }
}

test "the bucket fills an empty brush in half a second, and isn't painted under" {
  var round = under(Light { strength: 0 })
  bucket = round.courtyard.bucket

  // Most of the bristles trail over the bucket here, so the brush takes long to empty.
  hold(edit round, bucket + at(55.0, 0.0), 40 * ticks_per_second, is_pressing: true)
  expect round.reservoir.water == 0
  expect water_at(round, bucket.x + 55.0, bucket.y) > 0
  expect water_at(round, bucket.x + 40.0, bucket.y) == 0
  while not round.is_dipping() { hold(edit round, bucket, 1) }
  hold(edit round, bucket, 28)
  expect round.reservoir.water < capacity
  hold(edit round, bucket, 1)
  expect round.reservoir.water == capacity
}

test "a cloud changes the sun on the stones as it passes" {
  var round = under(Light { strength: 100, has_cloud: true })
  sun_on_sides = (round.paving.sun_at(90 * 240), round.paving.sun_at(90 * 240 + 200))
  expect sun_on_sides == (15, 100)
  hold(edit round, at(0.0, 0.0), 30 * ticks_per_second)
  expect (round.paving.sun_at(90 * 240), round.paving.sun_at(90 * 240 + 200)) == (100, 15)
}

test "a mark dries at its own pace, whether the brush is resting, painting or in the bucket" {
  var round = under(Light { strength: 100 })
  round.paving.wet(0, 100_000)
  (target, is_pressing) =
    each((at(500.0, 300.0), false), (at(500.0, 300.0), true), (round.courtyard.bucket, true))

  // It lasts for ln(2) * 19,000 / 112 dryings, which is 7.8 seconds.
  hold(edit round, target, 465, is_pressing: is_pressing)
  expect round.paving.water[0] > 0
  hold(edit round, target, 12, is_pressing: is_pressing)
  expect round.paving.water[0] == 0
}

test "late in a round, the brush has lost nothing, and a dab moves just what it should" {
  var round = under(Light { strength: 100 })
  hold(edit round, at(500.0, 300.0), 120 * ticks_per_second)
  expect round.reservoir.water == capacity

  // There's no drying in these three ticks, each of which has 540 touches of 2,300 nanoliters.
  hold(edit round, at(500.0, 300.0), 3, is_pressing: true)
  expect round.paving.water.sum() == 3_726_000
  expect round.reservoir.water == 400_000_000 - 3_726_000
}

test "the brush is in the bucket just when its head is inside the rim" {
  place = each(Place.all)
  var round = Round(place.courtyard())
  for degrees in 0..360 by 15 {
    for (distance, is_inside) in [(0.0, true), (45.5, true), (46.5, false)] {
      round.brush = Brush(place.bucket + Vector.polar(F64(degrees).to_radians(), distance))
      expect round.is_dipping() == is_inside
    }
  }

  for x in 0..960 by 29 {
    for y in 0..720 by 29 {
      round.brush = Brush(at(F64(x + 2), F64(y)))
      expect not round.is_dipping() or round.brush.head.distance_to(place.bucket) < 46.5
    }
  }
}

test "a round and its photograph tell the same time, and the brush is as full as its water" {
  var round = under(Light { strength: 0 })
  hold(edit round, at(500.0, 300.0), 90)
  expect round.seconds() == 1.5 and round.fullness() == 1.0
  expect Shot { photo: Photo.of(round.paving), ticks: round.ticks }.seconds() == 1.5
  hold(edit round, at(500.0, 300.0), 100, is_pressing: true)
  expect round.reservoir.water == 275_800_000 and round.fullness().is_near(0.6895, 1e-9)
}

test "the stone under the brush is the one under its head, wherever the bristles trail" {
  var round = Round(Place.circle.courtyard())
  hold(edit round, at(300.0, 360.0), 60)
  for x in 300..500 {
    hold(edit round, at(F64(x), 360.0), 1, is_pressing: true)
    cell = grid.cell_at(round.brush.head) else panic("the brush is in the middle")
    expect round.sun_under_brush() == round.paving.sun_at(cell)
  }

  expect round.sun_under_brush() == 80
}

test "a finger that's held on the fish's eye paints the eye, and no trail from the bucket" {
  var round = Round(Place.fish.courtyard())
  hold(edit round, at(282.0, 330.0), 60, is_pressing: true)
  tally = Photo.of(round.paving).tally(round.courtyard.design)
  expect tally.hits > 70 and tally.spills < 5
}
