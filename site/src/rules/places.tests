import ./grid
import ./round { Round }

test "in every courtyard, each cell has the sun of the stone that it lies on" {
  courtyard = each(Place.all).courtyard()
  paving = Round(courtyard).paving
  var checked = 0
  for stone, sun in courtyard.sun_after(0.0) {
    slab = courtyard.slabs[stone]
    for row in slab.row..slab.row + slab.rows {
      for column in slab.column..slab.column + slab.columns {
        expect paving.sun_at(row * 240 + column) == sun
        checked += 1
      }
    }
  }

  expect checked == grid.cell_count
}

test "every courtyard has both sun and shade, and only the umbrella's moves" {
  place = each(Place.all)
  courtyard = place.courtyard()
  (early, late) = (courtyard.sun_after(0.0), courtyard.sun_after(30.0))
  expect early.max() == place.sun and early.any(sun => sun <= 20)
  expect (early != late) == (place == :umbrella)
}

// The album keeps photographs and not scores, so a changed design changes what people have earned.
test "the designs are the size that they were when photographs were first saved" {
  sizes = Place.all.map(place => place.design().size())
  expect sizes == [3699, 5632, 6997, 7892, 7894, 6782, 9780, 5677]
}
