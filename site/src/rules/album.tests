import ./grid { cell_count }
import ./paving { Paving }
import ./photo { Photo }

// A photograph of the circle in which just its first so many cells are wet.
fn shot_scoring(score: Int, ticks: Int = 0) -> Shot {
  var paving = Paving(List.filled(cell_count, 0), [50]), left = score
  for cell, is_covered in Place.circle.courtyard().design.covers {
    if is_covered and left > 0 {
      paving.wet(cell, 1 + cell)
      left -= 1
    }
  }

  Shot { photo: Photo.of(paving), ticks }
}

test "only a better photograph replaces the one in the album" {
  design = Place.circle.courtyard().design
  var album = Album(), kept = List<Bool>()
  for number, score in [0, 20, 10, 20, 21] {
    kept.push(album.offer(:circle, design, shot_scoring(score, ticks: number)))
  }

  expect kept == [false, true, false, false, true]
  expect album.best.size == 1 and album.best.get(:circle)?.ticks == 4
}

test "an album reads back as it was saved, unless a photograph has the wrong size" {
  var album = Album()
  _ = album.offer(:circle, Place.circle.courtyard().design, shot_scoring(500))
  expect json.try_decode<Album>(json.encode(album)) == album
  too_small = `{"best":[["circle",{"photo":{"darkness":"AAAA"},"ticks":0}]]}`
  expect json.try_decode<Album>(too_small) is none
  expect json.try_decode<Album>(too_small.replace("AAAA", "AAAA".repeat(cell_count / 3)))
    is not none
}
