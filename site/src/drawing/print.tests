import test_tabs { BrowserTab, TestColor }
import ../picture { Picture, read_png }
import ../player { dab, download_by, open_game }
import ../rules/courtyard { bucket_radius }
import ../rules/drags { line_at }
import ../rules/grid { Cell }
import ../rules/places { Place }
import ../rules/shots { cells_below, shot_of, shot_with }
import ../rules/vector { Vector, at }
import ../stored { open_album, store_album }

fn saved_by(tab: BrowserTab, button: Str) -> Picture { read_png(download_by(tab, button).body) }

// The courtyard begins 42 pixels into the card, and has three pixels for every two units.
fn color_over(picture: Picture, point: Vector) -> TestColor {
  pixel = at(42.0, 42.0) + point * 1.5
  picture.color_at(pixel.x.to_int_clamped(0, 1523), pixel.y.to_int_clamped(0, 1247))
}

fn redness_over(picture: Picture, cell: Cell) -> Int { color_over(picture, grid.center_of(cell)).r }

// The caption has the left half of the strip under the courtyard.
fn caption_of(picture: Picture) -> List<u8> {
  var pixels = List<u8>()
  for y in 1122..1248 {
    pixels.extend(picture.pixels[y * 1524 * 4..(y * 1524 + 762) * 4])
  }

  pixels
}

test "a caption has the courtyard's name, the score and the design's size" {
  expect caption(:given(:circle), shot_with(:circle, 1500, 20)) == "Circle: 1,480 of 3,699"
  expect caption(:given(:fish), shot_with(:fish, 3, 10)) == "Fish: −7 of 5,632"
  expect caption(:given(:tea), shot_of([])) == "Tea: 0 of 6,997"
  pram = line_at(360, name: "Pram 永 <b>")
  expect caption(:own(pram), shot_of([90 * 240 + 100])) == "\u{2068}Pram 永 <b>\u{2069}: 1 of 1,312"
}

test "a saved picture's caption changes with the score, and only with that" with test_tabs {
  set_time_limit(120s)
  var captions = List<List<u8>>()
  for (hits, spills) in [(1480, 0), (1500, 20), (1500, 19)] {
    tab = open_album([(:circle, shot_with(:circle, hits, spills))])
    captions.push(caption_of(saved_by(tab, "Save Circle")))
    tab.close()
  }

  expect captions[0] == captions[1] and captions[1] != captions[2]

  // It's in dark ink on a light card.
  expect captions[0][..4] == [255, 253, 247, 255] and captions[0].count(level => level < 80) > 1000
}

test "a saved picture is darker in each wet cell, and has no water elsewhere" with test_tabs {
  set_time_limit(120s)

  // The fish's lower half is wet, and so are lone cells along a row that's clear of the plants.
  covers = Place.fish.design().covers
  is_wet = List.filled_by(cell_count, cell => {
    (covers[cell] and cell / 240 > 90) or (cell / 240 == 70 and cell % 7 == 0)
  })

  tab = open_album([(:fish, shot_of(cells_below(cell_count).filter(cell => is_wet[cell])))])
  wet = saved_by(tab, "Save Fish")
  tab.click("Paint Fish")
  tab.click("Take the photograph")
  dry = saved_by(tab, "Save the picture")
  expect (wet.width, wet.height) == (1524, 1248)
  for cell in 0..cell_count {
    darkening = redness_over(dry, cell) - redness_over(wet, cell)
    is_near_water =
      [-241, -240, -239, -1, 1, 239, 240, 241].any(step => is_wet.get(cell + step) == true)
    if is_wet[cell] { expect darkening > 50 } else if not is_near_water { expect darkening == 0 }
  }
}

test "in every courtyard, water shows on each cell that the brush can wet" with test_tabs {
  set_time_limit(180s)
  place = each(Place.all)
  can_be_wet = cells_below(cell_count).filter(cell => {
    grid.center_of(cell).distance_to(place.bucket) > bucket_radius
  })

  tab = open_album([(place, shot_of(can_be_wet))])
  wet = saved_by(tab, "Save {place.title}")
  store_album(tab, [(place, shot_of([]))])
  dry = saved_by(tab, "Save {place.title}")
  hidden = can_be_wet.count(cell => {
    middle = grid.center_of(cell)
    contrast(color_over(wet, middle), color_over(dry, middle)) < 20
  })

  expect hidden == 0
}

fn contrast(one: TestColor, other: TestColor) -> Int {
  (one.r - other.r).abs() + (one.g - other.g).abs() + (one.b - other.b).abs()
}

test "each page of the album saves its own courtyard, in the light that it had" with test_tabs {
  set_time_limit(180s)
  tab = open_album(Place.all.map(place => (place, shot_with(place, 1, 0, ticks: 25 * 60))))
  for number, place in Place.all {
    picture = saved_by(tab, "Save {place.title}")
    expect tab.downloads()[number].name == "courtyard-{place.name}.png"
    for other in Place.all {
      color = color_over(picture, other.bucket)
      is_blue = color.b > color.r + 60
      expect is_blue == (other.bucket.distance_to(place.bucket) < 37.0)
    }

    expect_light(picture, place.courtyard(), 25.0)
  }
}

// Stones in full sun are light, and those in deep shade are darker. This leaves out the bucket, and
// the corners, which have plants.
fn expect_light(picture: Picture, courtyard: Courtyard, seconds: F64) {
  var sunny = List<Int>(), shaded = List<Int>()
  for stone, sun in courtyard.sun_after(seconds) {
    middle = courtyard.slabs[stone].point(0.5, 0.5)
    if middle.distance_to(courtyard.bucket) < 65.0 { continue }
    if middle.distance_to(at(480.0, 360.0)) > 400.0 { continue }
    if sun == courtyard.light.strength { sunny.push(color_over(picture, middle).r) }
    if sun <= 20 { shaded.push(color_over(picture, middle).r) }
  }

  expect sunny.size > 50 and sunny.all(redness => redness > 200)
  expect shaded.size > 50 and shaded.all(redness => redness < 200)
}

test "a photograph is saved as it was taken, with no chalk or marking" with test_tabs {
  set_time_limit(120s)
  tab = open_game()
  dab(tab, 715.0, 360.0)
  tab.click("Take the photograph")
  tab.click("Show how it was scored")
  picture = saved_by(tab, "Save the picture")
  expect color_over(picture, at(715.0, 360.0)).r < 110

  // The chalk would be a red line along the design's edge.
  for degrees in 120..330 {
    color = color_over(picture, at(500.0, 360.0) + Vector.polar(F64(degrees).to_radians(), 239.0))
    expect color.r - color.g < 30
  }

  // The album has the same picture, once the stones have moved on.
  tab.click("Keep painting")
  dab(tab, 285.0, 360.0)
  tab.click("Album")
  expect saved_by(tab, "Save Circle") == picture
}
