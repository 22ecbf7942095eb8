import ./grid { cell_count }
import ./shots { shot_with }

test "only a better photograph replaces the one in the album" {
  var album = Album(), kept = List<Bool>()
  for number, score in [0, 20, 10, 20, 21] {
    kept.push(album.offer(:circle, shot_with(:circle, score, 0, ticks: number, wetness: :trace)))
  }

  expect kept == [false, true, false, false, true]
  expect album.best.size == 1 and album.best.get(:circle)?.ticks == 4
}

test "a photograph is judged by the design of the page that it's offered for" {
  var album = Album()
  whole_circle = shot_with(:circle, Place.circle.design().size(), 0)

  // Of the other designs, only the boat covers more than half of the circle.
  expect Place.all.filter(place => album.offer(place, whole_circle)) == [:circle, :boat]
  expect album.tallies().values().map(tally => tally.score()) == [3699, 7]
}

test "a score of nothing or less isn't kept, even in place of a worse one" {
  shots = [10, 5, 0].map(spills => shot_with(:circle, 0, spills, wetness: :trace))
  var album = Album { best: Map.of([Place.circle], place => (place, shots[0])) }
  expect shots[1..].map(shot => album.offer(:circle, shot)) == [false, false]
  expect album.offer(:circle, shot_with(:circle, 1, 0))
}

test "an album reads back as it was saved, unless a photograph has the wrong size" {
  var album = Album()
  _ = album.offer(:circle, shot_with(:circle, 500, 0, wetness: :varied))
  expect json.try_decode<Album>(json.encode(album)) == album
  too_small = `{"best":[["circle",{"photo":{"darkness":"AAAA"},"ticks":0}]]}`
  expect json.try_decode<Album>(too_small) is none
  expect json.try_decode<Album>(too_small.replace("AAAA", "AAAA".repeat(cell_count / 3)))
    is not none
}

test "a damaged text gives up each page that the damage didn't touch" (
  at: u32,
  length: u8,
  junk: Text,
) {
  shot = shot_with(:circle, 500, 0, wetness: :varied)
  places = [Place.fish, :circle, :tea]
  pages = places.map(place => json.encode((place, shot)))
  text = `{"best":[` + pages.join(",") + "]}"

  // Most of a page is its photograph, so the damage begins near an end of one.
  edges = pages.map(page => text.find_bytes(page) else panic("it's there")) + [text.size]
  from = (edges[Int(at) % 4] + Int(at) / 4 % 60 - 30).clamp(0, text.size)
  to = if length == 255 { text.size } else { min(from + length, text.size) }
  damaged = "{text[..from]}{junk}{text[to..]}"
  album = read_whole(damaged) else salvage(damaged) else panic("one of them reads any text")
  for number, place in places {
    is_untouched = to <= edges[number] or from >= edges[number] + pages[number].size
    if is_untouched { expect album.best.get(place) == shot }
  }
}

test "of two pages for one courtyard, the better is salvaged" {
  pages = each([10, 20], [20, 10]).map(score => (Place.circle, shot_with(:circle, score, 0)))
  expect salvage(`{"best":` + json.encode(pages) + "}")?.best.get(:circle)
    == shot_with(:circle, 20, 0)
}
