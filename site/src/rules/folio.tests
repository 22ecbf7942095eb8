import ./drags { designed, dotted, line_at, numbered }
import ./shots { page_scoring, shot_for }

fn names_in(folio: Folio) -> List<Text> { folio.pages.map(page => page.own.name) }

fn folio_of(designs: [OwnDesign]) -> Folio {
  var folio = Folio()
  for own in designs { _ = folio.keep(own) }
  folio
}

test "the same cells in the same courtyard keep their first name, strokes and photograph" {
  var folio = Folio()
  first = folio.keep(line_at(360, name: "First"))
  expect folio.offer(first, shot_for(first, 9))
  expect folio.keep(designed("Second", [[(700, 360), (300, 360)]])) == first
  expect folio.keep(line_at(360, name: "Third", place: :umbrella)).name == "Third"
  expect names_in(folio) == ["First", "Third"]
  expect folio.pages.map(page => page.best) == [some(shot_for(first, 9)), none]
}

test "only a better photograph that scores above zero takes a design's page" {
  var folio = Folio(), kept = List<Bool>()
  (_, own) = (folio.keep(line_at(200)), folio.keep(line_at(360)))
  for number, hits in [0, 20, 10, 20, 21] {
    kept.push(folio.offer(own, shot_for(own, hits, ticks: number, wetness: :trace)))
  }

  expect kept == [false, true, false, false, true]
  expect folio.pages.map(page => page.best?.ticks) == [none, some(4)]
}

test "a thirteenth design isn't kept, and nor is the photograph of one that has no page" {
  var folio = folio_of(numbered(12))
  (twelve, extra) = (copy folio, line_at(104))
  expect folio.keep(extra) == extra and not folio.offer(extra, shot_for(extra, 900))
  expect folio == twelve
  folio.delete(line_at(108))
  expect not folio.offer(line_at(108), shot_for(line_at(108), 900))
  expect folio.pages == twelve.pages[..1] + twelve.pages[2..]
}

fn three_pages() -> Folio {
  pages = [300, 400, 500].map(y => page_scoring(line_at(y), y))
  Folio { pages: [pages[0], Page { own: pages[1].own }, pages[2]] }
}

test "touching up changes a page's name and strokes, and leaves its place and its photograph" {
  var folio = three_pages(), expected = three_pages().pages
  number = each(0..3)
  y = 300 + 100 * number
  own = each(line_at(y, name: "Renamed"), designed("Line", [[(700, y), (300, y)]]))
  expect folio.touch_up(line_at(y), own) == own
  expected[number].own = own
  expect folio.pages == expected
}

test "new cells stay on a page that has no photograph, and otherwise get a page of their own" {
  var folio = three_pages()
  for y in [300, 400, 500] { expect folio.touch_up(line_at(y), dotted(y)) == dotted(y) }
  [first, _, third] = three_pages().pages else panic("there are three")
  expect folio.pages == [
    first,
    Page { own: dotted(400) },
    third,
    Page { own: dotted(300) },
    Page { own: dotted(500) },
  ]
}

test "with twelve kept, only a touch-up that needs a page of its own is refused" {
  var folio = folio_of(numbered(12))
  expect folio.offer(line_at(100), shot_for(line_at(100), 9))
  twelve = copy folio
  expect folio.touch_up(line_at(100), dotted(100)) fails NoRoom {}
  expect folio.touch_up(line_at(100), line_at(108)).name == "No 1" and folio == twelve
  _ = folio.touch_up(line_at(100), line_at(100, name: "Renamed"))
  expect names_in(folio) == ["Renamed"] + names_in(twelve)[1..]
}

test "touching a design up into another page's changes neither" {
  var folio = three_pages()
  expect folio.touch_up(line_at(400), line_at(each(300, 500), name: "Other")).name == "Line"
  expect folio == three_pages()
}

test "with twelve kept, a touch-up is saved only if its page is still there" {
  var folio = folio_of(numbered(12))
  twelve = copy folio
  expect folio.touch_up(line_at(360), dotted(360)) == dotted(360) and folio == twelve
  _ = folio.touch_up(line_at(100), dotted(100))
  expect names_in(folio) == ["Dotted"] + names_in(twelve)[1..]
  folio.delete(line_at(108))
  _ = folio.touch_up(line_at(108), dotted(108, name: "Back"))
  expect names_in(folio) == ["Dotted"] + names_in(twelve)[2..] + ["Back"]
}

test "after a touch-up, each design's photograph is beaten only on its own cells" {
  var folio = Folio()
  (line, longer) = (line_at(360), dotted(360))
  _ = folio.keep(longer)
  expect folio.offer(longer, shot_for(longer, 412))
  _ = folio.touch_up(longer, line)
  expect folio.offer(line, shot_for(line, 1)) and folio.offer(line, shot_for(line, 1312))
  expect not folio.offer(longer, shot_for(longer, 412))
    and folio.offer(longer, shot_for(longer, 413))
}

test "designs read back as they were saved" {
  text = json.encode(three_pages())
  expect read_whole(text) == three_pages() and salvage(text) is none
  expect text.starts_with(`{"pages":[{"design":"circle.TGluZQ.`)
  expect read_whole(`{"worst":7}`) is none and read_whole(text.replace("best", "bust")) is none
}

test "damage costs only the designs and the photographs that it touches" (
  at: u32,
  length: u8,
  junk: Text,
) {
  set_time_limit(120s)
  folio = three_pages()
  (text, pages) = (json.encode(folio), folio.pages.map(page => json.encode(page)))

  // Most of a page is its photograph, so the damage begins near an end of one.
  edges = pages.map(page => text.find_bytes(page) else panic("it's there")) + [text.size]
  from = (edges[Int(at) % 4] + Int(at) / 4 % 100 - 30).clamp(0, text.size)
  to = if length == 255 { text.size } else { min(from + length, text.size) }
  damaged = "{text[..from]}{junk}{text[to..]}"
  found = read_whole(damaged) else salvage(damaged) else panic("one of them reads any text")
  for number, page in folio.pages {
    if to <= edges[number] or from >= edges[number] + pages[number].size {
      expect found.pages.has(page)
    }

    if damaged.contains(json.encode(page.own)) { expect found.has(page.own) }
  }

  // What's left is in its old order, and no design has another's photograph.
  expect found.pages.map(page => page.own)
    == folio.pages.map(page => page.own).filter(own => found.has(own))
  for page in found.pages {
    if page.best is some(shot) { expect shot.photo.tally(page.own.design()).hits > 0 }
  }
}

test "whichever character the second page loses, the first and the third are found whole" {
  set_time_limit(120s)
  pages = [300, 400, 500].map(y => page_scoring(line_at(y), y))
  (text, second) = (json.encode(Folio { pages }), json.encode(pages[1]))
  start = text.find_bytes(second) else panic("it's there")

  // The rest is the middle of its photograph. The commas on each side are tried too.
  for at in start - 1..=start + second.size {
    if start + 100 < at < start + second.size - 30 { continue }
    damaged = "{text[..at]}{text[at + 1..]}"
    found = read_whole(damaged) else salvage(damaged) else panic("one of them reads any text")
    expect found.pages.first() == pages[0] and found.pages.last() == pages[2]
  }
}

test "links take the room that's left in order, and rename nothing" {
  var folio = folio_of(numbered(10))
  ten = names_in(folio)
  folio.admit(
    [(100, "Kept"), (300, "A"), (300, "A again"), (400, "B"), (500, "C")].map(
      ((y, name)) => line_at(y, name: name)
    )
  )
  expect names_in(folio) == ten + ["A", "B"]
}
