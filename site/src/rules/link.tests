import ./drags { Scribble, chalked, designed, line_at, scribbled }

test "a link that has been sent goes on meaning the same design" {
  pram = designed("Pram 永 <b>", [
    [(300, 360), (700, 360)],
    [(500, 200)],
    [(0, 719), (20, 700), (959, 0)],
  ])
  text = "circle.UHJhbSDmsLggPGI-.wlFo21Fo~ztDIV8~r5LPmN64AA.aaeed742"
  expect write(pram) == text and read(text) == pram
}

test "any design reads back" (place: Place, typed: Text, scribbles: List<Scribble>) {
  own = OwnDesign.named(place, typed, scribbled(scribbles)) else return
  expect read(write(own)) == own and write(own).size < 2000
}

test "a link that's cut short, or has any one character changed, can't be read" {
  set_time_limit(120s)
  text = write(designed("Pram 永 <b>", [[(300, 360), (450, 360), (460, 370)]]))
  for at in 0..text.size {
    expect read(text[..at]) is none
    for other in (digits + ".~%# 永").chars {
      changed = "{text[..at]}{other}{text[at + 1..]}"
      expect changed == text or read(changed) is none
    }
  }
}

test "the longest design fits in 2,000 characters, with its #" {
  // Every leg is as short as it can be, and each stroke has one more that has no length.
  strokes = List.filled_by(40, number => {
    var spots = List.filled_by(if number < 25 { 17 } else { 16 }, step => {
      spot_at(100 + 8 * step, 50 + 16 * number) else panic("it's inside")
    })

    spots.push(spots[spots.size - 1])
    ChalkStroke { spots }
  })

  chalking = Chalking.of(strokes) else panic("that's just 5,000 units")
  name = each("永".repeat(24), ("e" + "\u{301}".repeat(20)).repeat(7) + "永".repeat(11))
  own = OwnDesign.of(:butterfly, name, chalking) else panic("the name fits")
  expect chalking.units_left() == 0 and name.size is 72 | 320
  expect write(own).size + 1 <= 2000 and read(write(own)) == own
}

fn forged(place: Str, name: [u8], drags: [List<(Int, Int)>]) -> Text {
  strokes = drags.map(places => {
    write_stroke(ChalkStroke { spots: places.filter_map(((x, y)) => spot_at(x, y)) })
  })

  body = "{place}.{codec.base64_url(name)}.{strokes.join("~")}"
  "{body}.{checksum(body)}"
}

test "a link that breaks a limit can't be read, though its checksum is right" {
  line: List<(Int, Int)> = [(300, 360), (800, 360)]
  dot: List<(Int, Int)> = [(500, 200), (500, 200)]
  expect read(forged("cat", "a".repeat(24), List.filled(10, line) + List.filled(30, dot)))
    is not none
  for text in [
    forged("cat", "a".repeat(25), [line]),
    forged("cat", "", [line]),
    forged("cat", " ", [line]),
    forged("cat", [255], [line]),
    forged("moon", "a", [line]),
    forged("cat", "a", [line] + List.filled(40, dot)),
    forged("cat", "a", List.filled(10, line) + [[(1, 1), (1, 2)]]),
    forged("cat", "a", [dot]),
    forged("cat", "a", []),
  ] {
    expect read(text) is none
  }
}

test "no strokes, however wild, make the reader panic" (picks: List<u8>) {
  body = "cat.YQ.{picks.map(pick => "{Char((digits + "~")[pick % 65])}").join("")}"
  expect (read("{body}.{checksum(body)}")?.design().size() else 500) >= 500
}
