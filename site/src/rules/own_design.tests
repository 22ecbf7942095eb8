import ./drags { chalked, designed, line_at }

test "a name has up to 24 characters, in any script" {
  character = each("a", "永", "🐟", "e\u{301}", "क्षि", "🇯🇵", "ש")
  expect name_for(character.repeat(each(24, 25, 300))) == character.repeat(24)
}

test "a blank name becomes My design, and spaces round a name are dropped" {
  expect name_for(each("", "   ", "\u{3000}\u{a0}", " \u{200b} \u{200d}")) == "My design"
  expect name_for("  Pram 永 <b> ") == "Pram 永 <b>"
}

test "a name that's too many bytes for a link ends with a whole character" {
  family = "👨\u{200d}👩\u{200d}👧\u{200d}👦"
  expect name_for(family.repeat(24)) == family.repeat(12)
  expect name_for("e" + "\u{301}".repeat(200)) == "My design"
}

test "whatever is typed makes a name" (typed: Text, copies: u8) {
  expect is_name(name_for(typed.repeat(copies)))
}

test "a design needs 500 cells" {
  for length in 120..140 {
    chalking = chalked([[(300, 361), (300 + length, 363)]])
    size = chalking.design(Place.circle.bucket).size()
    expect (OwnDesign.named(:circle, "", chalking) is not none) == (size >= 500)
  }
}

test "designs are the same if their courtyard and their cells are" {
  line = line_at(360)
  expect line.is_same_as(designed("Other", [[(700, 360), (300, 360)], [(500, 360)]]))
  expect not line.is_same_as(line_at(364)) and not line.is_same_as(line_at(360, place: :umbrella))
}
