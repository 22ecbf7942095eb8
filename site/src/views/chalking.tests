import test_tabs { BrowserTab, css, role, wait }
import ../player {
  address_of, canvas, cells_chalked, chalk, dab, figures_in, looks_wet, move_to, open_chalking,
  open_game, pixels_per_unit, put_brush_aside, title_of,
}
import ../rules/drags { line_at }

with test_tabs

const too_few = "Chalk at least 500 cells."

fn chalk_line(tab: BrowserTab) { chalk(tab, [(300, 360), (700, 360)]) }

// The units and the strokes.
fn chalk_left(tab: BrowserTab) -> List<Int> { figures_in(tab, ".chalk dd") }

fn is_outlined(tab: BrowserTab, x: F64, y: F64) -> Bool {
  scale = pixels_per_unit(tab)
  [-2.0, 0.0, 2.0].any(aside => {
    color = tab.color_at(canvas(), (x + aside) * scale, y * scale)
    color.r - color.g > 45
  })
}

test "a drag and a tap are counted, wet nothing, and can be undone" {
  tab = open_chalking()
  chalk_line(tab)
  wait(1s)
  expect cells_chalked(tab) == 1312 and not looks_wet(tab, 500.0, 360.0)
  expect chalk_left(tab) == [4600, 39] and not tab.is_visible(too_few)
  chalk(tab, [(500, 200)])
  expect cells_chalked(tab) == 1424 and chalk_left(tab) == [4600, 38]
  tab.click("Undo")
  expect cells_chalked(tab) == 1312
  tab.click("Undo")
  expect chalk_left(tab) == [5000, 40] and tab.is_disabled("Undo")
  chalk(tab, [(500, 200)])
  expect cells_chalked(tab) == 112 and tab.is_disabled("Paint it") and tab.is_visible(too_few)
}

test "chalking clears the painting and the design, and has no photograph or gardener" {
  tab = open_game()
  dab(tab, 285.0, 360.0)
  put_brush_aside(tab)
  expect looks_wet(tab, 285.0, 360.0) and [121.0, 122.0].any(y => is_outlined(tab, 500.0, y))
  if each(false, true) { tab.click("Show me") }
  tab.click("Chalk your own")
  tab.press("p")
  wait(3s)
  expect not looks_wet(tab, 285.0, 360.0)
    and not [121.0, 122.0].any(y => is_outlined(tab, 500.0, y))
  expect cells_chalked(tab) == 0 and tab.count(css("dialog, .shutter, .welcome")) == 0
  expect not tab.is_visible("Show me")
}

test "the chalk shows just the design's cells, while chalking and while painting" {
  tab = open_chalking()
  chalk(tab, [(40, 600), (440, 600)])
  expect cells_chalked(tab) == 1048

  // This one runs under the top rows, and over the pots in the corner.
  chalk(tab, [(20, 40), (700, 40)])
  if each(false, true) { tab.click("Paint it") }
  put_brush_aside(tab)
  expect is_outlined(tab, 500.0, 41.0) and is_outlined(tab, 500.0, 62.0)
  expect is_outlined(tab, 70.0, 62.0) and is_outlined(tab, 300.0, 577.0)
  expect not [17.0, 38.0, 66.0].any(y => is_outlined(tab, 500.0, y))
  expect not is_outlined(tab, 150.0, 577.0)
}

test "a 41st tap adds nothing until Undo, and an endless drag empties the gauge" {
  set_time_limit(120s)
  tab = open_chalking()
  for tap in 0..40 { chalk(tab, [(100 + 20 * tap, 200)]) }
  forty = cells_chalked(tab)
  chalk(tab, [(500, 500)])
  expect cells_chalked(tab) == forty and chalk_left(tab) == [5000, 0]
  tab.click("Undo")
  fewer = cells_chalked(tab)
  chalk(tab, List.filled_by(14, pass => (if pass % 2 == 0 { 200 } else { 800 }, 300)))
  expect cells_chalked(tab) == fewer + 1912 and chalk_left(tab) == [0, 0]
  expect tab.bounding_box(css(".chalk .level")).width == 0.0
}

test "the painting keys chalk too" {
  tab = open_chalking()
  tab.press("space")
  expect cells_chalked(tab) == 112
  tab.key_down("space")
  tab.key_down("d")
  wait(1s)
  tab.key_up("d")
  tab.key_up("space")
  wait(1s)

  // The hand eases up to 240 units a second.
  [units, 38] = chalk_left(tab) else panic("that's two strokes")
  expect 210 <= 5000 - units <= 240 and tab.is_enabled("Paint it")
}

test "typing a name sets nothing off, and Paint it begins a round of just that design" {
  tab = open_chalking()
  chalk_line(tab)
  tab.click("Name")
  expect tab.is_focused("Name")
  tab.type("Name", "Pram 永 <b>")
  wait(400ms)
  expect tab.count(role(:dialog)) == 0 and tab.attribute("Sound", "aria-pressed") == "true"
  expect cells_chalked(tab) == 1312 and chalk_left(tab) == [4600, 39]
  tab.click("Paint it")
  expect title_of(tab) == "Pram 永 <b>" and figures_in(tab, ".total") == [0, 1312]
  expect tab.is_focused(canvas()) and tab.is_visible("400 ml")
}

test "a click beside the name's field gives the keys back to the chalk" {
  tab = open_chalking()
  chalk_line(tab)
  tab.type("Name", "Pram")
  tab.click(each("Undo", css("h1")))
  tab.press("space")
  expect tab.value("Name") == "Pram" and tab.is_focused(canvas())
}

test "a name stops at 24 characters, and a blank one is My design" {
  tab = open_chalking()
  chalk_line(tab)
  (typed, shown, title) =
    each(("🐟".repeat(26), "🐟".repeat(24), "🐟".repeat(24)), ("  ", "  ", "My design"))
  tab.type("Name", typed)
  expect tab.value("Name") == shown
  tab.click("Paint it")
  expect title_of(tab) == title
}

test "Cancel, or choosing a courtyard or a design, keeps nothing" {
  set_time_limit(120s)
  tab = open_game()
  tab.click("Tea")
  for (way, title) in [
    ("Cancel", "Tea 8:00"), ("Tea", "Tea 8:00"), ("album", "Cat 8:45"), ("link", "Line"),
  ] {
    tab.click("Chalk your own")
    expect cells_chalked(tab) == 0 and tab.value("Name") == ""
    expect tab.stored_keys(:unsent).is_empty()
    chalk_line(tab)
    tab.type("Name", "Pram")
    match way {
      "album" => for button in ["Album", "Paint Cat"] { tab.click(button) }
      "link" => tab.visit(address_of(line_at(200)))
      else => tab.click(way)
    }

    expect title_of(tab) == title and tab.is_enabled("Take the photograph")
  }
}

test "a dialog or an interrupted touch ends a stroke, and a second finger doesn't draw" {
  tab = open_chalking()
  move_to(tab, 500.0, 200.0)
  tab.pointer_down()
  tab.press("?")
  tab.pointer_up()
  tab.press("escape")
  move_to(tab, 700.0, 200.0)
  scale = pixels_per_unit(tab)
  tab.finger_down(canvas(), 500.0 * scale, 400.0 * scale)
  tab.finger_down(canvas(), 800.0 * scale, 400.0 * scale, finger: 2)
  tab.finger_move(canvas(), 800.0 * scale, 500.0 * scale, finger: 2)
  tab.cancel_touch()
  move_to(tab, 700.0, 600.0)
  wait(400ms)
  expect cells_chalked(tab) == 224 and chalk_left(tab) == [5000, 38]
}
