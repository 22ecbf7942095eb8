import test_tabs { BrowserTab, css, wait }
import ../player {
  address_of, canvas, dab, figures_in, looks_wet, move_to, open_design, open_game, pixels_per_unit,
  put_brush_aside, redness_at,
}
import ../rules/drags { line_at }

with test_tabs

test "shaded stones are drawn darker than sunny ones" {
  tab = open_game()
  expect redness_at(tab, 100.0, 300.0) < redness_at(tab, 850.0, 500.0) - 40
}

test "the cloud passes over a design in the umbrella's courtyard" {
  set_time_limit(120s)
  tab = open_design(line_at(360, place: :umbrella))
  expect redness_at(tab, 60.0, 300.0) < 175 and redness_at(tab, 600.0, 220.0) > 210
  wait(25s)
  expect redness_at(tab, 60.0, 300.0) > 210 and redness_at(tab, 600.0, 220.0) < 175
}

test "dragging paints a line, and moving without pressing doesn't" {
  tab = open_game()
  move_to(tab, 400.0, 300.0)
  wait(1s)
  tab.pointer_down()
  wait(200ms)
  for x in 440..=600 by 40 {
    move_to(tab, F64(x), 300.0)
    wait(200ms)
  }

  tab.pointer_up()
  put_brush_aside(tab)
  expect looks_wet(tab, 420.0, 300.0) and looks_wet(tab, 500.0, 300.0)
  expect not looks_wet(tab, 500.0, 340.0) and not looks_wet(tab, 275.0, 450.0)
}

test "a mark in the sun is gone while an older one in the shade is still dark" {
  set_time_limit(120s)
  tab = open_game()
  dry = redness_at(tab, 800.0, 400.0)
  dab(tab, 100.0, 300.0)
  dab(tab, 800.0, 400.0)
  put_brush_aside(tab)
  expect looks_wet(tab, 800.0, 400.0)
  tab.set_frame_rate(4)
  wait(60s)
  expect redness_at(tab, 800.0, 400.0) == dry
  expect looks_wet(tab, 100.0, 300.0)
}

test "a second finger neither moves the brush nor lifts it, and an interrupted touch lifts it" {
  tab = open_game()
  scale = pixels_per_unit(tab)
  tab.finger_down(canvas(), 500.0 * scale, 300.0 * scale)
  wait(1s)
  tab.finger_down(canvas(), 800.0 * scale, 300.0 * scale, finger: 2)
  wait(1s)
  tab.finger_up(finger: 2)
  tab.finger_move(canvas(), 500.0 * scale, 400.0 * scale)
  wait(1s)
  tab.cancel_touch()
  put_brush_aside(tab)
  expect looks_wet(tab, 500.0, 300.0) and looks_wet(tab, 500.0, 395.0)
  expect not looks_wet(tab, 650.0, 300.0) and not looks_wet(tab, 930.0, 640.0)
  expect redness_at(tab, 715.0, 545.0) > 200
}

test "the keys paint a line, even just after a button has been clicked" {
  tab = open_game()
  tab.click(each("Start over", "Tea"))
  tab.key_down("right")
  wait(400ms)
  tab.key_up("right")
  wait(600ms)
  expect tab.is_visible("400 ml")
  tab.key_down("space")
  tab.key_down("d")
  wait(1s)
  tab.key_up("d")
  tab.key_up("space")

  // That's 240 units of a stroke that's about 38 wide, at 16 square units to a cell.
  expect 500 < figures_in(tab, ".sum").sum() < 650
}

test "a photograph taken in mid-stroke leaves the brush lifted, and the keys working" {
  tab = open_game()
  move_to(tab, 500.0, 360.0)
  wait(1s)
  is_by_key = each(true, false)
  if is_by_key { tab.key_down("space") } else { tab.pointer_down() }
  wait(200ms)
  tab.press("p")
  expect tab.is_visible("More puddle than picture")
  if is_by_key { tab.key_up("space") } else { tab.pointer_up() }
  tab.press("escape")
  wait(1s)
  expect tab.is_visible("386 ml") and tab.is_focused(canvas())
}

test "a key that's let go after the focus has left doesn't stay down" {
  tab = open_game()
  move_to(tab, 500.0, 360.0)
  wait(1s)
  tab.key_down("space")
  wait(200ms)
  tab.focus("Sound")
  wait(1s)
  expect tab.is_visible("386 ml")
}

test "a finger that lands just as another lifts begins a new stroke" {
  tab = open_game()
  scale = pixels_per_unit(tab)
  tab.finger_down(canvas(), 285.0 * scale, 360.0 * scale)
  wait(1s)
  tab.finger_up()
  tab.finger_down(canvas(), 715.0 * scale, 360.0 * scale, finger: 2)
  wait(1.4s)
  tab.finger_up(finger: 2)
  put_brush_aside(tab)
  expect looks_wet(tab, 285.0, 360.0) and looks_wet(tab, 715.0, 360.0)
  expect redness_at(tab, 560.0, 360.0) > 200
}

test "Space paints after Sound has been clicked, and doesn't switch it again" {
  tab = open_game()
  move_to(tab, 500.0, 360.0)
  wait(1.4s)
  tab.click("Sound")
  tab.key_down("space")
  wait(200ms)
  tab.key_up("space")
  expect tab.is_visible("386 ml") and tab.attribute("Sound", "aria-pressed") == "false"
}

test "wherever the page is clicked, the keys stay with the brush" {
  set_time_limit(120s)
  tab = open_game()
  page = css("main")
  spots = tab.bounding_boxes(css("main button, h1, h2, .panel p, .panel dl"))
  for spot in spots + [test_tabs.BoundingBox { x: 0.0, y: 0.0, width: 8.0, height: 8.0 }] {
    tab.point_at(page, spot.x + spot.width / 2.0, spot.y + spot.height / 2.0)
    tab.pointer_down()
    tab.pointer_up()
    if tab.count(css("dialog")) > 0 { tab.press("escape") }
    expect tab.is_focused(canvas())
  }
}

test "Tab still reaches the buttons, and a press on the courtyard takes the keys back" {
  tab = open_game()
  tab.press("tab")
  expect tab.is_focused("Take the photograph")
  dab(tab, 500.0, 360.0)
  expect tab.is_focused(canvas())
}

// How many cells get wet in a second and a half of Up and Space, from the bucket.
fn cells_wet_by_keys(tab: BrowserTab) -> Int {
  for key in ["up", "space"] { tab.key_down(key) }
  wait(1.5s)
  for key in ["up", "space"] { tab.key_up(key) }
  figures_in(tab, ".sum").sum()
}

// At full speed it's about 800.
fn is_slow_stroke(cells: Int) -> Bool { 300 < cells < 400 }

test "Shift that's held while the gardener paints slows the stroke that takes the brush" {
  tab = test_tabs.open_tab("/")
  tab.set_frame_rate(10)
  tab.key_down("shift")
  cells = cells_wet_by_keys(tab)
  expect is_slow_stroke(cells)
}

// What can come between a change of Shift and a stroke.
type Interlude = nothing | new_round | photograph | album | gardener | chalking | link | lost_focus

fn sit_through(tab: BrowserTab, interlude: Interlude, meanwhile: fn()) {
  match interlude {
    :photograph => tab.press("p")
    :album => tab.click("Album")
    :gardener => tab.click("Show me")
    :chalking => tab.click("Chalk your own")
    :lost_focus => tab.focus("Help")
    :nothing | :new_round | :link => {}
  }

  meanwhile()
  match interlude {
    :new_round => tab.press("r")
    :photograph | :album => tab.press("escape")
    :chalking => tab.click("Cancel")
    :link => tab.visit(address_of(line_at(360)))
    :lost_focus => tab.focus(canvas())
    :nothing | :gardener => {}
  }
}

test "a stroke is slow just if Shift is down, whenever it went down or up" {
  set_time_limit(180s)
  tab = open_game()
  tab.set_frame_rate(10)
  interlude = each(Interlude.all)
  for (was_down, is_down) in [(false, true), (true, true), (true, false), (false, false)] {
    tab.click("Start over")
    if was_down { tab.key_down("shift") }
    sit_through(tab, interlude, () => {
      if is_down and not was_down { tab.key_down("shift") }
      if was_down and not is_down { tab.key_up("shift") }
    })

    cells = cells_wet_by_keys(tab)
    expect if is_down { is_slow_stroke(cells) } else { cells > 750 }
    if is_down { tab.key_up("shift") }
  }
}

test "Shift slows a stroke from when it goes down until it's let go" {
  tab = open_game()
  tab.set_frame_rate(10)
  for key in ["up", "space"] { tab.key_down(key) }
  wait(500ms)
  var gains = List<Int>()
  for is_down in [true, false] {
    if is_down { tab.key_down("shift") } else { tab.key_up("shift") }
    wait(300ms)
    before = figures_in(tab, ".sum").sum()
    wait(500ms)
    gains.push(figures_in(tab, ".sum").sum() - before)
  }

  expect gains[0] < 180 and gains[1] > 240
}

test "a nudge of the mouse is ignored while Shift is held" {
  tab = open_game()
  move_to(tab, 100.0, 300.0)
  wait(1s)
  tab.key_down("shift")
  move_to(tab, 800.0, 500.0)
  wait(2s)
  expect tab.is_visible("dries in about 40 s")
}
