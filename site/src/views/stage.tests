import test_tabs { wait }
import ../player {
  canvas, dab, looks_wet, move_to, open_game, pixels_per_unit, put_brush_aside, redness_at,
}

with test_tabs

test "shaded stones are drawn darker than sunny ones" {
  tab = open_game()
  expect redness_at(tab, 100.0, 300.0) < redness_at(tab, 850.0, 500.0) - 40
}

test "dragging paints a line, and moving without pressing doesn't" {
  tab = open_game()
  move_to(tab, 400.0, 300.0)
  wait(1s)
  tab.pointer_down()
  wait(200ms)
  for x in 440..=600 by 40 {
    move_to(tab, F64(x), 300.0)
    wait(200ms)
  }

  tab.pointer_up()
  put_brush_aside(tab)
  expect looks_wet(tab, 420.0, 300.0) and looks_wet(tab, 500.0, 300.0)
  expect not looks_wet(tab, 500.0, 340.0) and not looks_wet(tab, 275.0, 450.0)
}

test "a mark in the sun is gone while an older one in the shade is still dark" {
  set_time_limit(120s)
  tab = open_game()
  dry = redness_at(tab, 800.0, 400.0)
  dab(tab, 100.0, 300.0)
  dab(tab, 800.0, 400.0)
  put_brush_aside(tab)
  expect looks_wet(tab, 800.0, 400.0)
  tab.set_frame_rate(4)
  wait(60s)
  expect redness_at(tab, 800.0, 400.0) == dry
  expect looks_wet(tab, 100.0, 300.0)
}

test "a second finger neither moves the brush nor lifts it, and an interrupted touch lifts it" {
  tab = open_game()
  scale = pixels_per_unit(tab)
  tab.finger_down(canvas(), 500.0 * scale, 300.0 * scale)
  wait(1s)
  tab.finger_down(canvas(), 800.0 * scale, 300.0 * scale, finger: 2)
  wait(1s)
  tab.finger_up(finger: 2)
  tab.finger_move(canvas(), 500.0 * scale, 400.0 * scale)
  wait(1s)
  tab.cancel_touch()
  put_brush_aside(tab)
  expect looks_wet(tab, 500.0, 300.0) and looks_wet(tab, 500.0, 395.0)
  expect not looks_wet(tab, 650.0, 300.0) and not looks_wet(tab, 930.0, 640.0)
  expect redness_at(tab, 715.0, 545.0) > 200
}
