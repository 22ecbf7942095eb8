// Beginning a round, and its clock.
import test_tabs { css, wait }
import ./player { dab, figures_in, looks_wet, move_to, open_game, put_brush_aside }
import ./rules/places { Place }

with test_tabs

test "starting over or changing courtyards gives dry stones and a full brush" {
  tab = open_game()
  dab(tab, 100.0, 100.0)
  (button, heading) = each(("Start over", "Circle 6:30"), ("Cat", "Cat 8:45"))
  tab.click(button)
  wait(400ms)
  expect tab.texts(css(".place h2")) == [heading]
  expect figures_in(tab, ".sum") == [0, 0] and tab.is_visible("400 ml")
  expect not looks_wet(tab, 100.0, 100.0)
}

test "in every courtyard, the panel and the photograph count that courtyard's design" {
  set_time_limit(120s)
  tab = open_game()
  for place in Place.all {
    tab.click(place.title)
    size = place.design().size()
    expect figures_in(tab, ".total") == [0, size]
    tab.click("Take the photograph")
    expect figures_in(tab, ".missed dd") == [size]
    tab.click("Keep painting")
  }
}

test "time stands still behind the album and the help" {
  tab = open_game()
  dab(tab, 715.0, 360.0)
  put_brush_aside(tab)
  wet = figures_in(tab, ".sum")
  tab.click(each("Album", "Help"))
  wait(20s)
  tab.click("Close")
  expect wet[0] > 60 and figures_in(tab, ".sum") == wet
  wait(20s)
  expect figures_in(tab, ".sum")[0] < wet[0]
}

test "the game runs at the same pace on a slow screen as on a fast one" {
  set_time_limit(120s)
  tab = open_game()
  move_to(tab, 500.0, 360.0)
  wait(1.4s)
  tab.set_frame_rate(each(10, 50, 125))
  wait(200ms)
  tab.pointer_down()
  wait(1s)
  tab.pointer_up()

  // Sixty ticks take 74.5 ml, and a tick more or less makes a difference of 1.2.
  expect 324 <= figures_in(tab, ".water dd")[0] <= 327
}

test "the stones don't dry while the tab is hidden" {
  tab = open_game()
  dab(tab, 800.0, 400.0)
  tab.hide()
  wait(5m)
  tab.show()
  put_brush_aside(tab)
  expect looks_wet(tab, 800.0, 400.0)
}

test "a tab that comes back makes up for no more than a quarter of a second" {
  tab = open_game()
  tab.click("Show me")
  wait(2s)
  before = figures_in(tab, ".water dd")[0]
  tab.hide()
  wait(5m)
  tab.show()
  wait(200ms)

  // The gardener uses 58 ml a second.
  expect 0 < before - figures_in(tab, ".water dd")[0] < 30
}
