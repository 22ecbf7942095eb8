import test_tabs { css, wait }
import ./player {
  canvas, dab, figures_in, looks_wet, move_to, open_game, paint_circle, put_brush_aside,
}
import ./rules/places { Place }
import ./rules/shots { shot_with }
import ./stored { store_album }

with test_tabs

test "water in the design adds to the score, and water outside it takes away" {
  tab = open_game()
  expect figures_in(tab, ".sum") == [0, 0]

  // The design is 335 degrees of a ring 215 in radius and 46 wide, with round ends: 3,718 cells.
  expect (figures_in(tab, ".total")[1] - 3718).abs() < 20

  // A dab reaches 18.5 from its center. With the cells that its rim crosses, that's about 80.
  dab(tab, 285.0, 360.0)
  put_brush_aside(tab)
  [hits, 0] = figures_in(tab, ".sum") else panic("nothing should have been spilled")
  expect 72 <= hits <= 88
  dab(tab, 100.0, 100.0)
  dab(tab, 100.0, 200.0)
  [_, spills] = figures_in(tab, ".sum") else panic("there are two figures")
  expect 144 <= spills <= 176
  expect figures_in(tab, ".total")[0] == hits - spills
}

test "the brush runs dry, says so, and is filled by the bucket" {
  tab = open_game()
  expect tab.is_visible("400 ml")

  // Twelve ticks of 540 touches at 2,300 nanoliters come to 14.9 ml.
  dab(tab, 500.0, 360.0)
  expect tab.is_visible("386 ml")
  tab.pointer_down()
  wait(9s)
  tab.pointer_up()
  expect tab.is_visible("Dry. Dip it in the bucket.")
  dab(tab, 800.0, 400.0)
  move_to(tab, 150.0, 600.0)
  wait(2s)
  expect tab.is_visible("400 ml") and not looks_wet(tab, 800.0, 400.0)
}

test "the panel says how long a mark would last on the stone under the brush" {
  tab = open_game()

  // These are ln(1.9) * 19,000 / 15 / (sun + 12), for a sun of 8 and of 80.
  move_to(tab, 100.0, 300.0)
  wait(1s)
  expect tab.is_visible("dries in about 40 s")
  move_to(tab, 800.0, 500.0)
  wait(2s)
  expect tab.is_visible("dries in about 8 s")
}

test "starting over or changing courtyards gives dry stones and a full brush" {
  tab = open_game()
  dab(tab, 100.0, 100.0)
  (button, heading) = each(("Start over", "Circle 6:30"), ("Cat", "Cat 8:45"))
  tab.click(button)
  wait(400ms)
  expect tab.texts(css(".place h2")) == [heading]
  expect figures_in(tab, ".sum") == [0, 0] and tab.is_visible("400 ml")
  expect not looks_wet(tab, 100.0, 100.0)
}

test "the shortcuts open the help and the album, and start over" {
  tab = open_game()
  dab(tab, 100.0, 100.0)
  tab.press("?")
  expect tab.is_visible(test_tabs.role(:dialog, "How to play"))
  tab.click("Close")
  tab.press("b")
  expect tab.is_visible(test_tabs.role(:dialog, "Album"))
  tab.press("r")
  tab.click("Close")
  expect tab.is_visible("386 ml")
  tab.press("r")
  expect tab.is_visible("400 ml")
}

test "the sound can be turned off, and stays off" {
  tab = open_game()
  expect tab.attribute("Sound", "aria-pressed") == "true"
  tab.click("Sound")
  tab.reload()
  expect tab.attribute("Sound", "aria-pressed") == "false"
  tab.press("m")
  expect tab.attribute("Sound", "aria-pressed") == "true"
}

test "the courtyard and the shutter are both in view, in a window of any shape" {
  set_time_limit(120s)
  tab = open_game()
  (width, height) = each((360, 640), (844, 390), (820, 1100), (1366, 650), (1920, 1080))
  tab.resize(width, height)
  expect not tab.overflows_horizontally(css("html"))
  for target in [canvas(), "Take the photograph"] {
    box = tab.bounding_box(target)
    expect box.y >= 0.0 and box.y + box.height <= F64(height)
  }

  // The pointer still lands where it points.
  dab(tab, 715.0, 360.0)
  expect figures_in(tab, ".sum")[0] > 60
}

test "clicking and typing at random breaks nothing" {
  set_time_limit(120s)
  open_game().run_random_steps(40)
}

// How full a bar is drawn, from 0 to 1.
fn level_of(tab: test_tabs.BrowserTab, gauge: Str) -> F64 {
  tab.bounding_box(css("{gauge} .level")).width / tab.bounding_box(css("{gauge} .bar")).width
}

test "the bars and the stars agree with the figures" {
  set_time_limit(120s)
  tab = open_game()
  paint_circle(tab, degrees: 180)
  score = figures_in(tab, ".total")[0]
  expect 1110 <= score < 1850 and tab.count(css(".score .earned")) == 1
  expect level_of(tab, ".score").is_near(F64(score) / 3699.0, 0.005)
  expect level_of(tab, ".water").is_near(F64(figures_in(tab, ".water dd")[0]) / 400.0, 0.005)
  expect level_of(tab, ".sun").is_near(0.8, 0.005)
  tab.press("p")
  expect tab.count(css("dialog .earned")) == 1
}

test "time stands still behind the album and the help" {
  tab = open_game()
  dab(tab, 715.0, 360.0)
  put_brush_aside(tab)
  wet = figures_in(tab, ".sum")
  tab.click(each("Album", "Help"))
  wait(20s)
  tab.click("Close")
  expect wet[0] > 60 and figures_in(tab, ".sum") == wet
  wait(20s)
  expect figures_in(tab, ".sum")[0] < wet[0]
}

test "the game runs at the same pace on a slow screen as on a fast one" {
  set_time_limit(120s)
  tab = open_game()
  move_to(tab, 500.0, 360.0)
  wait(1.4s)
  tab.set_frame_rate(each(10, 50, 125))
  wait(200ms)
  tab.pointer_down()
  wait(1s)
  tab.pointer_up()

  // Sixty ticks take 74.5 ml, and a tick more or less makes a difference of 1.2.
  expect 324 <= figures_in(tab, ".water dd")[0] <= 327
}

test "in every courtyard, the panel and the photograph count that courtyard's design" {
  set_time_limit(120s)
  tab = open_game()
  for place in Place.all {
    tab.click(place.title)
    size = place.design().size()
    expect figures_in(tab, ".total") == [0, size]
    tab.click("Take the photograph")
    expect figures_in(tab, ".missed dd") == [size]
    tab.click("Keep painting")
  }
}

test "P takes the photograph while Shift is held to go slowly" {
  tab = open_game()
  tab.key_down("shift")
  tab.press("p")
  expect tab.is_visible("Only dry stones")
}

test "in any dialog, a key presses a button just if it went down there" {
  set_time_limit(120s)
  tab = open_game()
  key = each("space", "enter")
  for shortcut in ["p", "b", "?"] {
    tab.key_down(key)
    tab.press(shortcut)
    tab.key_repeat(key)
    tab.key_up(key)
    expect tab.count(css("dialog")) == 1
    tab.press(key)
    expect tab.count(css("dialog")) == 0
  }
}

test "no screen shows a negative score with a hyphen" {
  set_time_limit(120s)
  tab = open_game()
  dab(tab, 100.0, 100.0)
  pages = [(Place.circle, 1), (:fish, 234), (:tea, 1234), (:cat, 0)]
  store_album(tab, pages.map(((place, spills)) => (place, shot_with(place, 0, spills))))
  for shortcut in ["p", "?", "b"] {
    tab.press("escape")
    tab.press(shortcut)
    expect figures_in(tab, ".total")[0] < 0 and not tab.screen().has('-')
  }

  expect tab.texts(css(".best")) == ["−1", "−234", "−1,234", "0"]
}

test "the help explains chalking and sharing" {
  tab = open_game()
  tab.click("Help")
  for words in [
    "Chalk your own", "40 strokes", "Paint it", "keeps twelve", "Touch up", "Copy link",
  ] {
    expect tab.has_text(css(".lessons"), words)
  }
}
