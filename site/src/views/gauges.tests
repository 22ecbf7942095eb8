import test_tabs { BrowserTab, css, wait }
import ../player { dab, figures_in, looks_wet, move_to, open_game, paint_circle, put_brush_aside }

with test_tabs

test "water in the design adds to the score, and water outside it takes away" {
  tab = open_game()
  expect figures_in(tab, ".sum") == [0, 0]

  // The design is 335 degrees of a ring 215 in radius and 46 wide, with round ends: 3,718 cells.
  expect (figures_in(tab, ".total")[1] - 3718).abs() < 20

  // A dab reaches 18.5 from its center. With the cells that its rim crosses, that's about 80.
  dab(tab, 285.0, 360.0)
  put_brush_aside(tab)
  [hits, 0] = figures_in(tab, ".sum") else panic("nothing should have been spilled")
  expect 72 <= hits <= 88
  dab(tab, 100.0, 100.0)
  dab(tab, 100.0, 200.0)
  [_, spills] = figures_in(tab, ".sum") else panic("there are two figures")
  expect 144 <= spills <= 176
  expect figures_in(tab, ".total")[0] == hits - spills
}

test "the brush runs dry, says so, and is filled by the bucket" {
  tab = open_game()
  expect tab.is_visible("400 ml")

  // Twelve ticks of 540 touches at 2,300 nanoliters come to 14.9 ml.
  dab(tab, 500.0, 360.0)
  expect tab.is_visible("386 ml")
  tab.pointer_down()
  wait(9s)
  tab.pointer_up()
  expect tab.is_visible("Dry. Dip it in the bucket.")
  dab(tab, 800.0, 400.0)
  move_to(tab, 150.0, 600.0)
  wait(2s)
  expect tab.is_visible("400 ml") and not looks_wet(tab, 800.0, 400.0)
}

test "the panel says how long a mark would last on the stone under the brush" {
  tab = open_game()

  // These are ln(1.9) * 19,000 / 15 / (sun + 12), for a sun of 8 and of 80.
  move_to(tab, 100.0, 300.0)
  wait(1s)
  expect tab.is_visible("dries in about 40 s")
  move_to(tab, 800.0, 500.0)
  wait(2s)
  expect tab.is_visible("dries in about 8 s")
}

// How full a bar is drawn, from 0 to 1.
fn level_of(tab: BrowserTab, gauge: Str) -> F64 {
  tab.bounding_box(css("{gauge} .level")).width / tab.bounding_box(css("{gauge} .bar")).width
}

test "the bars and the stars agree with the figures" {
  set_time_limit(120s)
  tab = open_game()
  paint_circle(tab, degrees: 180)
  score = figures_in(tab, ".total")[0]
  expect 1110 <= score < 1850 and tab.count(css(".score .earned")) == 1
  expect level_of(tab, ".score").is_near(F64(score) / 3699.0, 0.005)
  expect level_of(tab, ".water").is_near(F64(figures_in(tab, ".water dd")[0]) / 400.0, 0.005)
  expect level_of(tab, ".sun").is_near(0.8, 0.005)
  tab.press("p")
  expect tab.count(css("dialog .earned")) == 1
}
