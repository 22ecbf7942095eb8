// The gardener, as a player sees it. rules/gardener.tests has how well it paints.
import test_tabs { BrowserTab, css, open_tab, wait }
import ./player { canvas, figures_in, looks_wet, move_to, open_design, redness_at }
import ./rules/drags { designed }

with test_tabs

fn open_watching() -> BrowserTab {
  tab = open_tab("/")
  tab.set_frame_rate(4)
  tab
}

test "the gardener paints the first screen, again and again, but can't be photographed" {
  set_time_limit(120s)
  tab = open_watching()
  wait(6s)
  expect looks_wet(tab, 287.0, 360.0) and figures_in(tab, ".total")[0] > 2590
  expect tab.is_disabled("Take the photograph")
  tab.press("p")
  expect tab.count(css("dialog")) == 0
  wait(9s)
  expect figures_in(tab, ".total")[0] < 400
  wait(5s)
  expect figures_in(tab, ".total")[0] > 2590
}

test "taking the brush, by any means, leaves none of the gardener's water" {
  tab = open_watching()
  wait(2s)
  expect figures_in(tab, ".total")[0] > 0
  match each("button", "pointer", "key") {
    "button" => tab.click("Take the brush")
    "key" => tab.press("left")
    else => {
      move_to(tab, 900.0, 600.0)
      tab.pointer_down()
      tab.pointer_up()
    }
  }

  wait(1s)
  expect figures_in(tab, ".sum") == [0, 0] and tab.is_enabled("Take the photograph")
}

test "only the main button takes the brush" {
  tab = test_tabs.open_tab("/")
  move_to(tab, 800.0, 400.0)
  tab.right_click(canvas())
  expect tab.is_visible("Take the brush")
}

test "Shift alone doesn't take the brush" {
  tab = test_tabs.open_tab("/")
  tab.press("shift")
  expect tab.is_visible("Take the brush")
}

test "the gardener paints a long stroke from its start, refills, and ends it as wide" {
  set_time_limit(120s)
  stroke: List<(Int, Int)> = [
    (300, 200), (800, 200), (800, 400), (300, 400), (300, 600), (800, 600),
  ]
  tab = open_design(designed("Snake", [stroke]))
  tab.click("Show me")
  expect tab.is_visible("The gardener is painting.") and tab.count(css(".welcome")) == 0
  wait(2s)
  expect looks_wet(tab, 310.0, 200.0) and not looks_wet(tab, 790.0, 600.0)
  wait(4s)
  expect test_tabs.becomes_true(2s, () => tab.is_visible("400 ml"))
  wait(4s)
  for y in [586.0, 600.0, 614.0] { expect redness_at(tab, 760.0, y) < 150 }
}

test "the gardener paints a dot" {
  tab = open_design(designed("Dot", [[(200, 200)], [(300, 360), (700, 360)]]))
  tab.click("Show me")
  wait(3s)
  expect redness_at(tab, 200.0, 200.0) < 130
}
