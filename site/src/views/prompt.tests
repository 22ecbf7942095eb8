import test_tabs { BrowserTab, css, open_tab, wait }
import ../player { dab, figures_in, looks_wet, move_to, open_game }

with test_tabs

fn open_watching() -> BrowserTab {
  tab = open_tab("/")
  tab.set_frame_rate(4)
  tab
}

test "the gardener paints the first screen, again and again, but can't be photographed" {
  set_time_limit(120s)
  tab = open_watching()
  wait(6s)
  expect looks_wet(tab, 287.0, 360.0) and figures_in(tab, ".total")[0] > 2590
  expect tab.is_disabled("Take the photograph")
  tab.press("p")
  expect tab.count(css("dialog")) == 0
  wait(9s)
  expect figures_in(tab, ".total")[0] < 400
  wait(5s)
  expect figures_in(tab, ".total")[0] > 2590
}

test "taking the brush, by any means, leaves none of the gardener's water" {
  tab = open_watching()
  wait(2s)
  expect figures_in(tab, ".total")[0] > 0
  match each("button", "pointer", "key") {
    "button" => tab.click("Take the brush")
    "key" => tab.press("left")
    else => {
      move_to(tab, 900.0, 600.0)
      tab.pointer_down()
      tab.pointer_up()
    }
  }

  wait(1s)
  expect figures_in(tab, ".sum") == [0, 0] and tab.is_enabled("Take the photograph")
}

test "the hint goes after the first mark, and the gardener will show any courtyard" {
  tab = open_game()
  expect tab.texts(css(".prompt")) == ["Hold and drag along the chalk to paint."]
  dab(tab, 800.0, 400.0)
  expect tab.count(css(".prompt")) == 0
  tab.click("Fish")
  tab.click("Show me")
  wait(2s)
  expect tab.is_visible("The gardener is painting.") and looks_wet(tab, 785.0, 320.0)
}
