import test_tabs { css, wait }
import ../player { dab, looks_wet, open_game }

with test_tabs

test "the hint goes after the first mark, and the gardener will show any courtyard" {
  tab = open_game()
  expect tab.texts(css(".prompt")) == ["Hold and drag along the chalk to paint."]
  dab(tab, 800.0, 400.0)
  expect tab.count(css(".prompt")) == 0
  tab.click("Fish")
  tab.click("Show me")
  wait(2s)
  expect tab.is_visible("The gardener is painting.") and looks_wet(tab, 785.0, 320.0)
}
