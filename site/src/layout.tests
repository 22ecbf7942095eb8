// What has to be in view, in any window from 320 by 480 or 568 by 320 up.
import test_tabs { BoundingBox, BrowserTab, css, wait }
import ./player { canvas, open_game }

with test_tabs

fn is_within(inner: BoundingBox, outer: BoundingBox) -> Bool {
  outer.x <= inner.x
    and inner.x + inner.width <= outer.x + outer.width
    and outer.y <= inner.y
    and inner.y + inner.height <= outer.y + outer.height
}

// The panel cuts off what has been scrolled out of it, even if that's still in the window.
fn expect_ready_to_paint(tab: BrowserTab, width: Int, height: Int) {
  window = BoundingBox { x: 0.0, y: 0.0, width: F64(width), height: F64(height) }
  shutter = tab.bounding_box(css(".shutter"))
  expect is_within(tab.bounding_box(canvas()), window)
  expect is_within(shutter, window) and is_within(shutter, tab.bounding_box(css(".panel")))
}

// In an upright window it's the whole page that scrolls.
fn scroll_to_end(tab: BrowserTab) {
  tab.scroll_by(css(".score"), 0.0, 2000.0)
  wait(400ms)
}

test "on a phone, choosing a courtyard or taking the brush leaves the shutter in view" {
  set_time_limit(120s)
  tab = open_game()
  (width, height) = each((844, 390), (667, 375), (390, 664))
  tab.resize(width, height)
  tab.click("Cat")
  expect_ready_to_paint(tab, width, height)
  tab.click("Album")
  tab.click("Paint Tea")
  expect_ready_to_paint(tab, width, height)
  tab.click("Show me")
  scroll_to_end(tab)
  tab.click("Take the brush")
  expect_ready_to_paint(tab, width, height)
}
