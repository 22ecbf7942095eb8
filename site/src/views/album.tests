import test_tabs { BrowserTab, css }
import ../player { figures_in, open_game, photographed_score }
import ../rules/shots { shot_with }
import ../stored { open_album, store_album }

with test_tabs

test "an empty album says what it's for, and a blank page leads to its courtyard" {
  tab = open_game()
  expect photographed_score(tab) == 0
  tab.click("Keep painting")
  tab.click("Album")
  expect tab.is_visible("Your best photograph of each courtyard will be kept here.")
  tab.click("Paint Tea")
  expect tab.texts(css(".place h2")) == ["Tea 8:00"] and tab.count(css("dialog")) == 0
}

fn leaf_color(tab: BrowserTab, title: Str, x: F64, y: F64) -> test_tabs.TestColor {
  picture = css("[aria-label='Paint {title}'] canvas")
  scale = tab.bounding_box(picture).width / 960.0
  tab.color_at(picture, x * scale, y * scale)
}

test "a page shows its own courtyard, and follows a better photograph from another tab" {
  // The fish's cells are counted from its back down to its belly.
  tab = open_album([(:fish, shot_with(:fish, 1000, 0, ticks: 600))])
  bucket = leaf_color(tab, "Fish", 600.0, 630.0)
  expect bucket.b > bucket.r + 60
  expect leaf_color(tab, "Fish", 400.0, 195.0).r < 150 < leaf_color(tab, "Fish", 400.0, 505.0).r
  store_album(tab, [(:fish, shot_with(:fish, 5632, 0, ticks: each(700, 600)))])
  expect figures_in(tab, ".best") == [5632]
  expect leaf_color(tab, "Fish", 400.0, 505.0).r < 150
}
