import test_tabs { BrowserTab, TestColor, css, role, wait }
import ../player {
  address_of, dab, download_by, figures_in, move_to, open_design, open_game, paint_circle,
  paint_line, photographed_score, redness_at,
}
import ../rules/drags { line_at, numbered }
import ../rules/folio { Page }
import ../rules/shots { blank_pages, page_scoring, shot_with }
import ../stored { store_album, store_designs }

with test_tabs

fn print_color(tab: BrowserTab, x: F64, y: F64) -> TestColor {
  picture = css(".print canvas")
  scale = tab.bounding_box(picture).width / 960.0
  tab.color_at(picture, x * scale, y * scale)
}

test "a photograph scores what the panel showed, and time stands still behind it" {
  tab = open_game()
  dab(tab, 715.0, 360.0)
  dab(tab, 285.0, 360.0)
  dab(tab, 850.0, 500.0)
  [hits, spills] = figures_in(tab, ".sum") else panic("there are two figures")
  expect hits > spills > 0
  tab.click("Take the photograph")
  wait(20s)
  expect figures_in(tab, ".reckoning dd") == [hits, spills, hits - spills, 3699 - hits]
  expect tab.is_visible("A trace of something") and tab.is_visible("The next star is at 1,110.")
  tab.click("Keep painting")
  expect figures_in(tab, ".sum") == [hits, spills]
  wait(20s)
  expect figures_in(tab, ".sum")[0] < hits
}

test "the print shows the water, and its marking shows hits, spills and what was missed" {
  tab = open_game()
  dab(tab, 715.0, 360.0)
  dab(tab, 850.0, 500.0)
  tab.click("Take the photograph")
  expect print_color(tab, 715.0, 360.0).r < 110 and print_color(tab, 650.0, 515.0).r > 200
  tab.click("Show how it was scored")
  expect print_color(tab, 715.0, 360.0) == TestColor { r: 31, g: 110, b: 160, a: 255 }
  expect print_color(tab, 850.0, 500.0) == TestColor { r: 224, g: 70, b: 36, a: 255 }
  expect print_color(tab, 285.0, 360.0) == TestColor { r: 255, g: 255, b: 255, a: 255 }
}

test "the marking is by the design of the courtyard that was painted" {
  tab = open_game()
  tab.click("Boat")

  // The first is on the mast, and the second would be in the circle.
  dab(tab, 470.0, 300.0)
  dab(tab, 715.0, 300.0)
  tab.click("Take the photograph")
  tab.click("Show how it was scored")
  expect print_color(tab, 470.0, 300.0) == TestColor { r: 31, g: 110, b: 160, a: 255 }
  expect print_color(tab, 715.0, 300.0) == TestColor { r: 224, g: 70, b: 36, a: 255 }
}

test "a photograph of dry stones scores nothing, and one of spills scores less" {
  tab = open_game()
  tab.click("Take the photograph")
  expect tab.is_visible("Only dry stones") and figures_in(tab, ".final dd") == [0]
  expect tab.is_focused("Try again")
  tab.press("escape")
  dab(tab, 100.0, 100.0)
  tab.click("Take the photograph")
  expect tab.is_visible("More puddle than picture") and figures_in(tab, ".final dd")[0] < 0
  tab.click("Try again")
  expect not tab.is_visible(role(:dialog)) and figures_in(tab, ".sum") == [0, 0]
}

test "a well-painted circle earns three stars, can be saved, and leads on to the fish" {
  set_time_limit(120s)
  tab = open_game()
  paint_circle(tab)
  tab.click("Take the photograph")
  expect tab.name_of(css("dialog .stars")) == "3 of 3 stars"
  picture = download_by(tab, "Save the picture")
  expect picture.name == "courtyard-circle.png" and picture.body[1..4] == "PNG".bytes
  tab.click("Next: Fish")
  expect tab.texts(css(".place h2")) == ["Fish 7:15"]
}

test "the last courtyard has no next one" {
  tab = open_game()
  tab.click("Forever")
  tab.click("Take the photograph")
  expect tab.texts(css(".choices button")) == ["Try again", "Keep painting", "Save the picture"]
}

test "the cloud crosses its courtyard, and the print has it where it was" {
  set_time_limit(120s)
  tab = open_game()
  tab.click("Umbrella")
  expect redness_at(tab, 60.0, 300.0) < 175 and redness_at(tab, 600.0, 220.0) > 210
  wait(25s)
  expect redness_at(tab, 60.0, 300.0) > 210 and redness_at(tab, 600.0, 220.0) < 175
  tab.press("p")
  expect print_color(tab, 60.0, 300.0).r > 210 and print_color(tab, 600.0, 220.0).r < 175
}

test "a spill on a flowerpot shows in the print that it counts against" {
  tab = open_game()
  tab.click("Take the photograph")
  dry = print_color(tab, 42.0, 42.0)
  tab.click("Keep painting")
  dab(tab, 42.0, 42.0)
  tab.click("Take the photograph")
  expect figures_in(tab, ".final dd")[0] < 0
  expect print_color(tab, 42.0, 42.0).g < dry.g - 30
}

test "Space that's still held from painting doesn't press the photograph's Try again" {
  tab = open_game()
  move_to(tab, 715.0, 360.0)
  wait(1.4s)
  tab.key_down("space")
  wait(200ms)
  tab.click("Take the photograph")
  tab.key_repeat("space")
  tab.key_up("space")
  expect tab.count(css("dialog")) == 1 and figures_in(tab, ".sum")[0] > 60
}

test "with no star, Keep painting is as wide as the other buttons" {
  tab = open_game()
  dab(tab, 42.0, 42.0)
  tab.click("Take the photograph")
  expect tab.bounding_box("Keep painting").width == tab.bounding_box("Try again").width
}

test "a photograph's buttons fill each of their rows, whichever of them there are" {
  set_time_limit(120s)
  tab = open_game()
  (title, has_star) = each(("Circle", false), ("Circle", true), ("Forever", false), ("Line", false))
  if title == "Line" { tab.visit(address_of(line_at(360))) } else { tab.click(title) }
  if has_star { paint_circle(tab, degrees: 180) }
  tab.click("Take the photograph")
  expect (tab.count(css("dialog .earned")) > 0) == has_star
  for (width, height) in [(1366, 800), (844, 390), (320, 480), (820, 1100)] {
    tab.resize(width, height)
    buttons = tab.bounding_boxes(css(".choices button"))
    whole_width = tab.bounding_box(css(".choices")).width
    for button in buttons {
      row = buttons.filter(other => other.y == button.y)
      gaps = 8.0 * F64(row.size - 1)
      expect whole_width.is_near(row.sum(box => box.width) + gaps, 0.5)
    }
  }
}

test "a spill on a flowerpot scores with a minus sign, in the panel and in the photograph" {
  tab = open_game()
  dab(tab, 42.0, 42.0)
  tab.click("Take the photograph")
  score = "−{figures_in(tab, ".spills dd")[0]}"
  expect tab.texts(css(".total strong, .final dd")) == [score, score]
}

const not_in_album = "This photograph isn't in your album."

// Whether it says "kept for good", "Your best here", and that the photograph isn't in the album.
fn what_dialog_says(tab: BrowserTab) -> List<Bool> {
  ["kept for good", "Your best here", not_in_album].map(words => tab.has_text(css("dialog"), words))
}

test "with storage full, or for a thirteenth design, three stars aren't said to be kept" {
  set_time_limit(120s)
  tab = open_game()
  others = each(0, 12)
  store_designs(tab, blank_pages(numbered(others)))
  tab.visit(address_of(line_at(360)))
  tab.set_storage_full(others == 0)
  paint_line(tab, 360.0)
  tab.click("Take the photograph")
  expect tab.name_of(css("dialog .stars")) == "3 of 3 stars"
  expect what_dialog_says(tab) == [false, false, true]
}

fn scores_in_album(tab: BrowserTab) -> List<Int> {
  tab.click("Album")
  scores = figures_in(tab, ".best")
  tab.click("Close")
  scores
}

// What's kept is what a tab finds when it's opened afterward.
test "the dialog and the album say that a photograph is kept just if it is" {
  set_time_limit(180s)
  tab = open_game()
  (is_own, earlier, is_full) = (each(true, false), each<Int?>(none, 100, 1312), each(false, true))
  if is_own {
    store_designs(tab, [
      earlier.map(it => page_scoring(line_at(360), it)) else Page { own: line_at(360) },
    ])
    for button in ["Album", "Paint Line"] { tab.click(button) }
    paint_line(tab, 360.0)
  } else {
    if earlier is some(hits) { store_album(tab, [(:circle, shot_with(:circle, hits, 0))]) }
    paint_circle(tab, degrees: 90)
  }

  tab.set_storage_full(is_full)
  score = photographed_score(tab)
  (said, has_every_star) = (what_dialog_says(tab), tab.count(css("dialog .earned")) == 3)
  tab.click("Keep painting")
  kept = scores_in_album(open_game())
  (is_kept, is_best) = (kept == [score], score > (earlier else 0))
  expect has_every_star == is_own and is_kept == (is_best and not is_full)
  expect said == [is_kept and has_every_star, is_kept, is_best and not is_kept]
  expect scores_in_album(tab) == kept
}

test "an open dialog stops saying that its photograph is kept when another tab beats or deletes it" {
  set_time_limit(120s)
  tab = open_design(line_at(360))
  paint_line(tab, 360.0)
  tab.click("Take the photograph")
  expect what_dialog_says(tab) == [true, true, false]
  store_designs(tab, [page_scoring(line_at(360), 1312)])
  expect what_dialog_says(tab) == [false, false, false]
  store_designs(tab, [])
  expect what_dialog_says(tab) == [false, false, true]
}
