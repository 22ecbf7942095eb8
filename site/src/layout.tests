// What has to be in view, in any window from 320 by 480 or 568 by 320 up.
import random
import test_tabs { BoundingBox, BrowserTab, css, role, wait }
import ./player {
  address_of, canvas, chalk, dab, figures_in, move_to, open_design, open_game, paint_line,
}
import ./rules/courtyard { bucket_radius }
import ./rules/drags { line_at, numbered }
import ./rules/grid
import ./rules/places { Place }
import ./rules/shots { blank_pages, page_scoring }
import ./rules/vector { Vector, at }
import ./stored { store_designs }

with test_tabs

// The smallest windows, some common ones, and those on each side of a change in the layout.
const windows = [
  (320, 480), (320, 1000), (360, 640), (390, 664), (480, 480), (481, 480), (521, 521), (522, 521),
  (568, 320), (667, 375), (740, 740), (742, 741), (820, 1100), (844, 390), (1000, 320), (1000, 520),
  (1000, 521), (1200, 1200), (1366, 650), (1366, 800), (1920, 1080),
]

fn window_of(width: Int, height: Int) -> BoundingBox {
  BoundingBox { x: 0.0, y: 0.0, width: F64(width), height: F64(height) }
}

fn is_within(inner: BoundingBox, outer: BoundingBox) -> Bool {
  outer.x <= inner.x
    and inner.x + inner.width <= outer.x + outer.width
    and outer.y <= inner.y
    and inner.y + inner.height <= outer.y + outer.height
}

// The panel cuts off what has been scrolled out of it, even if that's still in the window.
fn expect_ready_to_paint(tab: BrowserTab, width: Int, height: Int) {
  (window, shutter) = (window_of(width, height), tab.bounding_box(css(".shutter")))
  expect is_within(tab.bounding_box(canvas()), window)
  expect is_within(shutter, window) and is_within(shutter, tab.bounding_box(css(".panel")))
}

// In an upright window it's the whole page that scrolls.
fn scroll_to_end(tab: BrowserTab) {
  tab.scroll_by(css(".score"), 0.0, 2000.0)
  wait(400ms)
}

test "on a phone, choosing a courtyard or taking the brush leaves the shutter in view" {
  set_time_limit(120s)
  tab = open_game()
  (width, height) = each((844, 390), (667, 375), (390, 664))
  tab.resize(width, height)
  tab.click("Cat")
  expect_ready_to_paint(tab, width, height)
  tab.click("Album")
  tab.click("Paint Tea")
  expect_ready_to_paint(tab, width, height)
  tab.click("Show me")
  scroll_to_end(tab)
  tab.click("Take the brush")
  expect_ready_to_paint(tab, width, height)
}

type Route =
  | picker
  | album
  | start_over
  | shortcut
  | try_again
  | next
  | show_me
  | take_the_brush
  | steering_key
  | press

fn begin_round(tab: BrowserTab, route: Route) {
  if route is :take_the_brush | :steering_key | :press { tab.click("Show me") }
  scroll_to_end(tab)
  match route {
    :picker => tab.click("Fish")
    :album => {
      tab.click("Album")
      tab.click("Paint Tea")
    }
    :start_over => tab.click("Start over")
    :shortcut => tab.press("r")
    :try_again | :next => {
      tab.press("p")
      tab.click(if route == :next { css(".choices button", showing: "Next") } else { "Try again" })
    }
    :show_me => tab.click("Show me")
    :take_the_brush => tab.click("Take the brush")
    :steering_key => tab.press("left")
    :press => {
      move_to(tab, 900.0, 700.0)
      tab.pointer_down()
      tab.pointer_up()
    }
  }
}

test "however a round begins, the courtyard and the shutter are in view" {
  set_time_limit(180s)
  tab = open_game()
  (width, height) = each((320, 480), (480, 480), (568, 320), (844, 390), (1000, 521))
  tab.resize(width, height)
  for route in Route.all {
    begin_round(tab, route)
    expect_ready_to_paint(tab, width, height)
  }
}

test "every courtyard begins with the shutter in view, in a window of any shape" {
  set_time_limit(180s)
  tab = open_game()
  (width, height) = each(windows)
  tab.resize(width, height)
  expect_ready_to_paint(tab, width, height)
  expect not tab.overflows_horizontally(css("html"))

  // The pointer still lands where it points.
  dab(tab, 715.0, 360.0)
  expect figures_in(tab, ".sum")[0] > 60
  for place in Place.all {
    tab.click(place.title)
    expect_ready_to_paint(tab, width, height)
  }
}

test "the gardener, starting again, doesn't scroll the panel from under the player" {
  set_time_limit(120s)
  tab = test_tabs.open_tab("/")
  tab.set_frame_rate(4)
  tab.resize(844, 390)
  scroll_to_end(tab)
  tools = tab.bounding_box(css(".tools"))
  wait(20s)
  expect tools.y < 390.0 and tab.bounding_box(css(".tools")) == tools
}

// The chalk outline ends this far from the middle of a stroke.
const chalk_reach = 25.5

// Where on the screen the ground is, for this far each way from a point.
fn box_around(courtyard: BoundingBox, point: Vector, reach: F64) -> BoundingBox {
  scale = courtyard.width / grid.width
  BoundingBox {
    x: courtyard.x + (point.x - reach) * scale,
    y: courtyard.y + (point.y - reach) * scale,
    width: 2.0 * reach * scale,
    height: 2.0 * reach * scale,
  }
}

test "on a phone, the first hint leaves the cat's ears in view, and goes without moving them" {
  tab = open_game()
  (width, height) = each((390, 664), (844, 390))
  tab.resize(width, height)
  tab.click("Cat")
  expect tab.texts(css(".prompt")) == ["Hold and drag along the chalk to paint."]
  (hint, courtyard) = (tab.bounding_box(css(".prompt")), tab.bounding_box(canvas()))
  for ear in [at(335.0, 65.0), at(525.0, 65.0)] {
    expect not hint.overlaps(box_around(courtyard, ear, chalk_reach))
  }

  dab(tab, 335.0, 65.0)
  expect tab.count(css(".prompt")) == 0 and tab.bounding_box(canvas()) == courtyard
}

fn expect_prompt_in_the_clear(tab: BrowserTab, place: Place, width: Int, height: Int) {
  (prompt, courtyard) = (tab.bounding_box(css(".prompt")), tab.bounding_box(canvas()))
  points = place.strokes().flat_map(stroke => stroke.points)
  expect not points.any(point => prompt.overlaps(box_around(courtyard, point, chalk_reach)))
  expect not prompt.overlaps(box_around(courtyard, place.bucket, bucket_radius))

  // It can be read, and isn't in the way of anything else.
  expect is_within(prompt, window_of(width, height))
  expect tab.bounding_boxes(css(".prompt > *")).all(part => is_within(part, prompt))
  expect not tab.bounding_boxes(css("h1, .panel > *")).any(other => prompt.overlaps(other))
}

test "no prompt covers a design or a bucket, or moves the courtyard, in a window of any shape" {
  set_time_limit(180s)
  tab = open_game()
  (width, height) = each(windows)
  tab.resize(width, height)
  for place in Place.all {
    tab.click(place.title)
    expect_prompt_in_the_clear(tab, place, width, height)

    // The circle has the welcome inside it, in place of the gardener's prompt.
    if place == :circle { continue }
    tab.click("Show me")
    expect_prompt_in_the_clear(tab, place, width, height)
  }

  tab.click("Take the brush")
  courtyard = tab.bounding_box(canvas())
  dab(tab, 500.0, 360.0)
  expect tab.count(css(".prompt")) == 0 and tab.bounding_box(canvas()) == courtyard
}

test "a press that takes the brush paints, unless it scrolls the ground from under the finger" {
  tab = test_tabs.open_tab("/")
  tab.set_frame_rate(5)
  tab.resize(390, 664)
  distance = each(100.0, 0.0)
  tab.scroll_by(css(".score"), 0.0, distance)
  wait(400ms)
  tab.finger_down(canvas(), 110.0, 150.0)
  wait(1s)
  tab.finger_move(canvas(), 110.0, 170.0 - distance)
  wait(1s)
  expect_ready_to_paint(tab, 390, 664)
  expect tab.is_enabled("Take the photograph") and tab.is_visible("400 ml") == (distance > 0.0)
}

fn expect_ready_to_chalk(tab: BrowserTab, width: Int, height: Int) {
  (window, panel) = (window_of(width, height), tab.bounding_box(css(".panel")))
  expect is_within(tab.bounding_box(canvas()), window)
  for button in ["Undo", "Paint it"] {
    expect is_within(tab.bounding_box(button), window)
      and is_within(tab.bounding_box(button), panel)
  }
}

test "chalking begins with the courtyard and its buttons in view, and a stroke moves nothing" {
  set_time_limit(180s)
  tab = open_game()
  (width, height) = each(windows)
  tab.resize(width, height)
  tab.click("Chalk your own")
  expect_ready_to_chalk(tab, width, height)
  expect not tab.overflows_horizontally(css("html"))

  // The hint stays above the eleventh row, where a design may begin.
  (courtyard, hint) = (tab.bounding_box(canvas()), tab.bounding_box(css(".prompt")))
  scale = courtyard.width / grid.width
  expect is_within(hint, window_of(width, height))
    and hint.y + hint.height <= courtyard.y + 40.0 * scale
  tab.finger_down(canvas(), 500.0 * scale, 600.0 * scale)
  tab.finger_move(canvas(), 500.0 * scale, 40.0 * scale)
  tab.finger_up()
  expect tab.bounding_box(canvas()) == courtyard and tab.is_enabled("Paint it")
  expect_ready_to_chalk(tab, width, height)

  // So does the first hint, and the widest name doesn't push the shutter away.
  tab.type("Name", "W".repeat(24))
  tab.click("Paint it")
  expect_ready_to_paint(tab, width, height)
  first_hint = tab.bounding_box(css(".prompt"))
  expect first_hint.y + first_hint.height <= courtyard.y + 40.0 * scale
  expect not tab.overflows_horizontally(css("html"))
    and not tab.overflows_horizontally(css(".panel"))
}

test "My designs brings the newest page into view, and Touch up the courtyard and its buttons" {
  set_time_limit(180s)
  tab = open_game()
  (width, height) = each((320, 480), (390, 664), (844, 390), (568, 320), (1366, 800))
  tab.resize(width, height)
  name = each("Newest", "W".repeat(24))
  designs = [line_at(200, name: "A"), line_at(300, name: "B"), line_at(400, name: name)]
  store_designs(tab, designs.map(own => page_scoring(own, 1200)))
  tab.click("Album")
  album = tab.bounding_box(css(".album"))
  expect is_within(album, window_of(width, height))
  expect is_within(tab.bounding_box(role(:button, "My designs")), album) and tab.is_focused("Close")
  tab.click("My designs")
  wait(400ms)
  page = tab.bounding_box(css(".my-designs li", showing: name))
  expect not tab.overflows_horizontally(css(".album"))

  // In the shortest window a page can be taller than the album, and its picture is then cut off.
  expect is_within(page, album) or height == 320
  for button in ["Save", "Paint", "Touch up", "Copy link to", "Delete"] {
    box = tab.bounding_box("{button} {name}")
    expect is_within(box, page) and is_within(box, album)
    expect not tab.overflows_horizontally("{button} {name}")
  }

  tab.click("Touch up {name}")
  expect_ready_to_chalk(tab, width, height)
}

test "the words about a page of its own are in view, cover no chalk, and move nothing" {
  set_time_limit(180s)
  tab = open_game()
  others = blank_pages(numbered(each(0, 11)))
  store_designs(tab, others + [page_scoring(line_at(360), 1200)])
  for button in ["Album", "Touch up Line"] { tab.click(button) }
  for (width, height) in windows {
    tab.resize(width, height)
    (courtyard, undo) = (tab.bounding_box(canvas()), tab.bounding_box("Undo"))
    chalk(tab, [(500, 200)])
    notice = tab.bounding_box(css(".notice"))
    expect is_within(notice, window_of(width, height))
    expect notice.y + notice.height <= courtyard.y + 40.0 * courtyard.width / grid.width
    expect not tab.bounding_boxes(css("h1, .panel > *")).any(other => notice.overlaps(other))
    expect tab.bounding_box(canvas()) == courtyard and tab.bounding_box("Undo") == undo
    tab.click("Undo")
  }
}

test "with none kept, My designs leads to the words that say so, and takes the focus there" {
  tab = open_game()
  tab.resize(320, 480)
  for button in ["Album", "My designs"] { tab.click(button) }
  wait(400ms)
  expect is_within(tab.bounding_box(css(".my-designs")), tab.bounding_box(css(".album")))
  expect tab.is_focused(css(".my-designs"))
}

fn expect_photograph_in_view(tab: BrowserTab, width: Int, height: Int) {
  tab.resize(width, height)
  tab.press("p")
  (dialog, picture) = (tab.bounding_box(css("dialog")), tab.bounding_box(css(".print canvas")))
  expect is_within(dialog, window_of(width, height))
  expect picture.width >= 160.0 and is_within(picture, dialog)
  expect is_within(tab.bounding_box(css(".final")), dialog)
  expect not tab.overflows_horizontally(css("dialog"))
  tab.press("escape")
}

test "on a small phone, a photograph opens with its whole picture and its score in view" {
  set_time_limit(180s)
  tab = open_game()
  stars = each(0, 3)
  if stars == 3 { tab.visit("/#circle.TGluZQ.wlFo21Fo.2e131dbe") }
  paint_line(tab, 360.0)
  expect tab.count(css(".score .earned")) == stars
  phones = [(320, 480), (360, 512), (375, 520), (320, 521), (375, 553), (568, 320), (844, 390)]
  for (width, height) in phones { expect_photograph_in_view(tab, width, height) }
}

// Most are small, since that's where room runs out.
fn drawn_windows(count: Int) -> List<(Int, Int)> {
  var dice = random.new(1), drawn = List<(Int, Int)>()
  for number in 0..count {
    (width, height) = if number % 2 == 0 { (320, 480) } else { (568, 320) }
    drawn.push((width + dice.below(1 + 25 * number), height + dice.below(1 + 15 * number)))
  }

  drawn
}

// A courtyard's dialog has the most buttons, and a thirteenth design's has the most words.
test "whatever its dialog says, a photograph opens in view in a window of any shape" {
  set_time_limit(180s)
  tab = open_game()
  if each<Text?>(none, "W".repeat(24), "﷽".repeat(24)) is some(name) {
    store_designs(tab, blank_pages(numbered(12)))
    tab.visit(address_of(line_at(360, name: name)))
  }

  paint_line(tab, 360.0)
  for (width, height) in each(windows.list(), drawn_windows(20)) {
    expect_photograph_in_view(tab, width, height)
  }
}

test "on a small phone, the message about a failed save covers nothing that has to be in view" {
  set_time_limit(120s)
  tab = open_design(line_at(360, name: "W".repeat(24)))
  tab.set_storage_full(true)
  paint_line(tab, 360.0)
  for (width, height) in [(320, 480), (375, 553), (568, 320)] {
    expect_photograph_in_view(tab, width, height)
    tab.press("p")
    message = tab.bounding_box(css("[role=alert]", showing: "couldn't be saved"))
    parts = tab.bounding_boxes(css(".print canvas, dialog .notice, .final"))
    expect parts.size == 3 and not parts.any(part => part.overlaps(message))
    tab.press("escape")
  }
}
