// Steps that the page's tests share. Places are in the courtyard's own units.
import test_tabs { BrowserTab, TestFile, css, open_tab, wait }
import ./rules/link
import ./rules/own_design { OwnDesign }

// Few frames make for quick tests, and the game runs the same ticks whatever the rate.
pub fn open_game() -> BrowserTab {
  tab = open_tab("/")
  tab.set_frame_rate(5)
  tab.click("Take the brush")
  tab
}

pub fn address_of(own: OwnDesign) -> Text { "/#{link.write(own)}" }

pub fn open_design(own: OwnDesign, browser: Str = "tab") -> BrowserTab {
  tab = open_tab(address_of(own), browser: browser)
  tab.set_frame_rate(5)
  tab
}

pub fn title_of(tab: BrowserTab) -> Text { tab.texts(css(".place h2")).join("") }

pub fn canvas() -> Text { css("#courtyard") }

pub fn pixels_per_unit(tab: BrowserTab) -> F64 { tab.bounding_box(canvas()).width / 960.0 }

pub fn move_to(tab: BrowserTab, x: F64, y: F64) {
  scale = pixels_per_unit(tab)
  tab.point_at(canvas(), x * scale, y * scale)
}

// Holds the brush down at a place for a moment, once it has had time to get there.
pub fn dab(tab: BrowserTab, x: F64, y: F64) {
  move_to(tab, x, y)
  wait(1.4s)
  tab.pointer_down()
  wait(200ms)
  tab.pointer_up()
}

pub fn put_brush_aside(tab: BrowserTab) {
  move_to(tab, 930.0, 690.0)
  wait(1.2s)
}

pub fn redness_at(tab: BrowserTab, x: F64, y: F64) -> Int {
  scale = pixels_per_unit(tab)
  tab.color_at(canvas(), x * scale, y * scale).r
}

// Even in the shade, dry stone is lighter than this, and a fresh mark is darker even in the sun.
pub fn looks_wet(tab: BrowserTab, x: F64, y: F64) -> Bool { redness_at(tab, x, y) < 110 }

// The whole numbers in an element's text, in order.
pub fn figures_in(tab: BrowserTab, selector: Str) -> List<Int> {
  text = tab.texts(css(selector)).join(" ").replace(",", "").replace("−", "-")
  text.split(' ').list().filter_map(word => word.to_int())
}

// Follows the first courtyard's design from its start, in about five seconds if it goes all round.
pub fn paint_circle(tab: BrowserTab, degrees: Int = 335) {
  move_to(tab, 409.0, 555.0)
  wait(1s)
  tab.pointer_down()
  for turned in 0..=degrees by 13 {
    angle = F64(125 + turned).to_radians()
    move_to(tab, 500.0 + 220.0 * angle.cos(), 360.0 + 220.0 * angle.sin())
    wait(200ms)
  }

  tab.pointer_up()
}

pub fn open_chalking() -> BrowserTab {
  tab = open_game()
  tab.click("Chalk your own")
  tab
}

// Drags through these places with no wait between them, or taps if there's just one.
pub fn chalk(tab: BrowserTab, places: [(Int, Int)]) {
  for number, (x, y) in places {
    move_to(tab, F64(x), F64(y))
    if number == 0 { tab.pointer_down() }
  }

  tab.pointer_up()
}

pub fn cells_chalked(tab: BrowserTab) -> Int { figures_in(tab, "[aria-label=Size] .total")[0] }

// Paints from (300, y) to (700, y), at 250 units a second.
pub fn paint_line(tab: BrowserTab, y: F64) {
  move_to(tab, 300.0, y)
  wait(1s)
  tab.pointer_down()
  for x in 350..=700 by 50 {
    move_to(tab, F64(x), y)
    wait(200ms)
  }

  wait(200ms)
  tab.pointer_up()
}

// The browser encodes a picture in real time, and one wait on the test's clock may take next to
// none of that. So this waits many times, to give a busy machine long enough.
pub fn download_by(tab: BrowserTab, button: Str) -> TestFile {
  earlier = tab.downloads().size
  tab.click(button)
  for _ in 0..500 {
    if tab.downloads().size > earlier { break }
    wait(5s)
  }

  expect tab.downloads().size == earlier + 1
  tab.downloads()[earlier]
}

// Each page's name, with its score if it has a photograph.
pub fn pages_in(tab: BrowserTab) -> List<Text> {
  tab.click("Album")
  pages = tab.texts(css(".my-designs .title, .my-designs .best"))
  tab.click("Close")
  pages
}

pub fn begin_touch_up(tab: BrowserTab, name: Str) {
  tab.click("Album")
  tab.click("Touch up {name}")
}

pub fn delete_design(tab: BrowserTab, name: Str, answer: Str = "Delete") {
  tab.click("Album")
  tab.click("Delete {name}")
  tab.click(css(".confirm button", text: answer))
  tab.click("Close")
}

pub fn photographed_score(tab: BrowserTab) -> Int {
  tab.click("Take the photograph")
  figures_in(tab, ".final dd")[0]
}

// What the link adds to the page's address.
pub fn copied_part(tab: BrowserTab) -> Text {
  link = tab.copied() else panic("nothing was copied")
  (page, some(part)) = link.cut('#') else panic("it has no design")
  expect page.starts_with("http") and page.ends_with("/") and tab.is_visible("Link copied.")
  "#{part}"
}
