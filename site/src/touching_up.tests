// Touching up a design that has been kept.
import test_tabs { BrowserTab, css, open_tab }
import ./player {
  address_of, begin_touch_up, canvas, cells_chalked, chalk, copied_part, dab, delete_design,
  figures_in, open_chalking, open_design, open_game, pages_in, paint_line, photographed_score,
  title_of,
}
import ./rules/drags { designed, dotted, line_at, numbered }
import ./rules/folio { Page }
import ./rules/shots { blank_pages, page_scoring }
import ./stored { designs_key, designs_text, open_with, saved_in, store_designs }

with test_tabs

const line: List<(Int, Int)> = [(300, 360), (700, 360)]
const dot: List<(Int, Int)> = [(500, 200)]

fn copy_address(tab: BrowserTab, name: Str) -> Text {
  tab.click("Album")
  tab.click("Copy link to {name}")
  address = "/{copied_part(tab)}"
  tab.click("Close")
  address
}

fn score_in(tab: BrowserTab) -> List<Int> { figures_in(tab, ".total") }

fn notices_in(tab: BrowserTab) -> List<Text> { tab.texts(css(".notice")) }

test "renaming a design keeps its page and its photograph, and its old link finds that page" {
  set_time_limit(120s)
  tab = open_chalking()
  chalk(tab, line)
  tab.type("Name", "Lien")
  tab.click("Paint it")
  old_link = copy_address(tab, "Lien")
  dab(tab, 500.0, 360.0)
  score = photographed_score(tab)
  tab.click("Keep painting")
  before = saved_in(tab) else panic("it was kept")
  begin_touch_up(tab, "Lien")
  expect cells_chalked(tab) == 1312 and tab.is_visible("4,600 units, 39 strokes")
  expect tab.value("Name") == "Lien" and title_of(tab) == "Touch up your design"
  tab.type("Name", "Line")
  tab.click("Paint it")
  expect title_of(tab) == "Line"
  tab.reload()
  expect score > 0 and pages_in(tab) == ["Line", "{score}"]
  expect saved_in(tab) == before.replace("{line_at(360, name: "Lien")}", "{line_at(360)}")
  tab.visit(old_link)
  expect title_of(tab) == "Line" and pages_in(tab) == ["Line", "{score}"]
}

test "a touched-up page keeps its place, and its old and new links each hold their own cells" {
  set_time_limit(120s)
  tab = open_with([line_at(120, name: "A"), line_at(360, name: "B"), line_at(500, name: "C")])
  old_link = copy_address(tab, "B")
  begin_touch_up(tab, "B")
  chalk(tab, dot)
  tab.click("Paint it")
  expect score_in(tab) == [0, 1424]
  tab.reload()
  expect pages_in(tab) == ["C", "B", "A"]
  for (link, cells) in [(copy_address(tab, "B"), 1424), (old_link, 1312)] {
    friend = open_tab(link, browser: "friend of {cells}")
    expect title_of(friend) == "B" and score_in(friend) == [0, cells]
    friend.close()
  }
}

test "touching up is in the design's courtyard, undoes its strokes, and saves nothing if canceled" {
  set_time_limit(120s)
  tab = open_with([dotted(360, name: "Old", place: :umbrella)])
  before = saved_in(tab)
  tab.click("Fish")
  begin_touch_up(tab, "Old")
  expect tab.has_text(css(".place"), "Umbrella's courtyard") and cells_chalked(tab) == 1424
  tab.click("Undo")
  expect cells_chalked(tab) == 1312
  tab.click("Undo")
  expect cells_chalked(tab) == 0 and tab.is_disabled("Paint it")
  tab.type("Name", "New")
  expect saved_in(tab) == before
  tab.click("Cancel")
  expect title_of(tab) == "Old" and score_in(tab) == [0, 1424]
  expect tab.is_visible("This was chalked in Umbrella's courtyard.")
  expect saved_in(tab) == before and tab.stored_keys(:unsent) == [designs_key]
}

test "with twelve kept, the oldest can be touched up, and is still the last" {
  set_time_limit(120s)
  others = numbered(11)
  tab = open_with([line_at(360)] + others)
  begin_touch_up(tab, "Line")
  chalk(tab, [(500, 160), (500, 560)])
  tab.click("Paint it")
  expect score_in(tab) == [0, 2480] and not tab.has_text(css(".panel"), "Not kept")
  tab.reload()
  expect pages_in(tab) == others.reversed().map(own => own.name) + ["Line"]
  for button in ["Album", "Paint Line"] { tab.click(button) }
  expect score_in(tab) == [0, 2480]
}

test "a tap adds nothing to a design of 40 strokes until Undo" {
  strokes: List<List<(Int, Int)>> =
    List.filled_by(40, number => if number < 39 { [(300, 360)] } else { line })
  tab = open_with([designed("Forty", strokes)])
  begin_touch_up(tab, "Forty")
  chalk(tab, dot)
  expect cells_chalked(tab) == 1312 and tab.is_visible("4,600 units, 0 strokes")
  tab.click("Undo")
  chalk(tab, dot)
  expect cells_chalked(tab) == 224 and tab.is_visible("5,000 units, 0 strokes")
}

test "a design that's touched up into another page's begins that one, and changes neither" {
  tab = open_with([line_at(360, name: "Plain"), dotted(360)])
  before = saved_in(tab)
  begin_touch_up(tab, "Dotted")
  for button in ["Undo", "Paint it"] { tab.click(button) }
  expect title_of(tab) == "Plain" and saved_in(tab) == before
}

test "if its page is deleted meanwhile, the chalking stays, and is kept as the newest" {
  set_time_limit(120s)
  tab = open_with([line_at(360), line_at(500, name: "Other")])
  begin_touch_up(tab, "Line")
  chalk(tab, dot)
  delete_design(tab, "Line")
  expect cells_chalked(tab) == 1424 and pages_in(tab) == ["Other"]
  tab.click("Paint it")
  expect score_in(tab) == [0, 1424] and pages_in(tab) == ["Line", "Other"]
}

test "undoing a stroke leaves a photograph with its score, and so does putting the stroke back" {
  set_time_limit(120s)
  tab = open_game()

  // The dot's 112 cells are wet, and 300 of the line's.
  store_designs(tab, [page_scoring(dotted(360, name: "Mine"), 412)])
  begin_touch_up(tab, "Mine")
  tab.type("Name", "Plain")
  for button in ["Undo", "Paint it"] { tab.click(button) }
  tab.reload()
  expect pages_in(tab) == ["Plain", "Mine", "412"]
  before = saved_in(tab)
  begin_touch_up(tab, "Plain")
  chalk(tab, dot)
  tab.click("Paint it")
  expect title_of(tab) == "Mine" and saved_in(tab) == before
}

const own_page = "This will get a page of its own. The old one keeps its photograph."
const no_room = "This needs a page of its own. No room: delete a design first."

test "a line that's touched up to lie lower gets a page of its own, and costs no photograph" {
  set_time_limit(120s)
  tab = open_design(line_at(360))
  paint_line(tab, 360.0)
  best = photographed_score(tab).with_commas()
  tab.click("Keep painting")
  begin_touch_up(tab, "Line")
  tab.click("Undo")
  chalk(tab, [(300, 520), (700, 520)])
  tab.type("Name", "Lower")
  expect notices_in(tab) == [own_page]
  tab.click("Paint it")
  expect title_of(tab) == "Lower" and score_in(tab) == [0, 1312]
  dab(tab, 500.0, 520.0)
  score = photographed_score(tab)
  tab.reload()
  expect pages_in(tab) == ["Lower", "{score}", "Line", best]
  expect copy_address(tab, "Line") == address_of(line_at(360))
  tab.click("Album")
  expect tab.count(css(".my-designs [aria-label='3 of 3 stars']")) == 1
}

test "a tap that adds no cell leaves a design on its page, with its photograph" {
  tab = open_game()
  page = page_scoring(line_at(360), 1000)
  store_designs(tab, [page])
  begin_touch_up(tab, "Line")
  chalk(tab, [(500, 360)])
  tab.type("Name", "Tapped")
  expect notices_in(tab) == []
  tab.click("Paint it")
  expect saved_in(tab)
    == designs_text([Page { ..page, own: designed("Tapped", [line, [(500, 360)]]) }])
}

test "chalking says nothing of a new page if there's no photograph, or another page has the result" {
  tab = open_game()
  pages = [page_scoring(line_at(360), 1000), Page { own: dotted(360) }]
  store_designs(tab, each(pages.list(), [Page { own: line_at(360) }]))
  begin_touch_up(tab, "Line")
  chalk(tab, dot)
  expect notices_in(tab) == []
  tab.click("Paint it")
  expect score_in(tab) == [0, 1424]
}

test "with twelve kept, a touch-up that needs a page of its own waits for a design to be deleted" {
  set_time_limit(120s)
  others = blank_pages(numbered(11))
  (tab, oldest) = (open_with([line_at(360)]), page_scoring(line_at(360), 1000))
  begin_touch_up(tab, "Line")
  chalk(tab, dot)
  twelve = designs_text([oldest] + others)
  store_designs(tab, [oldest] + others, is_heard: each(true, false))
  tab.click("Paint it")
  expect cells_chalked(tab) == 1424 and notices_in(tab) == [no_room] and saved_in(tab) == twelve
  delete_design(tab, "No 0")
  expect notices_in(tab) == [own_page]
  tab.click("Paint it")
  expect saved_in(tab)
    == designs_text([oldest] + others[1..] + [Page { own: dotted(360, name: "Line") }])
}

test "a photograph that another tab takes during a touch-up keeps its page" {
  set_time_limit(120s)
  first = open_with([line_at(360)])
  begin_touch_up(first, "Line")
  chalk(first, dot)
  second = open_design(line_at(360))
  dab(second, 500.0, 360.0)
  score = photographed_score(second)
  expect notices_in(first) == [own_page]
  first.click("Paint it")
  first.reload()
  expect score > 0 and pages_in(first) == ["Line", "Line", "{score}"]
}

test "Touch up replaces other chalking, and Chalk your own never saves on a kept page" {
  set_time_limit(120s)
  tab = open_with([line_at(360, name: "A"), dotted(360, name: "B")])
  for name in ["B", "A", "A"] {
    begin_touch_up(tab, name)
    expect tab.value("Name") == name and tab.is_focused(canvas())
    expect cells_chalked(tab) == if name == "A" { 1312 } else { 1424 }
    chalk(tab, [(800, 600)])
    tab.type("Name", "Typed")
  }

  for button in ["Cancel", "Chalk your own"] { tab.click(button) }
  expect title_of(tab) == "Chalk your own" and cells_chalked(tab) == 0
  chalk(tab, [(300, 500), (700, 500)])
  tab.click("Paint it")
  expect pages_in(tab) == ["My design", "B", "A"]
}

test "two tabs that give one design different strokes both keep theirs" {
  set_time_limit(120s)
  (first, second) = (open_with([line_at(360)]), open_game())
  for (tab, name, y) in [(first, "First", 200), (second, "Second", 500)] {
    begin_touch_up(tab, "Line")
    chalk(tab, [(500, y)])
    tab.type("Name", name)
  }

  for tab in [first, second] { tab.click("Paint it") }
  expect pages_in(first) == ["Second", "First"]
}

test "once its page is deleted, a touch-up leaves alone a new page that has the same cells" {
  set_time_limit(120s)
  tab = open_with([line_at(360, name: "Mine")])
  begin_touch_up(tab, "Mine")
  chalk(tab, dot)
  delete_design(tab, "Mine")
  _ = open_design(line_at(360, name: "A friend's"))
  tab.click("Paint it")
  expect pages_in(tab) == ["Mine", "A friend's"]
}

test "the prompt follows a touch-up's cells, and the same cells chalked afresh keep their page" {
  set_time_limit(120s)
  tab = open_design(line_at(360))
  paint_line(tab, 360.0)
  best = photographed_score(tab).with_commas()
  tab.click("Keep painting")
  begin_touch_up(tab, "Line")
  tab.click("Undo")
  expect cells_chalked(tab) == 0
  expect tab.texts(css(".prompt")) == ["Drag to chalk a line, or tap for a dot."]
  chalk(tab, dot)
  expect cells_chalked(tab) == 112 and notices_in(tab) == [own_page] and tab.is_disabled("Paint it")
  tab.click("Undo")
  chalk(tab, line.reversed())
  expect cells_chalked(tab) == 1312 and tab.count(css(".prompt")) == 0
  tab.click("Paint it")
  tab.reload()
  expect pages_in(tab) == ["Line", best]
}
