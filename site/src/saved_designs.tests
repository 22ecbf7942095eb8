// Saving the player's designs, in several tabs, with storage full, and after damage.
import json
import test_tabs { css }
import ./player {
  address_of, begin_touch_up, chalk, dab, delete_design, figures_in, open_chalking, open_design,
  open_game, pages_in, paint_line, photographed_score, title_of,
}
import ./rules/drags { dotted, line_at }
import ./rules/folio { Page }
import ./rules/shots { blank_pages, page_scoring, shot_with }
import ./stored {
  album_key, apology, designs_key, designs_text, open_with, saved_in, store_album, store_designs,
}

with test_tabs

test "a design and its best photograph outlast a reload, and earn none of the 24 stars" {
  set_time_limit(120s)
  tab = open_chalking()
  chalk(tab, [(300, 360), (700, 360)])
  tab.type("Name", "Pram 永 <b>")
  tab.click("Paint it")
  paint_line(tab, 360.0)
  best = photographed_score(tab)
  expect tab.name_of(css("dialog .stars")) == "3 of 3 stars" and tab.is_visible("Your best here")
  tab.click("Try again")
  dab(tab, 500.0, 360.0)
  expect 0 < photographed_score(tab) < best and not tab.is_visible("Your best here")
  tab.reload()
  expect pages_in(tab) == ["Pram 永 <b>", best.with_commas()]
  tab.click("Album")
  expect tab.is_visible("0 of 24 stars") and tab.count(css(".album > ul .blank")) == 8
  expect tab.name_of(css(".my-designs .stars")) == "3 of 3 stars"
  expect tab.stored(:unsent, album_key) is none
  tab.click("Paint Pram 永 <b>")
  expect title_of(tab) == "Pram 永 <b>" and figures_in(tab, ".total") == [0, 1312]
}

test "tabs that haven't heard of each other's changes lose nothing, and bring nothing back" {
  set_time_limit(120s)
  (first, second) = (open_design(line_at(200, name: "A")), open_design(line_at(360, name: "B")))
  dab(first, 500.0, 200.0)
  dab(second, 500.0, 360.0)
  scores = [photographed_score(first), photographed_score(second)]
  first.click("Keep painting")
  expect pages_in(first) == ["B", "{scores[1]}", "A", "{scores[0]}"]

  // Meanwhile A is deleted, and C is kept.
  pages = [page_scoring(line_at(360, name: "B"), 900), Page { own: line_at(500, name: "C") }]
  store_designs(first, pages, is_heard: false)
  dab(first, 600.0, 200.0)
  expect photographed_score(first) > scores[0]
  first.reload()
  expect pages_in(first) == ["C", "B", "900"]
}

test "a tab that has missed a design's deletion saves it when it's chalked again" {
  tab = open_game()
  for _ in 0..2 {
    tab.click("Chalk your own")
    chalk(tab, [(300, 360), (700, 360)])
    store_designs(tab, [], is_heard: false)
    tab.click("Paint it")
    expect saved_in(tab) == designs_text([Page { own: line_at(360, name: "My design") }])
  }
}

test "Paint it keeps what another tab has saved meanwhile, even if this one hasn't heard of it" {
  set_time_limit(120s)
  tab = open_with([line_at(200, name: "A"), line_at(360, name: "B")])
  begin_touch_up(tab, "B")
  chalk(tab, [(500, 200)])

  // A is deleted, B is renamed and photographed, and C is kept.
  pages = [page_scoring(line_at(360, name: "Renamed"), 900), Page { own: line_at(500, name: "C") }]
  store_designs(tab, pages, is_heard: each(true, false))
  tab.click("Paint it")
  expect saved_in(tab) == designs_text(pages + [Page { own: dotted(360, name: "B") }])
}

test "with no room to save it, a design can still be painted, and the others stay" {
  tab = open_game()
  store_designs(tab, [page_scoring(line_at(200, name: "Old"), 7)])
  tab.set_storage_full(true)
  tab.visit(address_of(line_at(360)))
  dab(tab, 500.0, 360.0)
  expect title_of(tab) == "Line" and photographed_score(tab) > 0
  expect tab.is_visible("Your changes couldn't be saved on this device.")
  tab.reload()
  expect pages_in(tab) == ["Old", "7"]
}

test "with no room to save it, a touch-up can still be painted, and the page stays as it was" {
  tab = open_with([line_at(360)])
  before = saved_in(tab)
  tab.set_storage_full(true)
  begin_touch_up(tab, "Line")
  chalk(tab, [(500, 200)])
  tab.click("Paint it")
  expect figures_in(tab, ".total") == [0, 1424] and saved_in(tab) == before
  expect tab.is_visible("Your changes couldn't be saved on this device.")
}

test "a sound text leaves no salvaged page behind" {
  expect salvage_or_empty(designs_text([Page { own: line_at(360) }])) == Folio()
}

test "a design or a photograph that can't be read costs no other, and the album says so" {
  set_time_limit(180s)
  tab = open_game()
  store_album(tab, [(:fish, shot_with(:fish, 4000, 0))])
  sound = designs_text([200, 300, 400].map(y => page_scoring(line_at(y, name: "At {y}"), y)))
  middle = sound.find_bytes("{line_at(300, name: "At 300")}") else panic("it's there")
  (cut_at, left) = each<(Int, List<Text>)>((middle + 9, []), (middle + 900, ["At 300"]))
  text = "{sound[..cut_at]}{sound[cut_at + 1..]}"
  tab.store(:unsent, designs_key, text)
  if each(true, false) { tab.reload() }
  expect pages_in(tab) == ["At 400", "400"] + left + ["At 200", "200"]
  tab.click("Album")
  expect tab.is_visible(apology) and tab.is_visible("3 of 24 stars")
  tab.click("Close")

  // The next save keeps them, and sets the damaged text aside.
  delete_design(tab, "At 200")
  tab.visit(address_of(line_at(500)))
  tab.reload()
  expect pages_in(tab) == ["Line", "At 400", "400"] + left
  expect tab.stored_keys(:unsent).any(key => tab.stored(:unsent, key) == text)
}

type FirstSave = rename | new_strokes | new_design | better_photograph

test "whatever is saved first, a character that one design has lost costs the next nothing" {
  set_time_limit(180s)
  tab = open_game()
  pages = [(200, "A", 1), (300, "B", 2), (400, "C", 3)].map(
    ((y, name, score)) => page_scoring(line_at(y, name: name), score)
  )
  (sound, second) = (designs_text(pages), json.encode(pages[1]))
  start = sound.find_bytes(second) else panic("it's there")

  // The character is in its link, is in its photograph, or is its last brace.
  (offset, left) = each<(Int, List<Text>)>((20, []), (900, ["B"]), (second.size - 1, ["B"]))
  tab.store(:unsent, designs_key, "{sound[..start + offset]}{sound[start + offset + 1..]}")
  tab.reload()
  var expected: List<Text> = ["C", "3"] + left
  match each(FirstSave.all) {
    :rename => {
      begin_touch_up(tab, "A")
      tab.type("Name", "Renamed")
      tab.click("Paint it")
      expected += ["Renamed", "1"]
    }
    :new_strokes => {
      begin_touch_up(tab, "A")
      chalk(tab, [(500, 600)])
      tab.click("Paint it")
      expected = ["A"] + expected + ["A", "1"]
    }
    :new_design => {
      tab.click("Chalk your own")
      chalk(tab, [(300, 500), (700, 500)])
      tab.click("Paint it")
      expected = ["My design"] + expected + ["A", "1"]
    }
    :better_photograph => {
      for button in ["Album", "Paint A"] { tab.click(button) }
      dab(tab, 500.0, 200.0)
      expected += ["A", "{photographed_score(tab)}"]
      expect tab.is_visible("Your best here")
      tab.click("Keep painting")
    }
  }

  expect pages_in(tab) == expected
  tab.reload()
  expect pages_in(tab) == expected and (saved_in(tab) else "").contains(json.encode(pages[2]))
}

test "a touch-up holds on to its page while another tab mends or damages the saved text" {
  set_time_limit(120s)
  tab = open_game()
  tab.store(:unsent, designs_key, "{designs_text([Page { own: line_at(360) }])}x")
  tab.reload()
  begin_touch_up(tab, "Line")
  chalk(tab, [(500, 200)])
  other = open_design(line_at(500, name: "Other"))
  other.click("Take the photograph")
  other.close()
  expect read_whole(saved_in(tab) else "") is not none
  expect pages_in(tab) == ["Other", "Line"]
  tab.store(:unsent, designs_key, "{saved_in(tab) else ""}x")
  expect pages_in(tab) == ["Other", "Line"]
  tab.click("Paint it")
  expect saved_in(tab)
    == designs_text(blank_pages([dotted(360, name: "Line"), line_at(500, name: "Other")]))
}
