import test_tabs { css }
import ../player {
  address_of, chalk, dab, delete, download_by, figures_in, open_chalking, open_design, open_game,
  pages_in, paint_line, photographed_score, title_of,
}
import ../rules/drags { designed, line_at, numbered }
import ../rules/shots { page_scoring, shot_with }
import ../stored {
  album_key, apology, designs_key, designs_text, saved_in, store_album, store_designs,
}

with test_tabs

const not_kept = "Not kept: you already have 12 designs."

test "a design and its best photograph outlast a reload, and earn none of the 24 stars" {
  set_time_limit(120s)
  tab = open_chalking()
  chalk(tab, [(300, 360), (700, 360)])
  tab.type("Name", "Pram 永 <b>")
  tab.click("Paint it")
  paint_line(tab, 360.0)
  best = photographed_score(tab)
  expect tab.name_of(css("dialog .stars")) == "3 of 3 stars" and tab.is_visible("Your best here")
  tab.click("Try again")
  dab(tab, 500.0, 360.0)
  expect 0 < photographed_score(tab) < best and not tab.is_visible("Your best here")
  tab.reload()
  expect pages_in(tab) == ["Pram 永 <b>", best.with_commas()]
  tab.click("Album")
  expect tab.is_visible("0 of 24 stars") and tab.count(css(".album > ul .blank")) == 8
  expect tab.name_of(css(".my-designs .stars")) == "3 of 3 stars"
  expect tab.stored(:unsent, album_key) is none
  tab.click("Paint Pram 永 <b>")
  expect title_of(tab) == "Pram 永 <b>" and figures_in(tab, ".total") == [0, 1312]
}

test "the same design keeps its first name and its photograph, and the newest comes first" {
  set_time_limit(120s)
  tab = open_game()
  store_designs(tab, [page_scoring(line_at(360, name: "First"), 700)])
  tab.visit(address_of(designed("Second", [[(700, 360), (300, 360)]])))
  expect title_of(tab) == "First" and pages_in(tab) == ["First", "700"]
  for place in ["Umbrella", "Circle"] {
    tab.click(place)
    tab.click("Chalk your own")
    chalk(tab, [(300, 360), (700, 360)])
    tab.click("Paint it")
  }

  expect title_of(tab) == "First" and pages_in(tab) == ["My design", "First", "700"]
}

test "a thirteenth is painted but not kept, and a deleted design doesn't come back" {
  set_time_limit(180s)
  tab = open_game()
  designs = numbered(12)
  store_designs(tab, List.filled_by(12, n => page_scoring(designs[n], n + 1)))
  (twelve, link) = (saved_in(tab), address_of(line_at(360, name: "New")))
  tab.visit(link)
  expect title_of(tab) == "New" and tab.is_visible(not_kept)
  dab(tab, 500.0, 360.0)
  expect photographed_score(tab) > 0 and tab.has_text(css("dialog"), not_kept)
  expect download_by(tab, "Save the picture").name == "courtyard-new.png"
  tab.click("Try again")
  delete(tab, "No 5", answer: "Cancel")
  expect saved_in(tab) == twelve
  delete(tab, "No 5")
  eleven = List.filled_by(12, n => 11 - n).filter(n => n != 5).flat_map(n => ["No {n}", "{n + 1}"])
  expect pages_in(tab) == eleven and not tab.is_visible(not_kept)
  tab.visit(link)
  expect pages_in(tab) == ["New"] + eleven and not tab.is_visible(not_kept)
  dab(tab, 500.0, 360.0)
  delete(tab, "New")
  expect photographed_score(tab) > 60 and not tab.is_visible("Your best here")
  tab.click("Try again")
  tab.reload()
  expect pages_in(tab) == eleven
}

test "tabs that haven't heard of each other's changes lose nothing, and bring nothing back" {
  set_time_limit(120s)
  (first, second) = (open_design(line_at(200, name: "A")), open_design(line_at(360, name: "B")))
  dab(first, 500.0, 200.0)
  dab(second, 500.0, 360.0)
  scores = [photographed_score(first), photographed_score(second)]
  first.click("Keep painting")
  expect pages_in(first) == ["B", "{scores[1]}", "A", "{scores[0]}"]

  // Meanwhile A is deleted, and C is kept.
  pages = [page_scoring(line_at(360, name: "B"), 900), Page { own: line_at(500, name: "C") }]
  store_designs(first, pages, is_heard: false)
  dab(first, 600.0, 200.0)
  expect photographed_score(first) > scores[0]
  first.reload()
  expect pages_in(first) == ["C", "B", "900"]
}

test "a design or a photograph that can't be read costs no other, and the album says so" {
  set_time_limit(180s)
  tab = open_game()
  store_album(tab, [(:fish, shot_with(:fish, 4000, 0))])
  whole = designs_text([200, 300, 400].map(y => page_scoring(line_at(y, name: "At {y}"), y)))
  middle = whole.find_bytes("{line_at(300, name: "At 300")}") else panic("it's there")
  (cut_at, left) = each<(Int, List<Text>)>((middle + 9, []), (middle + 900, ["At 300"]))
  text = "{whole[..cut_at]}{whole[cut_at + 1..]}"
  tab.store(:unsent, designs_key, text)
  if each(true, false) { tab.reload() }
  expect pages_in(tab) == ["At 400", "400"] + left + ["At 200", "200"]
  tab.click("Album")
  expect tab.is_visible(apology) and tab.is_visible("3 of 24 stars")
  tab.click("Close")

  // The next save keeps them, and sets the damaged text aside.
  delete(tab, "At 200")
  tab.visit(address_of(line_at(500)))
  tab.reload()
  expect pages_in(tab) == ["Line", "At 400", "400"] + left
  expect tab.stored_keys(:unsent).any(key => tab.stored(:unsent, key) == text)
}

test "with no room to save it, a design can still be painted, and the others stay" {
  tab = open_game()
  store_designs(tab, [page_scoring(line_at(200, name: "Old"), 7)])
  tab.set_storage_full(true)
  tab.visit(address_of(line_at(360)))
  dab(tab, 500.0, 360.0)
  expect title_of(tab) == "Line" and photographed_score(tab) > 0
  expect tab.is_visible("Your changes couldn't be saved on this device.")
  tab.reload()
  expect pages_in(tab) == ["Old", "7"]
}

test "a design's sketch has room for a stroke along any edge of the ground" {
  tab = open_design(line_at(360))
  tab.click("Album")
  expect tab.attribute(css(".my-designs .sketch"), "viewBox") == "-23 -23 1006 766"
}
