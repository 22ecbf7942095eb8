import test_tabs { css }
import ../player {
  address_of, chalk, dab, delete_design, download_by, open_design, open_game, pages_in,
  photographed_score, title_of,
}
import ../rules/drags { designed, line_at, numbered }
import ../rules/shots { page_scoring }
import ../stored { saved_in, store_designs }

with test_tabs

const not_kept = "Not kept: you already have 12 designs."

test "the same design keeps its first name and its photograph, and the newest comes first" {
  set_time_limit(120s)
  tab = open_game()
  store_designs(tab, [page_scoring(line_at(360, name: "First"), 700)])
  tab.visit(address_of(designed("Second", [[(700, 360), (300, 360)]])))
  expect title_of(tab) == "First" and pages_in(tab) == ["First", "700"]
  for place in ["Umbrella", "Circle"] {
    tab.click(place)
    tab.click("Chalk your own")
    chalk(tab, [(300, 360), (700, 360)])
    tab.click("Paint it")
  }

  expect title_of(tab) == "First" and pages_in(tab) == ["My design", "First", "700"]
}

test "a thirteenth is painted but not kept, and a deleted design doesn't come back" {
  set_time_limit(180s)
  tab = open_game()
  designs = numbered(12)
  store_designs(tab, List.filled_by(12, n => page_scoring(designs[n], n + 1)))
  (twelve, link) = (saved_in(tab), address_of(line_at(360, name: "New")))
  tab.visit(link)
  expect title_of(tab) == "New" and tab.is_visible(not_kept)
  dab(tab, 500.0, 360.0)
  expect photographed_score(tab) > 0 and tab.has_text(css("dialog"), not_kept)
  expect download_by(tab, "Save the picture").name == "courtyard-new.png"
  tab.click("Try again")
  delete_design(tab, "No 5", answer: "Cancel")
  expect saved_in(tab) == twelve
  delete_design(tab, "No 5")
  eleven = List.filled_by(12, n => 11 - n).filter(n => n != 5).flat_map(n => ["No {n}", "{n + 1}"])
  expect pages_in(tab) == eleven and not tab.is_visible(not_kept)
  tab.visit(link)
  expect pages_in(tab) == ["New"] + eleven and not tab.is_visible(not_kept)
  dab(tab, 500.0, 360.0)
  delete_design(tab, "New")
  expect photographed_score(tab) > 60 and not tab.is_visible("Your best here")
  tab.click("Try again")
  tab.reload()
  expect pages_in(tab) == eleven
}

test "a design's sketch has room for a stroke along any edge of the ground" {
  tab = open_design(line_at(360))
  tab.click("Album")
  expect tab.attribute(css(".my-designs .sketch"), "viewBox") == "-23 -23 1006 766"
}
