// Saving the courtyards' album, and reading it back when it's sound or damaged.
import json
import test_tabs { BrowserTab, TabStorageArea, css }
import ./player { dab, download_by, figures_in, open_game, paint_circle, photographed_score }
import ./rules/places { Place }
import ./rules/shots { shot_with }
import ./stored { album_key, apology, store_album }

with test_tabs

test "the album keeps the best photograph, through a worse one and a reload" {
  set_time_limit(120s)
  tab = open_game()
  paint_circle(tab, degrees: 180)
  best = photographed_score(tab)
  expect tab.is_visible("Your best here") and 1110 <= best < 1850
  tab.click("Try again")
  dab(tab, 285.0, 360.0)
  expect 0 < photographed_score(tab) < best and not tab.is_visible("Your best here")
  tab.reload()
  expect tab.name_of(css("[aria-label=Circle] .stars")) == "1 of 3 stars"
  expect tab.name_of(css("[aria-label=Fish] .stars")) == "0 of 3 stars"
  tab.click("Album")
  expect tab.is_visible("1 of 24 stars") and figures_in(tab, ".best") == [best]
  expect download_by(tab, "Save Circle").name == "courtyard-circle.png"
}

test "two tabs add to the same album" {
  (first, second) = (open_game(), open_game())
  second.click("Boat")
  dab(first, 285.0, 360.0)
  dab(second, 300.0, 500.0)
  scores = [photographed_score(first), photographed_score(second)]
  first.click("Keep painting")
  first.click("Album")
  expect figures_in(first, ".best") == scores
}

// Only the texts in :unsent outlast that, as test/killed.mjs shows for a design's photograph.
test "a best photograph is saved where it outlasts a killed browser" {
  tab = open_game()
  dab(tab, 285.0, 360.0)
  score = photographed_score(tab)
  saved = json.try_decode<Album>(tab.stored(:unsent, album_key) else "")
  expect saved?.tallies().get(:circle)?.score() == score
}

test "what an earlier version saved stays in the album, and has to be beaten" {
  tab = open_game()
  store_album(tab, [(:fish, shot_with(:fish, 200, 0)), (:tea, shot_with(:tea, 300, 0))])
  pages = [(Place.circle, 1000), (:fish, 100), (:tea, 400)]
  store_album(tab, pages.map(((place, hits)) => (place, shot_with(place, hits, 0))), area: :local)
  earlier = tab.stored(:local, album_key)
  tab.reload()
  tab.click("Album")
  expect figures_in(tab, ".best") == [1000, 200, 400]
  tab.click("Paint Circle")
  dab(tab, 285.0, 360.0)
  expect photographed_score(tab) > 0 and not tab.is_visible("Your best here")
  tab.reload()
  tab.click("Album")
  expect figures_in(tab, ".best") == [1000, 200, 400]
  expect tab.stored(:local, album_key) == earlier
}

test "a photograph is still scored if the saved album is damaged, or there's no room for it" {
  tab = open_game()
  if each(true, false) {
    damaged = `{"best":[["circle",{"photo":{"darkness":"AAAA"}}]]}`
    tab.store(each(:unsent, :local), album_key, damaged)
    tab.reload()
    tab.click("Take the brush")
  } else {
    tab.set_storage_full(true)
  }

  dab(tab, 285.0, 360.0)
  expect photographed_score(tab) > 0
}

fn page_text(name: Str, shot: Shot) -> Text { json.encode((name, shot)) }
fn album_text(pages: [Text]) -> Text { `{"best":[` + pages.join(",") + "]}" }
fn good_fish() -> Text { page_text("fish", shot_with(:fish, 4000, 0)) }
fn short_circle() -> Text { `["circle",{"photo":{"darkness":"AAAA"},"ticks":0}]` }

fn open_album_saved_as(text: Str, area: TabStorageArea) -> BrowserTab {
  tab = open_game()
  tab.store(area, album_key, text)
  tab.reload()
  tab.click("Album")
  tab
}

test "a good fish outlasts a circle that's cut short, and the next photograph" {
  tab = open_album_saved_as(album_text([good_fish(), short_circle()]), :unsent)
  expect figures_in(tab, ".best") == [4000] and tab.count(css(".blank")) == 7
  expect tab.is_visible("3 of 24 stars") and tab.is_visible(apology)
  tab.click("Paint Circle")
  dab(tab, 285.0, 360.0)
  score = photographed_score(tab)
  tab.reload()
  tab.click("Album")
  expect figures_in(tab, ".best") == [score, 4000]
}

test "the album says when its whole text can't be read, and not when it's new or sound" {
  area = each<TabStorageArea>(:unsent, :local)
  tab = open_album_saved_as(each("not an album", `{"worst":7}`), area)
  expect tab.count(css(".blank")) == 8 and tab.is_visible(apology)
  for text in [none, some(album_text([])), some(album_text([good_fish()]))] {
    tab.store(area, album_key, text)
    expect not tab.is_visible(apology)
  }
}

// Some of these leave the whole text without the form of JSON.
fn bad_pages() -> List<Text> {
  shot = shot_with(:circle, 3000, 0)
  sound = page_text("circle", shot)
  [
    short_circle(),
    page_text("moon", shot),
    sound.replace(`,"ticks":0`, ""),
    "null",
    sound.first_bytes(20_000),
    sound.replace(`["circle"`, ""),
  ]
}

test "whatever is wrong with one page, the others count and are kept, and so is its text" {
  set_time_limit(180s)
  var pages = [good_fish(), page_text("tea", shot_with(:tea, 2100, 0))].list()
  number = each(0..bad_pages().size)
  pages.insert(number % 3, bad_pages()[number])
  (text, area) = (album_text(pages), each<TabStorageArea>(:unsent, :local))
  tab = open_album_saved_as(text, area)
  expect figures_in(tab, ".best") == [4000, 2100]
  expect tab.is_visible("4 of 24 stars") and tab.is_visible(apology)

  // The fish has to be beaten, and the circle's page is free.
  tab.click("Paint Fish")
  dab(tab, 780.0, 350.0)
  expect photographed_score(tab) > 0 and not tab.is_visible("Your best here")
  tab.press("escape")
  tab.click("Circle")
  dab(tab, 285.0, 360.0)
  score = photographed_score(tab)
  tab.reload()
  tab.click("Album")
  expect figures_in(tab, ".best") == [score, 4000, 2100]
  expect tab.stored_keys(area).any(key => tab.stored(area, key) == text)
}

test "a page that can be read stays, even if it no longer scores above zero" {
  pages = [page_text("fish", shot_with(:fish, 0, 5)), page_text("tea", shot_with(:tea, 0, 0))]
  text = album_text(if each(false, true) { pages + [short_circle()] } else { pages })
  tab = open_album_saved_as(text, each<TabStorageArea>(:unsent, :local))
  expect figures_in(tab, ".best") == [-5, 0]
}

test "a tab that has missed a damaged save still keeps its good pages" {
  tab = open_game()
  text = album_text([short_circle(), good_fish()])
  tab.store(:unsent, album_key, text, is_heard: false)
  dab(tab, 285.0, 360.0)
  _ = photographed_score(tab)
  tab.reload()
  tab.click("Album")
  expect figures_in(tab, ".best").has(4000)
}

test "each unreadable text is set aside, even if storage was full at first" {
  set_time_limit(120s)
  tab = open_game()
  texts = [album_text([good_fish(), short_circle()]), "not an album"]
  for text in texts {
    tab.store(:unsent, album_key, text)
    tab.reload()
    tab.click("Take the brush")
    dab(tab, 285.0, 360.0)
    for is_full in [true, false] {
      tab.set_storage_full(is_full)
      _ = photographed_score(tab)
      tab.click("Keep painting")
      expect (tab.stored(:unsent, album_key) == text) == is_full
    }
  }

  kept = tab.stored_keys(:unsent).filter_map(key => tab.stored(:unsent, key))
  expect texts.all(text => kept.has(text))
}

test "a megabyte of nested brackets doesn't hang the page, or hide a later version's fish" {
  fish = good_fish().replace(`"ticks"`, `"path":[[1,2],[3,4]],"ticks"`)
  brackets = "[".repeat(500_000) + "]".repeat(500_000)
  tab = open_album_saved_as(album_text([brackets, fish]), :unsent)
  expect figures_in(tab, ".best") == [4000] and tab.is_visible(apology)
}

test "an open tab holds on to a damaged text's pages if a sound text takes its place" {
  area = each<TabStorageArea>(:unsent, :local)
  tab = open_album_saved_as(album_text([good_fish(), short_circle()]), area)
  store_album(tab, [(:tea, shot_with(:tea, 300, 0))], area: area)
  expect figures_in(tab, ".best") == [4000, 300] and not tab.is_visible(apology)
}
