// What a player does in passing costs them neither their album, their painting nor their chalking.
import test_tabs { BrowserTab, css, wait }
import ./player {
  canvas, cells_chalked, chalk, dab, figures_in, open_chalking, open_game, pixels_per_unit,
}
import ./rules/drags { line_at }
import ./rules/places { Place }
import ./rules/shots { page_scoring, shot_with }
import ./stored { album_key, designs_text, saved_in, store_album, store_designs }

with test_tabs

// All that can be done without asking for a new round, apart from painting.
type Errand =
  | sound_button
  | sound_key
  | photograph
  | album
  | help
  | every_other_key
  | pointer
  | resize
  | look_away

fn run(tab: BrowserTab, errand: Errand) {
  match errand {
    :sound_button => tab.click("Sound")
    :sound_key => tab.press("m")
    :photograph => for button in ["Show how it was scored", "Save the picture"] {
      tab.click("Take the photograph")
      tab.click(button)
      tab.click("Keep painting")
    }
    :album => {
      tab.click("Album")
      tab.click("Save Fish")
      tab.click("Close")
    }
    :help => {
      tab.click("Help")
      tab.press("r")
      tab.click("Close")
    }
    :every_other_key => {
      letters = "abcdefghijklmnopqstuvwxyz0?".chars.map(letter => "{letter}")
      for key in letters + ["left", "up", "space", "enter", "backspace", "ctrl+r", "tab"] {
        tab.press(key)
        tab.press("escape")
      }
    }
    :pointer => {
      tab.right_click(canvas())
      tab.click(css("h1"))
      tab.scroll_by(css(".score"), 0.0, 500.0)
    }
    :resize => for (width, height, ratio) in [(390, 800, 3.0), (800, 390, 1.0), (1920, 1080, 2.0)] {
      tab.resize(width, height, pixel_ratio: ratio)
      wait(400ms)
    }
    :look_away => {
      tab.focus("Help")
      tab.hide()
      wait(1m)
      tab.show()
    }
  }
}

test "pressing Sound leaves the fish in the album" {
  tab = open_game()
  store_album(tab, [(:fish, shot_with(:fish, 4000, 0))])
  tab.click("Sound")
  tab.reload()
  tab.click("Album")
  expect figures_in(tab, ".best") == [4000]
}

test "only a better photograph changes the saved album" {
  set_time_limit(180s)
  tab = open_game()
  pages = Place.all.map(place => (place, shot_with(place, 3000, 0)))
  store_album(tab, pages)
  store_album(tab, pages[..2], area: :local)
  designs = [page_scoring(line_at(360), 700)]
  store_designs(tab, designs)
  saved = saved_albums(tab)
  dab(tab, 285.0, 360.0)
  for errand in Errand.all {
    run(tab, errand)
    expect (errand, saved_albums(tab) == saved) == (errand, true)
  }

  expect saved_in(tab) == designs_text(designs)

  for button in ["Start over", "Cat", "Show me", "Take the brush"] { tab.click(button) }
  tab.run_random_steps(20)
  tab.reload()
  expect saved_albums(tab) == saved
}

fn saved_albums(tab: BrowserTab) -> List<Text?> {
  [tab.stored(:unsent, album_key), tab.stored(:local, album_key)]
}

test "neither the sound's shortcut nor turning the screen wipes a dab" {
  tab = open_game()
  tab.resize(1366, 800)
  dab(tab, 285.0, 360.0)
  wet = figures_in(tab, ".sum")
  expect 72 <= wet[0] <= 88
  tab.press("m")
  wait(500ms)
  expect figures_in(tab, ".sum") == wet
  tab.resize(390, 800)
  wait(500ms)
  expect figures_in(tab, ".sum") == wet
}

test "a painting outlasts everything but a new round" {
  set_time_limit(180s)
  tab = open_game()
  store_album(tab, [(:fish, shot_with(:fish, 4000, 0))])
  dab(tab, 285.0, 360.0)
  wet = figures_in(tab, ".sum")
  run(tab, each(Errand.all))
  wait(400ms)
  expect wet[0] > 60 and figures_in(tab, ".sum") == wet and tab.is_visible("386 ml")
}

test "on a phone, chalking outlasts R, M, P, Help and a turn of the screen" {
  set_time_limit(120s)
  tab = open_game()
  (width, height) = each((320, 480), (568, 320), (844, 390))
  tab.resize(width, height)
  tab.click("Chalk your own")
  scale = pixels_per_unit(tab)
  tab.finger_down(canvas(), 300.0 * scale, 360.0 * scale)
  tab.finger_move(canvas(), 700.0 * scale, 360.0 * scale)
  tab.finger_up()
  cells = cells_chalked(tab)
  for key in ["r", "m", "p"] { tab.press(key) }
  for button in ["Help", "Close"] { tab.click(button) }
  tab.resize(height, width)
  wait(400ms)
  expect (cells - 1312).abs() < 40 and cells_chalked(tab) == cells
}

test "chalking and its name outlast every errand, and a link that can't be read" {
  set_time_limit(180s)
  tab = open_chalking()
  store_album(tab, [(:fish, shot_with(:fish, 4000, 0))])
  tab.type("Name", "Pram")

  // One errand presses Space, so the chalk is left where a dot would add no cells.
  chalk(tab, [(300, 360), (700, 360), (500, 360)])
  for errand in Errand.all {
    if errand != :photograph { run(tab, errand) }
  }

  tab.visit("/#circle")
  expect tab.is_visible("That link couldn't be read.")
  expect cells_chalked(tab) == 1312 and tab.value("Name") == "Pram"
}
