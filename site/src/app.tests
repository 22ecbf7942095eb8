// What has to hold on every screen.
import test_tabs { css }
import ./player { dab, figures_in, open_game }
import ./rules/places { Place }
import ./rules/shots { shot_with }
import ./stored { store_album }

with test_tabs

test "clicking and typing at random breaks nothing" {
  set_time_limit(120s)
  open_game().run_random_steps(40)
}

test "no screen shows a negative score with a hyphen" {
  set_time_limit(120s)
  tab = open_game()
  dab(tab, 100.0, 100.0)
  pages = [(Place.circle, 1), (:fish, 234), (:tea, 1234), (:cat, 0)]
  store_album(tab, pages.map(((place, spills)) => (place, shot_with(place, 0, spills))))
  for shortcut in ["p", "?", "b"] {
    tab.press("escape")
    tab.press(shortcut)
    expect figures_in(tab, ".total")[0] < 0 and not tab.screen().has('-')
  }

  expect tab.texts(css(".best")) == ["−1", "−234", "−1,234", "0"]
}
