import test_tabs { css }
import ../player { open_game }

with test_tabs

test "the help explains chalking and sharing" {
  tab = open_game()
  tab.click("Help")
  for words in [
    "Chalk your own", "40 strokes", "Paint it", "keeps twelve", "Touch up", "Copy link",
  ] {
    expect tab.has_text(css(".lessons"), words)
  }
}
