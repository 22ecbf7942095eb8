import test_tabs { css }
import ../player { open_game }

with test_tabs

test "in any dialog, a key presses a button just if it went down there" {
  set_time_limit(120s)
  tab = open_game()
  key = each("space", "enter")
  for shortcut in ["p", "b", "?"] {
    tab.key_down(key)
    tab.press(shortcut)
    tab.key_repeat(key)
    tab.key_up(key)
    expect tab.count(css("dialog")) == 1
    tab.press(key)
    expect tab.count(css("dialog")) == 0
  }
}
