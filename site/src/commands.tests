import test_tabs
import ./player { dab, open_game }

fn pressed(event: KeyEvent) -> Shortcut? {
  var keys = shortcuts.Listener()
  shortcut_for(edit keys, event)
}

test "every shortcut works with Shift and Caps Lock, and leaves Ctrl and ⌘ to the browser" {
  command = each(all)
  key = each<Text>(command.keys, command.keys.upper_ascii())
  (shift, ctrl, meta) = (each(false, true), each(false, true), each(false, true))
  expected = if ctrl or meta { none } else { some(command.id) }
  expect pressed(KeyEvent { key, shift, ctrl, meta }) == expected
}

test "steering down doesn't start over on a Colemak keyboard, where that key types R" {
  expect pressed(KeyEvent { key: "r", code: "KeyS" }) is none
  expect pressed(KeyEvent { key: "r", code: "KeyR" }) == :start_over
}

test "the shortcuts open the help and the album, and start over" with test_tabs {
  tab = open_game()
  dab(tab, 100.0, 100.0)
  tab.press("?")
  expect tab.is_visible(test_tabs.role(:dialog, "How to play"))
  tab.click("Close")
  tab.press("b")
  expect tab.is_visible(test_tabs.role(:dialog, "Album"))
  tab.press("r")
  tab.click("Close")
  expect tab.is_visible("386 ml")
  tab.press("r")
  expect tab.is_visible("400 ml")
}

test "P takes the photograph while Shift is held to go slowly" with test_tabs {
  tab = open_game()
  tab.key_down("shift")
  tab.press("p")
  expect tab.is_visible("Only dry stones")
}
