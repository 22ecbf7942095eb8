fn pressed(event: KeyEvent) -> Shortcut? {
  var keys = shortcuts.Listener()
  shortcut_for(edit keys, event)
}

test "every shortcut works with Shift and Caps Lock, and leaves Ctrl and ⌘ to the browser" {
  command = each(all)
  key = each<Text>(command.keys, command.keys.upper_ascii())
  (shift, ctrl, meta) = (each(false, true), each(false, true), each(false, true))
  expected = if ctrl or meta { none } else { some(command.id) }
  expect pressed(KeyEvent { key, shift, ctrl, meta }) == expected
}

test "steering down doesn't start over on a Colemak keyboard, where that key types R" {
  expect pressed(KeyEvent { key: "r", code: "KeyS" }) is none
  expect pressed(KeyEvent { key: "r", code: "KeyR" }) == :start_over
}
