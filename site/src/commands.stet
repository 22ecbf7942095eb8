// The keyboard's shortcuts.
import widgets/shortcuts { Command }
import ./controls { is_brush_key, key_for }
import ./draft
import ./game
import ./overlay
import ./sounds

pub type Shortcut = photograph | start_over | album | sound | help

pub const all: List<Command<Shortcut>> = [
  Command { id: :photograph, label: "Take the photograph", keys: "p" },
  Command { id: :start_over, label: "Start over", keys: "r" },
  Command { id: :album, label: "Open the album", keys: "b" },
  Command { id: :sound, label: "Turn the sound on or off", keys: "m" },
  Command { id: :help, label: "Show this help", keys: "?" },
]

var listener = shortcuts.Listener()

fn shortcut_for(edit keys: shortcuts.Listener, event: KeyEvent) -> Shortcut? {
  // A key that steers the brush does nothing else, whatever letter the keyboard's layout gives it.
  claim result is none or key_for(event.code) is none
  claim result is none or event.code is not "ShiftLeft" | "ShiftRight"

  // Nor is a key that's typed in a field ever a shortcut.
  claim result is none or not event.in_text_field

  if event.repeat or event.in_text_field or is_brush_key(event.code) { return none }

  // Shift may be held to go slowly, so it makes no difference here.
  keys.press(KeyEvent { ..event, shift: false }, all)
}

pub fn hear(event: KeyEvent) {
  shortcut = shortcut_for(edit @listener, event) else return
  match shortcut {
    :photograph => game.take_photo()
    :start_over => if not draft.is_open { start_over() }
    :album => overlay.show(:album)
    :sound => sounds.toggle()
    :help => overlay.show(:help)
  }
}

// The page's claims let a shortcut begin a round only through this, and say when it may.
fn start_over() { game.start_over() }
