// The keyboard's shortcuts.
import widgets/shortcuts { Command }
import ./game

pub type Shortcut = photograph | start_over | album | help

pub const all: List<Command<Shortcut>> = [
  Command { id: :photograph, label: "Take the photograph", keys: "p" },
  Command { id: :start_over, label: "Start over", keys: "r" },
  Command { id: :album, label: "Open the album", keys: "b" },
  Command { id: :help, label: "Show this help", keys: "?" },
]

var listener = shortcuts.Listener()

pub fn hear(event: KeyEvent) {
  if event.repeat { return }
  shortcut = @listener.press(event, all) else return
  match shortcut {
    :photograph => game.take_photo()
    :start_over => game.start_over()
    :album => game.show(:album)
    :help => game.show(:help)
  }
}
