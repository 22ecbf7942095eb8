// A dialog over the courtyard.
import widgets/dialog { Dialog }
import ../overlay

pub view Modal(children: view(), ...dialog) {
  <Dialog ... on.close={overlay.close()} on.keydown={ignore_held_space(event)}>children()</Dialog>
}

// Space may still be down from painting, and its repeats would press the button that has the focus.
fn ignore_held_space(event: KeyEvent) {
  if event.repeat and event.code == "Space" { event.prevent_default() }
}
