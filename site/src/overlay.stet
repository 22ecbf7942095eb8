// The dialog that's over the courtyard, if there is one, and the way back from it.
import ./input
import ./rules/photo { Shot }

pub type Overlay = photograph(Shot) | album | help

pub var shown: Overlay? = none

pub fn show(overlay: Overlay) {
  @shown = overlay
  input.let_go()
}

// The courtyard takes the focus back, or else Space would press the last button again.
pub fn close() {
  @shown = none
  Window.focus("courtyard")
}

// The courtyard and the shutter are both in view when nothing is scrolled. In an upright window
// it's the page that scrolls, and otherwise the panel.
pub fn turn_to_courtyard() {
  close()
  Window.scroll("html", 0, 0)
  Window.scroll("panel", 0, 0)
}
