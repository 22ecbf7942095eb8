// Chalking a new design or touching up a kept one, from its first button to "Paint it".
import ./draft
import ./game
import ./inbox
import ./input
import ./overlay
import ./rules/folio { NoRoom }
import ./rules/grid
import ./rules/own_design { OwnDesign }
import ./rules/vector { at }
import ./saved_designs

// The chalk begins here.
const middle = at(grid.width, grid.height) / 2.0

// The cells to show in chalk, unless the design is the courtyard's own.
pub live own_cells: List<Bool>? = if draft.chalking is some(chalking) {
  chalking.covers(game.subject.place().bucket)
} else if game.subject is :own(own) {
  own.design().covers
} else {
  none
}

// This is worked out apart, since it's too slow to do at each move of the chalk.
live outlook = if draft.original is some(own) { saved_designs.folio.outlook(own) } else { none }

// Whether "Paint it" would leave the page that's being touched up alone, for its photograph's sake.
pub live needs_own_page =
  @outlook is some(outlook) and @own_cells is some(cells) and outlook.needs_own_page(cells)

pub fn begin_chalking() {
  game.start_over()
  game.forget_bad_link()
  input.start_at(middle)
  draft.open()
}

// It's chosen first, so that the chalking is in its courtyard and "Cancel" goes back to it.
pub fn touch_up(own: OwnDesign) {
  claim never uses Storage.set

  game.go_to(:own(own))
  input.start_at(middle)
  draft.open_from(own)
}

pub fn paint_draft() {
  // In a tab that has just woken, a link that's still being read may have taken the last page.
  await until not inbox.is_reading
  chalking = draft.chalking else return
  own = OwnDesign.named(game.subject.place(), draft.name, chalking) else return
  to_paint = if draft.original is some(original) {
    // With no room, chalking goes on, and the prompt over the courtyard says why.
    saved_designs.touch_up(original, own) catch NoRoom(_) { return overlay.turn_to_courtyard() }
  } else {
    saved_designs.keep(own)
  }

  game.go_to(:own(to_paint))
}

// A page is found by its cells, so once it has gone, a later page could be mistaken for it.
task forget_deleted_page {
  run while draft.original is some(own) and not saved_designs.folio.has(own)

  draft.forget_original()
}
