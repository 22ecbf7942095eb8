// "My designs", which the browser keeps between visits: a saved text, and then the inbox's links.
import storage
import ./inbox
import ./rules/folio { Folio, read_whole, salvage }
import ./rules/own_design { OwnDesign }
import ./rules/photo { Shot }

const storage_key = "courtyard-designs"

// As in saved_album.stet, one slot reads all or nothing, a second reads a damaged text's good
// pages, and a third does the saving.
live whole = storage.slot(storage_key, Folio(), from_text: read_whole, area: :unsent)
live salvaged = storage.slot(storage_key, Folio(), from_text: salvage_or_empty, area: :unsent)
live writer = storage.slot(storage_key, Folio(), from_text: read_whole, area: :unsent)

// A slot that's given none holds on to its old pages. The album lets it, but here that would bring
// back a design that has been deleted.
fn salvage_or_empty(text: Str) -> Folio? { salvage(text) else Folio() }

pub live folio = {
  var both = @whole.value
  both.take_in(@salvaged.value)
  with_links(both)
}

pub live is_damaged = @whole.is_unreadable

// The page's claim about who keeps a design lets this off, so it does nothing else.
fn with_links(take saved: Folio) -> Folio {
  saved.admit(inbox.designs)
  saved
}

pub fn read_again() {
  @whole.read_again()
  @salvaged.read_again()
  inbox.read_settled()
}

// A change is made to the newest text, which a tab that was frozen hasn't heard of.
fn newest() -> Folio {
  read_again()
  @folio
}

// Returns the design to paint, which is the earlier one if the same design is kept already.
pub fn keep(own: OwnDesign) -> OwnDesign {
  var changed = newest()
  to_paint = changed.keep(own)
  save(changed)
  to_paint
}

// Returns the design to paint too, but leaves the text alone. A link goes in the inbox even if
// there seems to be no need or no room, since the text may be one that a crash has left behind.
pub fn keep_link(own: OwnDesign) -> OwnDesign {
  if not await inbox.add(own) { return keep_without_file(own) }
  newest().as_kept(own) else own
}

// The page's claims let a link save the designs' text only through this, and say when it may.
fn keep_without_file(own: OwnDesign) -> OwnDesign { keep(own) }

pub fn touch_up(original: OwnDesign, own: OwnDesign) -> OwnDesign {
  var changed = newest()
  to_paint = changed.touch_up(original, own)
  save(changed)
  to_paint
}

pub fn offer(own: OwnDesign, shot: Shot) {
  var changed = newest()
  _ = changed.offer(own, shot)
  save(changed)
}

pub fn delete(own: OwnDesign) {
  var changed = newest()
  changed.delete(own)
  save(changed)
}

fn save(changed: Folio) {
  if changed != @whole.value or @whole.is_unreadable {
    @writer.set(changed)
    if @writer.has_failed { return }
  }

  // Each link has by now been kept, turned away, touched up or deleted, and mustn't be admitted
  // again.
  inbox.settle()
}
