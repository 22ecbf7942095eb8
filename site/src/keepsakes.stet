// The album, which the browser keeps between visits.
import storage
import ./rules/album { Album, read_whole, salvage }
import ./rules/folio { Folio }
import ./rules/own_design { OwnDesign }
import ./rules/photo { Shot }
import ./rules/places { Place }
import ./rules/subject { Subject }

const album_key = "courtyard-album"

// This area outlasts a browser that's killed. One slot reads all or nothing, and a second reads a
// damaged text's good pages.
live saved = storage.slot(album_key, Album(), from_text: read_whole, area: :unsent)
live salvaged = storage.slot(album_key, Album(), from_text: salvage, area: :unsent)

// Earlier versions of the page save here. It's only read.
live earlier = storage.slot(album_key, Album(), from_text: read_whole)
live earlier_salvaged = storage.slot(album_key, Album(), from_text: salvage)

// The photographs that the next save takes in.
live strays = combined(combined(@salvaged.value, @earlier.value), @earlier_salvaged.value)

// The player's designs are saved in the same way, under a key that no earlier version writes.
const designs_key = "courtyard-designs"
live saved_designs = storage.slot(designs_key, Folio(), from_text: folio.read_whole, area: :unsent)
live salvaged_designs = storage.slot(designs_key, Folio(), from_text: folio.salvage, area: :unsent)

// A slot whose save has failed holds the change all the same. So those above are only read, and the
// game shows only what's really saved. These do the saving, and first set aside a damaged text.
live album_writer = storage.slot(album_key, Album(), from_text: read_whole, area: :unsent)
live designs_writer = storage.slot(designs_key, Folio(), from_text: folio.read_whole, area: :unsent)

pub live designs = {
  var both = @saved_designs.value
  both.take_in(@salvaged_designs.value)
  both
}

pub live album = combined(@saved.value, @strays)
pub live tallies = @album.tallies()
pub live is_damaged = @saved.is_unreadable or @earlier.is_unreadable or @saved_designs.is_unreadable

pub fn stars_at(place: Place) -> Int { @tallies.get(place)?.stars() else 0 }

pub table best_of(subject: Subject) -> Shot? {
  :given(place) => @album.best.get(place)
  :own(own)     => @designs.best_of(own)
}

pub fn offer(place: Place, shot: Shot) {
  var kept = newest_album()
  _ = kept.offer(place, shot)
  if kept != @saved.value or @saved.is_unreadable { @album_writer.set(kept) }
}

// Returns the design to paint, which is the earlier one if the same design is kept already.
pub fn keep(own: OwnDesign) -> OwnDesign {
  var kept = newest_designs()
  to_paint = kept.keep(own)
  save_designs(kept)
  to_paint
}

pub fn touch_up(original: OwnDesign, own: OwnDesign) -> OwnDesign {
  var kept = newest_designs()
  to_paint = kept.touch_up(original, own)
  save_designs(kept)
  to_paint
}

pub fn offer_own(own: OwnDesign, shot: Shot) {
  var kept = newest_designs()
  _ = kept.offer(own, shot)
  save_designs(kept)
}

pub fn delete(own: OwnDesign) {
  var kept = newest_designs()
  kept.delete(own)
  save_designs(kept)
}

// A change is made to the newest text, which a tab that was frozen hasn't heard of.
fn newest_album() -> Album {
  @saved.read_again()
  @salvaged.read_again()
  @album
}

fn newest_designs() -> Folio {
  @saved_designs.read_again()
  @salvaged_designs.read_again()
  @designs
}

fn save_designs(kept: Folio) {
  if kept != @saved_designs.value or @saved_designs.is_unreadable { @designs_writer.set(kept) }
}

fn combined(take album: Album, other: Album) -> Album {
  album.take_in(other)
  album
}
