// The album, which the browser keeps between visits.
import storage
import ./inbox
import ./rules/album { Album, read_whole, salvage }
import ./rules/folio { Folio }
import ./rules/own_design { OwnDesign }
import ./rules/photo { Shot }
import ./rules/places { Place }
import ./rules/subject { Subject }

const album_key = "courtyard-album"

// This area outlasts a browser that's killed. One slot reads all or nothing, and a second reads a
// damaged text's good pages.
live saved = storage.slot(album_key, Album(), from_text: read_whole, area: :unsent)
live salvaged = storage.slot(album_key, Album(), from_text: salvage, area: :unsent)

// Earlier versions of the page save here. It's only read.
live earlier = storage.slot(album_key, Album(), from_text: read_whole)
live earlier_salvaged = storage.slot(album_key, Album(), from_text: salvage)

// The photographs that the next save takes in.
live strays = combined(combined(@salvaged.value, @earlier.value), @earlier_salvaged.value)

// The player's designs are saved in the same way, under a key that no earlier version writes.
const designs_key = "courtyard-designs"
live saved_designs = storage.slot(designs_key, Folio(), from_text: folio.read_whole, area: :unsent)
live salvaged_designs = storage.slot(designs_key, Folio(), from_text: folio.salvage, area: :unsent)

// A slot whose save has failed holds the change all the same. So those above are only read, and the
// game shows only what's really saved. These do the saving, and first set aside a damaged text.
live album_writer = storage.slot(album_key, Album(), from_text: read_whole, area: :unsent)
live designs_writer = storage.slot(designs_key, Folio(), from_text: folio.read_whole, area: :unsent)

pub live designs = {
  var both = @saved_designs.value
  both.take_in(@salvaged_designs.value)
  with_links(both)
}

// The page's claim about who keeps a design lets this off, so it does nothing else.
fn with_links(take kept: Folio) -> Folio {
  kept.admit(inbox.designs)
  kept
}

live other_tabs = storage.watch(inbox.prefix, on.outside_change: hear_of_links())
pub live is_reading_links = hear_of_links.running

// A link that has gone has joined the text, which a tab that was frozen hasn't heard of.
action hear_of_links() {
  restart if running

  await inbox.read_files()
  read_designs()
}

task open_inbox {
  await inbox.read_files()
  await inbox.remove_settled_files()
}

pub live album = combined(@saved.value, @strays)
pub live tallies = @album.tallies()
pub live is_damaged = @saved.is_unreadable or @earlier.is_unreadable or @saved_designs.is_unreadable

pub fn stars_at(place: Place) -> Int { @tallies.get(place)?.stars() else 0 }

pub table best_of(subject: Subject) -> Shot? {
  :given(place) => @album.best.get(place)
  :own(own)     => @designs.best_of(own)
}

pub fn offer(place: Place, shot: Shot) {
  var kept = newest_album()
  _ = kept.offer(place, shot)
  if kept != @saved.value or @saved.is_unreadable { @album_writer.set(kept) }
}

// Returns the design to paint, which is the earlier one if the same design is kept already.
pub fn keep(own: OwnDesign) -> OwnDesign {
  var kept = newest_designs()
  to_paint = kept.keep(own)
  save_designs(kept)
  to_paint
}

// The same for a link. It goes in the inbox even if there seems to be no need or no room, since the
// text may be one that a crash has left behind.
pub fn keep_link(own: OwnDesign) -> OwnDesign {
  if not await inbox.add(own) { return keep_without_file(own) }
  var kept = newest_designs()
  kept.keep(own)
}

// The page's claims let a link save the designs' text only through this, and say when it may.
fn keep_without_file(own: OwnDesign) -> OwnDesign { keep(own) }

pub fn touch_up(original: OwnDesign, own: OwnDesign) -> OwnDesign {
  var kept = newest_designs()
  to_paint = kept.touch_up(original, own)
  save_designs(kept)
  to_paint
}

pub fn offer_own(own: OwnDesign, shot: Shot) {
  var kept = newest_designs()
  _ = kept.offer(own, shot)
  save_designs(kept)
}

pub fn delete(own: OwnDesign) {
  var kept = newest_designs()
  kept.delete(own)
  save_designs(kept)
}

// A change is made to the newest text, which a tab that was frozen hasn't heard of.
fn newest_album() -> Album {
  @saved.read_again()
  @salvaged.read_again()
  @album
}

fn newest_designs() -> Folio {
  read_designs()
  @designs
}

fn read_designs() {
  @saved_designs.read_again()
  @salvaged_designs.read_again()
  inbox.read_settled()
}

// Each link has by now been kept, turned away, touched up or deleted, and mustn't be admitted
// again.
fn save_designs(kept: Folio) {
  if kept != @saved_designs.value or @saved_designs.is_unreadable {
    @designs_writer.set(kept)
    if @designs_writer.has_failed { return }
  }

  inbox.settle()
}

fn combined(take album: Album, other: Album) -> Album {
  album.take_in(other)
  album
}
