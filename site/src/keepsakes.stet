// The album, which the browser keeps between visits.
import storage
import ./rules/album { Album, read_whole, salvage }
import ./rules/folio { Folio }
import ./rules/own_design { OwnDesign }
import ./rules/photo { Shot }
import ./rules/places { Place }

const album_key = "courtyard-album"

// This area outlasts a browser that's killed. A slot sets aside a text that it can't read before
// saving over it, so this one reads all or nothing, and a second reads a damaged text's good pages.
live saved = storage.slot(album_key, Album(), from_text: read_whole, area: :unsent)
live salvaged = storage.slot(album_key, Album(), from_text: salvage, area: :unsent)

// Earlier versions of the page save here. It's only read.
live earlier = storage.slot(album_key, Album(), from_text: read_whole)
live earlier_salvaged = storage.slot(album_key, Album(), from_text: salvage)

// The photographs that the next save takes in.
live strays = combined(combined(@salvaged.value, @earlier.value), @earlier_salvaged.value)

// The player's designs are saved in the same way, under a key that no earlier version writes.
const designs_key = "courtyard-designs"
live saved_designs = storage.slot(designs_key, Folio(), from_text: folio.read_whole, area: :unsent)
live salvaged_designs = storage.slot(designs_key, Folio(), from_text: folio.salvage, area: :unsent)

pub live designs = {
  var both = @saved_designs.value
  both.take_in(@salvaged_designs.value)
  both
}

pub live album = combined(@saved.value, @strays)
pub live tallies = @album.tallies()
pub live is_damaged = @saved.is_unreadable or @earlier.is_unreadable or @saved_designs.is_unreadable

pub fn stars_at(place: Place) -> Int { @tallies.get(place)?.stars() else 0 }

// Returns true if it's the best so far.
pub fn offer(place: Place, shot: Shot) -> Bool {
  // The change is made to the newest text, which a tab that was frozen hasn't heard of.
  @salvaged.read_again()
  others = @strays
  @saved.change(album => {
    album.take_in(others)
    album.offer(place, shot)
  })
}

// Returns the design to paint, which is the earlier one if the same design is kept already.
pub fn keep(own: OwnDesign) -> OwnDesign {
  others = stray_designs()
  @saved_designs.change(kept => {
    kept.take_in(others)
    kept.keep(own)
  })
}

pub fn touch_up(original: OwnDesign, own: OwnDesign) -> OwnDesign {
  // If it's refused, a tab that was frozen has to show why.
  @saved_designs.read_again()
  others = stray_designs()
  @saved_designs.change(kept => {
    kept.take_in(others)
    kept.touch_up(original, own)
  })
}

pub fn offer_own(own: OwnDesign, shot: Shot) -> Bool {
  others = stray_designs()
  @saved_designs.change(kept => {
    kept.take_in(others)
    kept.offer(own, shot)
  })
}

pub fn delete(own: OwnDesign) {
  others = stray_designs()
  @saved_designs.change(kept => {
    kept.take_in(others)
    kept.delete(own)
  })
}

fn stray_designs() -> Folio {
  @salvaged_designs.read_again()
  @salvaged_designs.value
}

fn combined(take album: Album, other: Album) -> Album {
  album.take_in(other)
  album
}
