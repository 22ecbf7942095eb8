// The eight courtyards' album, which the browser keeps between visits.
import storage
import ./rules/album { Album, read_whole, salvage }
import ./rules/photo { Shot }
import ./rules/places { Place }

const storage_key = "courtyard-album"

// This area outlasts a browser that's killed. One slot reads all or nothing, and a second reads a
// damaged text's good pages, which it holds on to even if a sound text takes that one's place.
live whole = storage.slot(storage_key, Album(), from_text: read_whole, area: :unsent)
live salvaged = storage.slot(storage_key, Album(), from_text: salvage, area: :unsent)

// Earlier versions of the page save here. It's only read.
live earlier_whole = storage.slot(storage_key, Album(), from_text: read_whole)
live earlier_salvaged = storage.slot(storage_key, Album(), from_text: salvage)

// The photographs that the next save takes in.
live strays = combined(combined(@salvaged.value, @earlier_whole.value), @earlier_salvaged.value)

pub live album = combined(@whole.value, @strays)
pub live tallies = @album.tallies()
pub live is_damaged = @whole.is_unreadable or @earlier_whole.is_unreadable

fn combined(take album: Album, other: Album) -> Album {
  album.take_in(other)
  album
}

pub fn stars_at(place: Place) -> Int { @tallies.get(place)?.stars() else 0 }

// A slot whose save has failed holds the change all the same. So those above are only read, and the
// game shows only what's really saved. This one does the saving, and first sets aside a damaged
// text.
live writer = storage.slot(storage_key, Album(), from_text: read_whole, area: :unsent)

pub fn offer(place: Place, shot: Shot) {
  var changed = newest()
  _ = changed.offer(place, shot)
  if changed != @whole.value or @whole.is_unreadable { @writer.set(changed) }
}

// A change is made to the newest text, which a tab that was frozen hasn't heard of.
fn newest() -> Album {
  @whole.read_again()
  @salvaged.read_again()
  @album
}
