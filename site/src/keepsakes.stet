// The album, which the browser keeps between visits.
import storage
import ./rules/album { Album }
import ./rules/photo { Shot }
import ./rules/places { Place }

// This area outlasts a browser that's killed.
live saved = storage.slot("courtyard-album", Album(), area: :unsent)

// Earlier versions of the page save here. It's only read.
live earlier = storage.slot("courtyard-album", Album())

pub live album = combined(@saved.value, @earlier.value)
pub live tallies = @album.tallies()

pub fn stars_at(place: Place) -> Int { @tallies.get(place)?.stars() else 0 }

// Returns true if it's the best so far.
pub fn offer(place: Place, shot: Shot) -> Bool {
  earlier_album = @earlier.value
  @saved.change(album => {
    album.take_in(earlier_album)
    album.offer(place, shot)
  })
}

fn combined(take album: Album, other: Album) -> Album {
  album.take_in(other)
  album
}
