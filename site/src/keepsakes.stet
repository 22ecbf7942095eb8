// The album, which the browser keeps between visits.
import storage
import ./rules/album { Album }
import ./rules/photo { Shot }
import ./rules/places { Place }

live saved = storage.slot("courtyard-album", Album())

pub live album = @saved.value
pub live tallies = @album.tallies()

pub fn stars_at(place: Place) -> Int { @tallies.get(place)?.stars() else 0 }

// Returns true if it's the best so far.
pub fn offer(place: Place, shot: Shot) -> Bool { @saved.change(album => album.offer(place, shot)) }
