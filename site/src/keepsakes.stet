// The album, which the browser keeps between visits.
import storage
import ./rules/album { Album }
import ./rules/photo { Shot, Tally }
import ./rules/places { Place }

live saved = storage.slot("courtyard-album", Album())

pub live album = @saved.value
pub live tallies = tallies_of(@album)

fn tallies_of(album: Album) -> Map<Place, Tally> {
  var counted = Map<Place, Tally>()
  for place, shot in album.best { counted[place] = shot.photo.tally(place.courtyard().design) }
  counted
}

pub fn stars_at(place: Place) -> Int { @tallies.get(place)?.stars() else 0 }

// Returns true if it's the best so far.
pub fn offer(place: Place, shot: Shot) -> Bool {
  design = place.courtyard().design
  @saved.change(album => album.offer(place, design, shot))
}
