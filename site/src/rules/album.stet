// The best photograph from each courtyard. Scores aren't stored, but counted from the photographs.
import json { Json }
import ./damaged_text { pages_in }
import ./photo { Shot, Tally }
import ./places { Place }

pub type Album { pub readonly best: Map<Place, Shot> = Map() }
  // A photograph is never lost, unless a better one takes its page.
  claim every method {
    every place, was in old @best {
      @best.get(place) is some(now) and (now == was or score(place, now) > score(place, was))
    }
  }

pub Album is Json

// A photograph is judged by the design of the courtyard whose page it's for.
spec fn score(place: Place, shot: Shot) -> Int { shot.photo.tally(place.design()).score() }

pub fn Album.new() -> Album { Album {} }

pub fn Album.tallies(self) -> Map<Place, Tally> {
  claim every place: Place {
    result.get(place) == @best.get(place).map(shot => shot.photo.tally(place.design()))
  }

  var counted = Map<Place, Tally>()
  for place, shot in @best { counted[place] = shot.photo.tally(place.design()) }
  counted
}

// Keeps a new photograph if it earns the page, and says whether it did.
pub fn Album.offer(edit self, place: Place, shot: Shot) -> Bool {
  spec beats_page = if (old @best).get(place) is some(was) {
    score(place, shot) > score(place, was)
  }

  claim result == (score(place, shot) > 0 and beats_page)
  claim if result { @best.get(place) == shot } else { identical(self, old self) }
  claim every other: Place { other == place or @best.get(other) == old @best.get(other) }

  if not shot.earns_page(@best.get(place), place.design()) { return false }
  @best[place] = shot
  true
}

// Each page ends with the better photograph of the two albums.
pub fn Album.take_in(edit self, other: Album) {
  claim every place, shot in other.best { @is_as_good_as(place, shot) }
  claim every place: Place {
    @best.get(place) == old @best.get(place) or @best.get(place) == other.best.get(place)
  }

  for place, shot in other.best { @restore(place, shot) }
}

// A photograph that has been saved once takes a blank page, whatever it scores now.
fn Album.restore(edit self, place: Place, shot: Shot) {
  if @best.get(place) is some(best) and not shot.beats(best, place.design()) { return }
  @best[place] = shot
}

spec fn Album.is_as_good_as(self, place: Place, shot: Shot) -> Bool {
  @best.get(place) is some(kept) and score(place, kept) >= score(place, shot)
}

// Returns none unless all of the text can be read. Fields that a later version has added are
// skipped, but a text with no list of pages is no album.
pub fn read_whole(text: Str) -> Album? {
  album = try json.try_decode<Album>(text)
  if text.contains(`"best"`) { album } else { none }
}

// What can be read of a damaged text, or none if it isn't damaged.
pub fn salvage(text: Str) -> Album? {
  if read_whole(text) is none { album_of(pages_in<(Place, Shot)>(text, '[', ']')) } else { none }
}

fn album_of(pages: [(Place, Shot)]) -> Album {
  claim every page in pages { result.is_as_good_as(page.0, page.1) }

  var album = Album()
  for done, page in pages {
    invariant every earlier in pages[..done] { album.is_as_good_as(earlier.0, earlier.1) }

    album.restore(page.0, page.1)
  }

  album
}
