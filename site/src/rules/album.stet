// The best photograph from each courtyard. Scores aren't stored, but counted from the photographs.
import json { Json }
import ./photo { Shot, Tally }
import ./places { Place }

pub type Album { pub readonly best: Map<Place, Shot> = Map() }
  // A photograph is never lost, unless a better one takes its page.
  claim every method {
    every place, was in old @best {
      @best.get(place) is some(now) and (now == was or score(place, now) > score(place, was))
    }
  }

pub Album is Json

// A photograph is judged by the design of the courtyard whose page it's for.
spec fn score(place: Place, shot: Shot) -> Int { shot.photo.tally(place.design()).score() }

pub fn Album.new() -> Album { Album {} }

pub fn Album.tallies(self) -> Map<Place, Tally> {
  claim every place: Place {
    result.get(place) == @best.get(place).map(shot => shot.photo.tally(place.design()))
  }

  var counted = Map<Place, Tally>()
  for place, shot in @best { counted[place] = shot.photo.tally(place.design()) }
  counted
}

// Keeps the photograph if it beats the one that's there, and says whether it did. A tie doesn't.
pub fn Album.offer(edit self, place: Place, shot: Shot) -> Bool {
  spec beats_page = if (old @best).get(place) is some(was) {
    score(place, shot) > score(place, was)
  }

  claim result == (score(place, shot) > 0 and beats_page)
  claim if result { @best.get(place) == shot } else { identical(self, old self) }
  claim every other: Place { other == place or @best.get(other) == old @best.get(other) }

  // A saved photograph can score less than nothing, if its design has changed since it was taken.
  design = place.design()
  kept = @best.get(place)?.photo.tally(design).score() else 0
  if shot.photo.tally(design).score() <= max(0, kept) { return false }
  @best[place] = shot
  true
}

// Offers each photograph in another album for its own page.
pub fn Album.take_in(edit self, other: Album) {
  claim every place, shot in other.best {
    score(place, shot) <= 0
      or (@best.get(place) is some(now) and score(place, now) >= score(place, shot))
  }

  claim every place: Place {
    @best.get(place) == old @best.get(place) or @best.get(place) == other.best.get(place)
  }

  for place, shot in other.best { _ = @offer(place, shot) }
}
