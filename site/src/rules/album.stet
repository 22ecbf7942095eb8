// The best photograph from each courtyard. Scores aren't stored, but counted from the photographs.
import json { Json }
import ./design { Design }
import ./photo { Shot }
import ./places { Place }

pub type Album { pub readonly best: Map<Place, Shot> = Map() }
pub Album is Json

pub fn Album.new() -> Album { Album {} }

fn score_of(shot: Shot, design: Design) -> Int { shot.photo.tally(design).score() }

// An empty page counts as a score of nothing.
pub fn Album.score_at(self, place: Place, design: Design) -> Int {
  shot = @best.get(place) else return 0
  score_of(shot, design)
}

// Keeps the photograph if it beats the one that's there, and says whether it did.
pub fn Album.offer(edit self, place: Place, design: Design, shot: Shot) -> Bool {
  claim @score_at(place, design) == max(old @score_at(place, design), score_of(shot, design))
  claim if result { @best.get(place) == shot } else { identical(self, old self) }
  claim every other: Place { other == place or @best.get(other) == old @best.get(other) }

  if score_of(shot, design) <= @score_at(place, design) { return false }
  @best[place] = shot
  true
}
