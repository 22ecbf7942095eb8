// Where a photograph stands with the album, which is all that its dialog may say of that.
import ./design { Design }
import ./photo { Shot }

// One that's `passed_over` hasn't earned its page. One that's `missing` has, and isn't there.
pub type Standing = kept | passed_over | missing

// `best` is the photograph that's saved for this design, if there is one.
pub fn standing_of(shot: Shot, design: Design, best: Shot?) -> Standing {
  spec score = shot.photo.tally(design).score()
  claim (result == :kept) == (best == shot)
  claim (result == :missing)
    == (score > 0 and if best is some(other) { score > other.photo.tally(design).score() })

  if best == shot { return :kept }
  if shot.earns_page(best, design) { :missing } else { :passed_over }
}
