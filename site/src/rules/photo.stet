// A photograph from the balcony, and its score.
import json { Json }
import ./brush { ticks_per_second }
import ./design { Design }
import ./drying { Water }
import ./grid { cell_count }
import ./paving { Paving }

// A cell with this much water is half as dark as a puddle.
const half_dark = 75_000

// How dark water makes a cell. Even the last trace of it shows.
pub fn darkness_of(water: Water) -> u8 {
  claim (result > 0) == (water > 0)

  if water == 0 { 0 } else { u8(255 - 254 * half_dark / (water + half_dark)) }
}

pub proof fn wetter_is_never_lighter(light: Water, heavy: Water) {
  claim if light <= heavy { darkness_of(light) <= darkness_of(heavy) }
}

pub type Photo { pub readonly darkness: List<u8> }
  claim @darkness.size == cell_count

pub Photo is Json

pub fn Photo.of(paving: Paving) -> Photo {
  claim every cell in 0..cell_count { (result.darkness[cell] > 0) == (paving.water[cell] > 0) }
  claim every cell in 0..cell_count { result.darkness[cell] == darkness_of(paving.water[cell]) }

  Photo { darkness: paving.water.map(darkness_of) }
}

// A photograph, and how far into its round it was taken, which says where the cloud was.
pub data Shot { photo: Photo, ticks: Int }
pub Shot is Json

pub fn Shot.seconds(self) -> F64 { F64(@ticks) / F64(ticks_per_second) }

// `hits` are the wet cells in the design, and `spills` are the wet cells outside it.
pub data Tally { hits: Int, spills: Int, design_size: Int }

pub fn Photo.tally(self, design: Design) -> Tally {
  spec cells = range_list(0, cell_count)
  claim result.hits == cells.count(cell => @darkness[cell] > 0 and design.covers[cell])
  claim result.spills == cells.count(cell => @darkness[cell] > 0 and not design.covers[cell])
  claim result.design_size == cells.count(cell => design.covers[cell])

  var hits = 0, spills = 0, design_size = 0
  for cell in 0..cell_count {
    is_wet = @darkness[cell] > 0
    if design.covers[cell] {
      design_size += 1
      if is_wet { hits += 1 }
    } else if is_wet {
      spills += 1
    }
  }

  Tally { hits, spills, design_size }
}

pub fn Tally.score(self) -> Int { @hits - @spills }

// A negative score has a minus sign, and not a hyphen.
pub fn Tally.written_score(self) -> Text { @score().with_commas().replace("-", "−") }

// The score as a percentage of the design's cells that each star asks for.
pub const star_percents = [30, 50, 70]

pub fn Tally.score_for(self, percent: Int) -> Int { (@design_size * percent).ceil_div(100) }

pub fn Tally.stars(self) -> Int {
  star_percents.count(percent => @score() >= @score_for(percent))
}

fn Shot.score(self, design: Design) -> Int { @photo.tally(design).score() }

// A tie doesn't.
pub fn Shot.beats(self, other: Shot, design: Design) -> Bool {
  @score(design) > other.score(design)
}

// Whether a new photograph takes a page that holds `best`. To beat that isn't enough, since it can
// score less than nothing if its design has changed since it was taken.
pub fn Shot.earns_page(self, best: Shot?, design: Design) -> Bool {
  if best is some(other) and not @beats(other, design) { return false }
  @score(design) > 0
}

// The brief's rule, from the water on the stones to the score.
pub proof fn scores_the_wet_cells(paving: Paving, design: Design) {
  spec cells = range_list(0, cell_count)
  claim Photo.of(paving).tally(design).score()
    == cells.count(cell => paving.water[cell] > 0 and design.covers[cell])
      - cells.count(cell => paving.water[cell] > 0 and not design.covers[cell])
}

// No photograph scores more than a perfect one, and dry stones score nothing.
pub proof fn is_fair(photo: Photo, design: Design) {
  spec tally = photo.tally(design)
  claim tally.score() <= tally.design_size
  claim if photo.darkness.all(darkness => darkness == 0) { tally.score() == 0 }
}
