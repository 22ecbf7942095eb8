// Made-up photographs, and pages that hold them.
import ./design { Design }
import ./folio { Page }
import ./grid { cell_count }
import ./own_design { OwnDesign }
import ./paving { Paving }
import ./photo { Photo, Shot }
import ./places { Place }

// A mark is dark enough to see in a picture, and varied water makes a varied text when it's saved.
pub type Wetness = mark | trace | varied

pub fn cells_below(limit: Int) -> List<Int> { List.filled_by(limit, cell => cell) }

pub fn shot_of(wet: [Int], ticks: Int = 0, wetness: Wetness = :mark) -> Shot {
  var paving = Paving(List.filled(cell_count, 0), [50])
  for cell in wet {
    paving.wet(cell, match wetness {
      :mark => 100_000
      :trace => 1
      :varied => 1 + cell
    })
  }

  Shot { photo: Photo.of(paving), ticks }
}

fn first_cells(design: Design, count: Int) -> List<Int> {
  cells_below(cell_count).filter(cell => design.covers[cell])[..count]
}

// The first so many cells of the courtyard's design are wet, and so many cells of the top row.
pub fn shot_with(
  place: Place,
  hits: Int,
  spills: Int,
  ticks: Int = 0,
  wetness: Wetness = :mark,
) -> Shot {
  shot_of(first_cells(place.design(), hits) + cells_below(spills), ticks: ticks, wetness: wetness)
}

// The same for a player's design, with no spills.
pub fn shot_for(own: OwnDesign, hits: Int, ticks: Int = 0, wetness: Wetness = :mark) -> Shot {
  shot_of(first_cells(own.design(), hits), ticks: ticks, wetness: wetness)
}

pub fn page_scoring(own: OwnDesign, score: Int) -> Page { Page { own, best: shot_for(own, score) } }

pub fn blank_pages(designs: [OwnDesign]) -> List<Page> { designs.map(own => Page { own }) }
