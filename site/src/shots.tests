// Made-up photographs, for the page's tests to put in the album.
import json
import test_tabs { BrowserTab, TabStorageArea }
import ./player { open_game }
import ./rules/folio { Page }
import ./rules/grid { cell_count }
import ./rules/own_design { OwnDesign }
import ./rules/paving { Paving }
import ./rules/photo { Photo, Shot }
import ./rules/places { Place }

pub fn cells_below(limit: Int) -> List<Int> { List.filled_by(limit, cell => cell) }

pub fn shot_of(wet: [Int], ticks: Int = 0) -> Shot {
  var paving = Paving(List.filled(cell_count, 0), [50])
  for cell in wet { paving.wet(cell, 100_000) }
  Shot { photo: Photo.of(paving), ticks }
}

// The first so many cells of the design are wet, and so many cells of the top row.
pub fn shot_with(place: Place, hits: Int, spills: Int, ticks: Int = 0) -> Shot {
  covers = place.design().covers
  in_design = cells_below(cell_count).filter(cell => covers[cell])
  shot_of(in_design[..hits] + cells_below(spills), ticks: ticks)
}

// Saves an album that has just these photographs, whatever they score, as another tab would.
pub fn store_album(tab: BrowserTab, pages: [(Place, Shot)], area: TabStorageArea = :unsent) {
  tab.store(area, "courtyard-album", `{"best":` + json.encode<List<(Place, Shot)>>(pages) + "}")
}

pub fn open_album(pages: [(Place, Shot)]) -> BrowserTab {
  tab = open_game()
  store_album(tab, pages)
  tab.click("Album")
  tab
}

// A design's page, with a photograph that has this score.
pub fn page_scoring(own: OwnDesign, score: Int) -> Page {
  covers = own.design().covers
  Page { own, best: shot_of(cells_below(cell_count).filter(cell => covers[cell])[..score]) }
}

pub fn designs_text(pages: [Page]) -> Text { `{"pages":` + json.encode<List<Page>>(pages) + "}" }

pub fn store_designs(tab: BrowserTab, pages: [Page]) {
  tab.store(:unsent, "courtyard-designs", designs_text(pages))
}
