// The browser's storage, as the page's tests read it, and write it as another tab would.
import json
import test_tabs { BrowserTab, TabStorageArea }
import ./player { open_game }
import ./rules/folio { Page }
import ./rules/own_design { OwnDesign }
import ./rules/photo { Shot }
import ./rules/places { Place }
import ./rules/shots { blank_pages }

// These aren't taken from the code, since they have to stay what earlier versions saved under.
pub const album_key = "courtyard-album"
pub const designs_key = "courtyard-designs"

// What the album says when a text is damaged.
pub const apology = "Some saved photographs couldn't be read."

// Saves an album that has just these photographs, whatever they score.
pub fn store_album(tab: BrowserTab, pages: [(Place, Shot)], area: TabStorageArea = :unsent) {
  tab.store(area, album_key, `{"best":` + json.encode<List<(Place, Shot)>>(pages) + "}")
}

pub fn open_album(pages: [(Place, Shot)]) -> BrowserTab {
  tab = open_game()
  store_album(tab, pages)
  tab.click("Album")
  tab
}

pub fn designs_text(pages: [Page]) -> Text { `{"pages":` + json.encode<List<Page>>(pages) + "}" }

pub fn store_designs(tab: BrowserTab, pages: [Page], is_heard: Bool = true) {
  tab.store(:unsent, designs_key, designs_text(pages), is_heard: is_heard)
}

pub fn saved_in(tab: BrowserTab) -> Text? { tab.stored(:unsent, designs_key) }

// The oldest comes first, and none has a photograph.
pub fn open_with(designs: [OwnDesign]) -> BrowserTab {
  tab = open_game()
  store_designs(tab, blank_pages(designs))
  tab
}
