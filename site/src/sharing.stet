// Links to designs, which are the page's own address with a design after the #.
import browser
import router
import ./game
import ./rules/link
import ./rules/own_design { OwnDesign }
import ./saved_designs

// The clipboard is behind a port so that a test can have it refuse.
pub port Copier {
  write(text: Str) within 10s -> copied | refused
}

pub data BrowserCopier {}

pub BrowserCopier is Copier {
  fn write(self, text: Str) -> Copier.write {
    if await Clipboard.write(text) { :copied } else { :refused }
  }
}

pub fn link_to(own: OwnDesign) -> Text {
  "{window.origin}{router.url.cut('#').0}#{link.write(own)}"
}

// Once it's saved, the design is taken off the address, or a reload would bring it back after it
// has been deleted.
pub fn open_link() {
  (page, some(text)) = router.url.cut('#') else return
  if text.is_empty() { return }

  // This is decoded, since some programs escape a ~ in a link.
  if link.read(router.fragment()) is some(own) {
    game.go_to(:own(await saved_designs.keep_link(own)))
  } else {
    game.refuse_link()
  }

  router.replace(Href.on_this_site(page) else "/")
}
