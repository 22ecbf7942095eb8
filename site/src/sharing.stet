// Links to designs, which are the page's own address with a design after the #.
import router
import ./game
import ./rules/link

// The design is taken off the address, or a reload would bring back one that has been deleted.
pub fn open_link() {
  (page, some(text)) = router.url.cut('#') else return
  if text.is_empty() { return }
  own = link.read(text)
  router.replace(Href.on_this_site(page) else "/")
  if own is some(design) { game.keep_and_paint(design) } else { game.refuse_link() }
}
