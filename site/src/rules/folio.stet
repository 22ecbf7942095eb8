// "My designs": the designs that a player has kept, each with its best photograph.
import json { Json }
import ./damaged_text { pages_in }
import ./link
import ./own_design { OwnDesign }
import ./photo { Shot }
import ./places { Place }

pub const most_designs = 12

pub data Page { own: OwnDesign, best: Shot? = none }
pub Page is Json { own as "design" }

// A touch-up needs a page of its own, and there's none to spare.
pub data NoRoom {}

// The oldest page comes first.
pub type Folio { pub readonly pages: List<Page> }
  // Unless it's deleted or touched up, a design keeps its page, its name and its strokes, and its
  // photograph gives way only to a better one.
  claim every method except [delete, touch_up] {
    @pages.size >= old @pages.size
      and every number, was in old @pages { @pages[number].follows(was) }
  }
  // Until its page is deleted, a photograph stays with the courtyard and the cells that it was
  // painted for, and is lost only to one that beats it on those.
  claim every method except [delete] {
    @pages.size >= old @pages.size
      and every number, was in old @pages { @pages[number].spares_photograph_of(was) }
  }

pub Folio is Json

// A photograph is judged by the design on its page.
spec fn score(own: OwnDesign, shot: Shot) -> Int { shot.photo.tally(own.design()).score() }

spec fn Page.follows(self, was: Page) -> Bool {
  @own == was.own
    and if was.best is some(earlier) {
      @best is some(now) and (now == earlier or score(@own, now) > score(@own, earlier))
    }
}

spec fn Page.spares_photograph_of(self, was: Page) -> Bool {
  if was.best is some(earlier) {
    @own.place == was.own.place
      and @own.design().covers == was.own.design().covers
      and @best is some(now)
      and (now == earlier or score(was.own, now) > score(was.own, earlier))
  }
}

pub fn Folio.new() -> Folio { Folio { pages: [] } }

fn Folio.find(self, own: OwnDesign) -> Int? { @pages.find_where(page => page.own.is_same_as(own)) }

pub fn Folio.has(self, own: OwnDesign) -> Bool { @find(own) is not none }
pub fn Folio.is_full(self) -> Bool { @pages.size >= most_designs }
pub fn Folio.best_of(self, own: OwnDesign) -> Shot? { @pages[try @find(own)].best }

// The same design, with the name and the strokes that it has on its page.
pub fn Folio.as_kept(self, own: OwnDesign) -> OwnDesign? {
  claim (result is none) == every page in @pages { not page.own.is_same_as(own) }
  claim if result is some(kept) {
    kept.is_same_as(own) and any page in @pages { page.own == kept }
  }

  @pages[try @find(own)].own
}

// Returns the design to paint, which is the earlier one if the same design is here already.
pub fn Folio.keep(edit self, own: OwnDesign) -> OwnDesign {
  spec is_new = every page in old @pages { not page.own.is_same_as(own) }
  claim result.place == own.place and result.design().covers == own.design().covers
  claim if is_new {
    result == own
  } else {
    any page in @pages { page.own == result }
  }

  claim @pages == old @pages + if is_new and old @pages.size < 12 { [Page { own }] } else { [] }

  if @as_kept(own) is some(kept) { return kept }
  if not @is_full() { @pages.push(Page { own }) }
  own
}

// Keeps the designs of links, in the order that they were opened.
pub fn Folio.admit(edit self, linked: [OwnDesign]) {
  claim every own in linked {
    @pages.size >= 12 or any page in @pages { page.own.is_same_as(own) }
  }

  claim @pages.size <= max(12, old @pages.size)
  claim every number, page in @pages {
    if number < old @pages.size {
      page == old @pages[number]
    } else {
      page.best is none and linked.has(page.own)
    }
  }

  for own in linked { _ = @keep(own) }
}

// Decides whether a touch-up of a photographed design needs a page of its own, both for chalking's
// prompt and for `touch_up`. It holds the cells of each page in the design's courtyard.
pub type Outlook { kept_cells: List<List<Bool>> }

// Cells that no page has yet would leave the photograph with a design that it wasn't painted for.
pub fn Outlook.needs_own_page(self, cells: List<Bool>) -> Bool { not @kept_cells.has(cells) }

// Returns none if the design has no page or no photograph, and so no touch-up needs another page.
pub fn Folio.outlook(self, original: OwnDesign) -> Outlook? { @outlook_from(try @find(original)) }

fn Folio.outlook_from(self, number: Int) -> Outlook? {
  if @pages[number].best is none { return none }
  neighbors = @pages.filter(page => page.own.place == @pages[number].own.place)
  Outlook { kept_cells: neighbors.map(page => page.own.design().covers) }
}

// Puts `own` on the page of `original`, unless that has gone, another page has this design, or the
// page's photograph is of other cells. Returns the design to paint, as `keep` does.
pub fn Folio.touch_up(edit self, original: OwnDesign, own: OwnDesign) -> OwnDesign {
  require own.place == original.place
  spec is_new = every page in old @pages { not page.own.is_same_as(own) }
  spec is_anothers = any page in old @pages {
    page.own.is_same_as(own) and not page.own.is_same_as(original)
  }

  spec needs_own_page =
    is_new and old @find(original) is some(number) and old @pages[number].best is not none

  claim needs_own_page
    == (old @outlook(original) is some(outlook) and outlook.needs_own_page(own.design().covers))

  claim fails == (needs_own_page and old @pages.size >= 12)
  claim if succeeds {
    result.place == own.place and result.design().covers == own.design().covers
  }

  claim if fails {
    @pages == old @pages
  } else if is_anothers {
    @pages == old @pages and any page in @pages { page.own == result }
  } else if not needs_own_page and old @find(original) is some(number) {
    result == own and @pages.size == old @pages.size and @pages[number].own == own
  } else {
    result == own and @pages == old @pages + if old @pages.size < 12 { [Page { own }] } else { [] }
  }

  // No page is lost or moved, and none loses its photograph or its courtyard.
  claim @pages.size >= old @pages.size
  claim every number, was in old @pages {
    @pages[number].best == was.best and @pages[number].own.place == was.own.place
  }

  // Only the page that it came from can change, and it never becomes a second page for a design.
  claim every number, was in old @pages {
    @pages[number] == was or (old @find(original) == number and was.own.is_same_as(original))
  }

  claim if not is_new {
    every number, page in @pages {
      number < old @pages.size and page.own.is_same_as(old @pages[number].own)
    }
  }

  number = @find(original) else return @keep(own)
  if not own.is_same_as(original) {
    if @outlook_from(number) is some(outlook) and outlook.needs_own_page(own.design().covers) {
      if @is_full() { fail NoRoom {} }
      return @keep(own)
    }

    if @as_kept(own) is some(anothers) { return anothers }
  }

  @pages[number].own = own
  own
}

// Keeps a new photograph if `own` has a page and it earns that, and says whether it did.
pub fn Folio.offer(edit self, own: OwnDesign, shot: Shot) -> Bool {
  claim @pages.size == old @pages.size
  claim result
    == (old @find(own) is some(number)
      and score(own, shot) > 0
      and if old @pages[number].best is some(was) { score(own, shot) > score(own, was) })

  claim if result {
    old @find(own) is some(number) and @pages[number].best == shot
  }

  // It never lands on the page of a design that has other cells, or another courtyard.
  claim every number, page in @pages {
    page == old @pages[number]
      or (result
        and page.own.place == own.place
        and page.own.design().covers == own.design().covers)
  }

  number = @find(own) else return false
  if not shot.earns_page(@pages[number].best, own.design()) { return false }
  @pages[number].best = shot
  true
}

pub fn Folio.delete(edit self, own: OwnDesign) {
  claim @pages == old @pages.filter(page => not page.own.is_same_as(own))

  @pages.retain(page => not page.own.is_same_as(own))
}

// A page that has been saved once comes back, however many there are and whatever it scores.
fn Folio.restore(edit self, page: Page) {
  number = @find(page.own) else return @pages.push(page)
  shot = page.best else return
  if @pages[number].best is some(best) and not shot.beats(best, page.own.design()) { return }
  @pages[number].best = shot
}

pub fn Folio.take_in(edit self, other: Folio) {
  claim every page in other.pages { @is_as_good_as(page) }

  for done, page in other.pages {
    invariant every earlier in other.pages[..done] { @is_as_good_as(earlier) }

    @restore(page)
  }
}

spec fn Folio.is_as_good_as(self, other: Page) -> Bool {
  any page in @pages {
    page.own.is_same_as(other.own)
      and if other.best is some(shot) {
        page.best is some(kept) and score(page.own, kept) >= score(page.own, shot)
      }
  }
}

// Returns none unless all of the text can be read. A field that's unknown may be a photograph
// whose label has been damaged, so it isn't skipped.
pub fn read_whole(text: Str) -> Folio? {
  json.decode_strict<Folio>(text) catch _ { none }
}

// What can be read of a damaged text, or none if it isn't damaged.
pub fn salvage(text: Str) -> Folio? {
  if read_whole(text) is not none { return none }

  // Each design is a quoted link, and is found even if the rest of its page is ruined. A photograph
  // is taken only from a whole page, so that it can't be put with another design.
  var folio = Folio()
  for quoted in text.split('"') {
    if link.read(quoted) is some(own) { folio.restore(Page { own }) }
  }

  for page in pages_in<Page>(text, '{', '}') { folio.restore(page) }
  folio
}
