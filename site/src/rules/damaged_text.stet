// Finds the pages that are still whole in a saved text that has been damaged.
import json { Json }

// A page has few brackets inside it, though a later version's might have more. To try every pair of
// brackets, however many it encloses, could hang the page.
const deepest_page = 8

// A page is written in brackets. Each pair of those is tried by itself, so that it doesn't
// matter if the text around it isn't JSON.
pub fn pages_in<Page: Json + Owned>(text: Str, opening: u8, closing: u8) -> List<Page> {
  var pages = List<Page>(), openings = List<Int>()
  for at, byte in text.bytes {
    if byte == opening { openings.push(at) }
    if openings.size > deepest_page { _ = openings.remove(0) }
    if byte == closing and openings.pop() is some(start) {
      if json.try_decode<Page>(text[start..=at]) is some(page) { pages.push(page) }
    }
  }

  pages
}
