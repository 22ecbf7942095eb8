// A design that a player has chalked and named.
import unicode
import ./chalking { Chalking }
import ./design { Design }
import ./link
import ./places { Place }

pub const fewest_cells = 500

// A character is a letter with all its marks. It can have any number of those, so a name has a
// limit in bytes too, which is the room that a link has for it.
const most_characters = 24
pub const most_name_bytes = 320

// As much of what has been typed as a name has room for.
pub fn clipped(typed: Str) -> Str {
  claim result.size <= most_name_bytes

  name = unicode.first_graphemes(typed, most_characters)
  if name.size <= most_name_bytes { return name }
  name.first_bytes(min(most_name_bytes, unicode.grapheme_start(name, most_name_bytes)))
}

fn name_for(typed: Str) -> Str {
  name = unicode.trim(clipped(typed))
  if is_blank(name) { "My design" } else { name }
}

fn is_blank(name: Str) -> Bool {
  name.chars.all(c => c.is_space() or unicode.is_default_ignorable(c))
}

// It has no method that changes it.
pub type OwnDesign {
  pub readonly place: Place,
  pub readonly name: Text,
  pub readonly chalking: Chalking,
}
  claim is_name(@name)
  claim @chalking.design(@place.bucket).size() >= fewest_cells

// It's saved as the text of its link, whose checksum keeps damage from passing for another design.
pub OwnDesign is Shown, FromText {
  fn text(self) -> Text { link.write(self) }
  fn read(text: Str) -> OwnDesign? { link.read(text) }
}

fn is_name(name: Str) -> Bool {
  name.size <= most_name_bytes
    and unicode.grapheme_count(name) <= most_characters
    and not is_blank(name)
}

// Returns none if the name doesn't fit, or there are too few cells.
pub fn OwnDesign.of(place: Place, name: Str, chalking: Chalking) -> OwnDesign? {
  claim if result is some(own) {
    own.place == place and own.name == name and own.chalking == chalking
  }

  if not is_name(name) or chalking.design(place.bucket).size() < fewest_cells { return none }
  OwnDesign { place, name, chalking }
}

// The same, with whatever has been typed for its name.
pub fn OwnDesign.named(place: Place, typed: Str, chalking: Chalking) -> OwnDesign? {
  claim if result is some(own) {
    own.place == place and own.design().covers == chalking.covers(place.bucket)
  }

  OwnDesign.of(place, name_for(typed), chalking)
}

pub fn OwnDesign.design(self) -> Design { @chalking.design(@place.bucket) }

// Neither the name nor the strokes come into it.
pub fn OwnDesign.is_same_as(self, other: OwnDesign) -> Bool {
  @place == other.place and @design().covers == other.design().covers
}
