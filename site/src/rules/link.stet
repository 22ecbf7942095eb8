// A design as text, which a link holds after its #. People keep their links, so this can't change.
//
//     courtyard.name.stroke~stroke~stroke.checksum
import codec
import crc
import ./chalking { ChalkStroke, Chalking }
import ./own_design { OwnDesign }
import ./places { Place }
import ./spot { Across, Down, Spot }

pub fn write(own: OwnDesign) -> Text {
  strokes = own.chalking.strokes.map(stroke => write_stroke(stroke)).join("~")
  body = "{own.place.name}.{codec.base64_url(own.name)}.{strokes}"
  "{body}.{checksum(body)}"
}

// Returns none unless this is just what `write` gives for some design.
pub fn read(text: Str) -> OwnDesign? {
  claim if result is some(own) { write(own) == text }

  [place, name, strokes, _] = text.split('.').list() else return none
  var all = List<ChalkStroke>()
  for stroke in strokes.split('~') { all.push(try read_stroke(stroke)) }
  name_bytes = try codec.from_base64_exact(name, codec.base64_url_safe)
  own = try OwnDesign.of(try Place.from_name(place), try name_bytes.utf8(), try Chalking.of(all))
  if write(own) == text { own } else { none }
}

fn checksum(body: Str) -> Text { crc.crc32(0, body).hex(8) }

// A stroke is a row of numbers. A spot that's no more than `longest_step` each way from the one
// before takes a single number, which is below `step_count`. Any other takes two.
const longest_step = 26
const steps_across = 2 * longest_step + 1
const step_count = steps_across * steps_across

fn write_stroke(stroke: ChalkStroke) -> Text {
  var text = "", last: Spot? = none
  for spot in stroke.spots {
    text.add(write_spot(spot, last))
    last = spot
  }

  text
}

fn write_spot(spot: Spot, last: Spot?) -> Text {
  if last is some(from) {
    (dx, dy) = (spot.x - from.x, spot.y - from.y)
    if dx.abs() <= longest_step and dy.abs() <= longest_step {
      return write_number((dx + longest_step) * steps_across + dy + longest_step)
    }
  }

  write_number(step_count + spot.x) + write_number(spot.y)
}

fn read_stroke(text: [u8]) -> ChalkStroke? {
  var spots = List<Spot>(), at = 0
  while at < text.size {
    (spot, size) = try read_spot(text[at..], spots.last())
    spots.push(spot)
    at += size
  }

  if spots.size >= 2 { ChalkStroke { spots } } else { none }
}

// The first spot in the text, and how many characters it takes.
fn read_spot(text: [u8], last: Spot?) -> (Spot, Int)? {
  number = try read_number(text)
  if number >= step_count {
    return (try spot_at(number - step_count, try read_number(text[2..])), 4)
  }

  from = try last
  (dx, dy) = (number / steps_across - longest_step, number % steps_across - longest_step)
  (try spot_at(from.x + dx, from.y + dy), 2)
}

fn spot_at(x: Int, y: Int) -> Spot? { Spot { x: try Across.of(x), y: try Down.of(y) } }

// Each number is two of these.
const digits = "ABCDEFGHIJKLMNOPQRSTUVWXYZabcdefghijklmnopqrstuvwxyz0123456789-_"

fn write_number(number: Int) -> Text { "{Char(digits[number / 64])}{Char(digits[number % 64])}" }

fn read_number(text: [u8]) -> Int? {
  [high, low, ..] = text else return none
  (try digits.bytes.find(high)) * 64 + (try digits.bytes.find(low))
}
