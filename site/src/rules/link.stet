// A design as text, which a link holds after its #. People keep their links, so this can't change.
//
//     courtyard.name.stroke~stroke~stroke.checksum
import codec
import crc
import ./chalking { ChalkStroke, Chalking, length_through }
import ./own_design { OwnDesign }
import ./places { Place }
import ./spot { Across, Down, Spot }

pub fn write(own: OwnDesign) -> Text {
  body = "{own.place.name}.{codec.base64_url(own.name)}.{write_strokes(own.chalking.strokes)}"
  "{body}.{checksum(body)}"
}

// Returns none unless this is just what `write` gives for some design.
pub fn read(text: Str) -> OwnDesign? {
  claim if result is some(own) { write(own) == text }

  (place, some(after_place)) = text.cut('.') else return none
  (name, some(after_name)) = after_place.cut('.') else return none
  chalking = try Chalking.of(try read_strokes(after_name.cut('.').0))
  own = try OwnDesign.of(try Place.from_name(place), try read_name(name), chalking)
  if write(own) == text { own } else { none }
}

fn read_name(text: Str) -> Text? {
  bytes = try codec.from_base64_exact(text, codec.base64_url_safe)
  bytes.utf8()
}

fn write_strokes(strokes: [ChalkStroke]) -> Text {
  claim result == strokes_text(strokes)

  var text = ""
  for done, stroke in strokes {
    if done > 0 { text.add("~") }
    text.add(write_stroke(stroke))
  }

  text
}

fn read_strokes(text: Str) -> List<ChalkStroke>? {
  claim every strokes: List<ChalkStroke> {
    if spells(text.bytes.parts('~'), strokes) { result == strokes }
  }

  parts = text.split('~').list()
  var all = List<ChalkStroke>()
  for part in parts { all.push(try read_stroke(part)) }

  all
}

fn checksum(body: Str) -> Text { crc.crc32(0, body).hex(8) }

// A stroke is a row of numbers. A spot that's no more than `longest_step` each way from the one
// before takes a single number, which is below `step_count`. Any other takes two.
const longest_step = 26
const steps_across = 2 * longest_step + 1
const step_count = steps_across * steps_across

fn write_stroke(stroke: ChalkStroke) -> Text {
  claim result == spots_text(stroke.spots, none)

  var text = "", last: Spot? = none
  for done, spot in stroke.spots {
    invariant text.bytes + spots_text(stroke.spots[done..], last) == spots_text(stroke.spots, none)

    text.add(write_spot(spot, last))
    last = spot
  }

  text
}

fn write_spot(spot: Spot, last: Spot?) -> Text {
  claim result == spot_text(spot, last)

  if last is some(from) {
    (dx, dy) = (spot.x - from.x, spot.y - from.y)
    if dx.abs() <= longest_step and dy.abs() <= longest_step {
      return write_number((dx + longest_step) * steps_across + dy + longest_step)
    }
  }

  write_number(step_count + spot.x) + write_number(spot.y)
}

fn read_stroke(text: [u8]) -> ChalkStroke? {
  claim if spots_in(text, none) is some(spots) and spots.size >= 2 { result?.spots == spots }

  var spots = List<Spot>(), at = 0
  while at < text.size {
    invariant if spots_in(text, none) is some(all) {
      spots_in(text[at..], spots.last()) is some(rest) and all == spots + rest
    }

    (spot, size) = try read_spot(text[at..], spots.last())
    spots.push(spot)
    at += size
  }

  if spots.size >= 2 { ChalkStroke { spots } } else { none }
}

// The first spot in the text, and how many characters it takes.
fn read_spot(text: [u8], last: Spot?) -> (Spot, Int)? {
  claim if result is some((_, size)) { 2 <= size <= text.size }

  number = try read_number(text)
  if number >= step_count {
    return (try spot_at(number - step_count, try read_number(text[2..])), 4)
  }

  from = try last
  (dx, dy) = (number / steps_across - longest_step, number % steps_across - longest_step)
  (try spot_at(from.x + dx, from.y + dy), 2)
}

fn spot_at(x: Int, y: Int) -> Spot? { Spot { x: try Across.of(x), y: try Down.of(y) } }

// Each number is two of these.
const digits = "ABCDEFGHIJKLMNOPQRSTUVWXYZabcdefghijklmnopqrstuvwxyz0123456789-_"

fn write_number(number: Int) -> Text {
  require 0 <= number < 64 * 64
  claim result == number_text(number)

  "{Char(digits[number / 64])}{Char(digits[number % 64])}"
}

fn read_number(text: [u8]) -> Int? {
  [high, low, ..] = text else return none
  (try digits.bytes.find(high)) * 64 + (try digits.bytes.find(low))
}

// The rest proves that a link is short enough and reads back. First, here's the format again.
spec fn number_text(number: Int) -> [u8] { [digits[number / 64 % 64], digits[number % 64]] }

spec fn spot_text(spot: Spot, last: Spot?) -> [u8] {
  if last is some(from) {
    (dx, dy) = (spot.x - from.x, spot.y - from.y)
    if -26 <= dx <= 26 and -26 <= dy <= 26 { return number_text((dx + 26) * 53 + dy + 26) }
  }

  number_text(2809 + spot.x) + number_text(spot.y)
}

spec fn spots_text(spots: [Spot], last: Spot?) -> [u8] {
  first = spots.first() else return []
  spot_text(first, last) + spots_text(spots[1..], first)
}

spec fn spots_in(text: [u8], last: Spot?) -> [Spot]? {
  if text.is_empty() { return some([]) }
  (spot, size) = try read_spot(text, last)
  [spot] + try spots_in(text[size..], spot)
}

proof fn number_reads_back(number: Int, rest: [u8]) {
  require 0 <= number < 64 * 64 and rest.size <= 1_000_000
  claim read_number(number_text(number) + rest) == number

  prove every digit in 0..64 { digits.bytes.find(digits[digit]) == digit }
}

proof fn spot_reads_back(spot: Spot, last: Spot?, rest: [u8]) {
  require rest.size <= 100_000
  claim read_spot(spot_text(spot, last) + rest, last) == (spot, spot_text(spot, last).size)

  number_reads_back(2809 + spot.x, number_text(spot.y) + rest)
  number_reads_back(spot.y, rest)
  if last is some(from) {
    (dx, dy) = (spot.x - from.x, spot.y - from.y)
    if -26 <= dx <= 26 and -26 <= dy <= 26 { number_reads_back((dx + 26) * 53 + dy + 26, rest) }
  }
}

proof fn spots_read_back(spots: [Spot], last: Spot?) {
  require spots_text(spots, last).size <= 100_000
  claim spots_in(spots_text(spots, last), last) == spots

  if spots.size > 0 {
    spot_reads_back(spots[0], last, spots_text(spots[1..], spots[0]))
    spots_read_back(spots[1..], spots[0])
  }
}

spec fn strokes_text(strokes: [ChalkStroke]) -> [u8] {
  last = strokes.last() else return []
  if strokes.size == 1 { return spots_text(last.spots, none) }
  strokes_text(strokes[..strokes.size - 1]) + ['~'] + spots_text(last.spots, none)
}

spec fn spells(parts: [[u8]], strokes: [ChalkStroke]) -> Bool {
  parts.size == strokes.size and every number, part in parts {
    part.size <= 100_000 and spots_in(part, none) == strokes[number].spots
  }
}

proof fn spots_have_no_separator(spots: [Spot], last: Spot?) {
  claim not spots_text(spots, last).has('~') and not spots_text(spots, last).has('.')

  if spots.size > 0 { spots_have_no_separator(spots[1..], spots[0]) }
}

proof fn strokes_read_back(strokes: [ChalkStroke]) {
  require strokes.size > 0 and strokes_text(strokes).size <= 100_000
  claim spells(strokes_text(strokes).parts('~'), strokes) and not strokes_text(strokes).has('.')

  (earlier, last) = (strokes[..strokes.size - 1], strokes[strokes.size - 1])
  spots_have_no_separator(last.spots, none)
  spots_read_back(last.spots, none)
  if strokes.size > 1 { strokes_read_back(earlier) }
}

// A leg takes no more than a character for each four units, unless it's a stroke's last. A stroke's
// start, its last leg and its ~ take seven more.
proof fn leg_is_short(from: Spot, to: Spot) {
  claim spot_text(to, from).size == 2
    or (spot_text(to, from).size == 4 and from.length_to(to) >= 16_000)
}

proof fn spots_text_grows(spots: [Spot], last: Spot?) {
  require spots.size >= 2
  claim spots_text(spots, last).size
    == spots_text(spots[..spots.size - 1], last).size
      + spot_text(spots[spots.size - 1], spots[spots.size - 2]).size

  if spots.size > 2 { spots_text_grows(spots[1..], spots[0]) }
}

proof fn stroke_is_short(stroke: ChalkStroke, count: Int) {
  require stroke.has_long_legs() and 1 <= count <= stroke.spots.size
  claim spots_text(stroke.spots[..count], none).size * 4000
    <= length_through(stroke.spots[..count])
      + if count < stroke.spots.size { 16_000 } else { 24_000 }

  if count > 1 {
    stroke_is_short(stroke, count - 1)
    spots_text_grows(stroke.spots[..count], none)
    leg_is_short(stroke.spots[count - 2], stroke.spots[count - 1])
  }
}

proof fn strokes_are_short(strokes: [ChalkStroke]) {
  require every stroke in strokes { stroke.has_long_legs() }
  claim strokes_text(strokes).size * 4000
    <= strokes.sum(stroke => length_through(stroke.spots)) + 28_000 * strokes.size

  if strokes.last() is some(last) {
    stroke_is_short(last, last.spots.size)
    strokes_are_short(strokes[..strokes.size - 1])
  }
}

proof fn name_reads_back(name: Str) {
  claim read_name(codec.base64_url(name)) == name and not codec.base64_url(name).has('.')
}

pub proof fn fits_in_an_address(own: OwnDesign) {
  claim "#".size + write(own).size <= 2000

  strokes_are_short(own.chalking.strokes)
}

pub proof fn reads_back(own: OwnDesign) {
  claim read(write(own)) == own

  strokes_are_short(own.chalking.strokes)
  strokes_read_back(own.chalking.strokes)
  (name, strokes) = (codec.base64_url(own.name), write_strokes(own.chalking.strokes))
  name_reads_back(own.name)
  prove read_strokes(strokes) == own.chalking.strokes
  prove Chalking.of(own.chalking.strokes) == own.chalking
  prove Place.from_name(own.place.name) == own.place and not own.place.name.has('.')
  prove OwnDesign.of(own.place, own.name, own.chalking) == own
  sum = checksum("{own.place.name}.{name}.{strokes}")
  cut_join(strokes, '.', sum)
  cut_join(name, '.', strokes.bytes + ['.'] + sum.bytes)
  cut_join(own.place.name, '.', name.bytes + ['.'] + strokes.bytes + ['.'] + sum.bytes)
  prove write(own).bytes
    == own.place.name.bytes + ['.'] + (name.bytes + ['.'] + (strokes.bytes + ['.'] + sum.bytes))
}
