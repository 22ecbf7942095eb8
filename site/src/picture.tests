// Reads a saved picture, so that tests can look at it. It takes just the PNGs that a canvas writes.
import gzip
import test_tabs { TestColor }

// Each pixel has four bytes: red, green, blue and alpha.
pub data Picture { width: Int, height: Int, pixels: List<u8> }

pub fn Picture.color_at(self, x: Int, y: Int) -> TestColor {
  at = (y * @width + x) * 4
  TestColor { r: @pixels[at], g: @pixels[at + 1], b: @pixels[at + 2], a: @pixels[at + 3] }
}

pub fn read_png(file: [u8]) -> Picture {
  header = contents_of(file, "IHDR")
  if header[8..] != [8, 6, 0, 0, 0] { panic("this isn't plain 8-bit color with alpha") }
  (width, height) = (number_at(header, 0), number_at(header, 4))
  rows = gzip.decompress(contents_of(file, "IDAT"), format: :zlib) catch e {
    panic("the picture is damaged: {e}")
  }

  Picture { width, height, pixels: unfiltered(rows, width * 4) }
}

fn number_at(bytes: [u8], at: Int) -> Int { bytes.be32(at) else panic("the picture is cut short") }

// After an 8-byte signature, each chunk has a size, a kind, its contents and a checksum.
fn contents_of(file: [u8], kind: Str) -> List<u8> {
  var contents = List<u8>(), at = 8
  while at < file.size {
    end = at + 8 + number_at(file, at)
    if file[at + 4..at + 8] == kind.bytes { contents.extend(file[at + 8..end]) }
    at = end + 4
  }

  contents
}

// Each row names a way to guess a byte from its neighbors, and then has the guesses' errors.
fn unfiltered(rows: [u8], stride: Int) -> List<u8> {
  var pixels = List<u8>()
  for start in 0..rows.size by stride + 1 {
    for column in 0..stride {
      at = pixels.size
      left = if column >= 4 { Int(pixels[at - 4]) } else { 0 }
      above = if start > 0 { Int(pixels[at - stride]) } else { 0 }
      corner = if column >= 4 and start > 0 { Int(pixels[at - stride - 4]) } else { 0 }
      pixels.push(u8.wrap(guess(rows[start], left, above, corner) + rows[start + 1 + column]))
    }
  }

  pixels
}

fn guess(filter: u8, left: Int, above: Int, corner: Int) -> Int {
  match filter {
    0 => 0
    1 => left
    2 => above
    3 => (left + above) / 2
    4 => nearest(left + above - corner, nearest(left + above - corner, left, above), corner)
    else => panic("PNG has no such filter")
  }
}

fn nearest(goal: Int, first: Int, second: Int) -> Int {
  if (first - goal).abs() <= (second - goal).abs() { first } else { second }
}
