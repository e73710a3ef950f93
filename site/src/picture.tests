// Reads a saved picture. It knows only the kinds of PNG that a canvas writes.
import gzip
import test_tabs { TestColor }

// `rows` has each row's filter byte, and then its pixels, which are already unfiltered.
pub type Picture {
  pub readonly width: Int,
  pub readonly height: Int,
  channels: Int,
  rows: List<u8>,
}

pub fn Picture.new(png: [u8]) -> Picture {
  (depth, kind, interlacing) = (png[24], png[25], png[28])
  expect png[1..4] == "PNG".bytes and depth == 8 and kind is 2 | 6 and interlacing == 0
  (width, height) = (number_at(png, 16), number_at(png, 20))
  channels = if kind == 6 { 4 } else { 3 }
  var rows = gzip.decompress(image_data(png), format: :zlib) catch e { panic("it's damaged: {e}") }
  expect rows.size == height * (1 + width * channels)
  unfilter(edit rows, 1 + width * channels, channels)
  Picture { width, height, channels, rows }
}

pub fn Picture.color_at(self, x: Int, y: Int) -> TestColor {
  at = y * (1 + @width * @channels) + 1 + x * @channels
  alpha = if @channels == 4 { @rows[at + 3] } else { 255 }
  TestColor { r: @rows[at], g: @rows[at + 1], b: @rows[at + 2], a: alpha }
}

fn number_at(png: [u8], at: Int) -> Int { png.be32(at) else panic("it's cut short") }

// A chunk is its size, its name, its contents and a checksum.
fn image_data(png: [u8]) -> List<u8> {
  var joined = List<u8>(), at = 8
  while at < png.size {
    size = number_at(png, at)
    if png[at + 4..at + 8] == "IDAT".bytes { joined.extend(png[at + 8..at + 8 + size]) }
    at += 12 + size
  }

  joined
}

// Each byte was saved as its difference from a guess, made from the bytes to its left and above.
fn unfilter(edit rows: [u8], row_size: Int, channels: Int) {
  for y in 0..rows.size / row_size {
    start = y * row_size
    for at in start + 1..start + row_size {
      has_left = at > start + channels
      left = if has_left { Int(rows[at - channels]) } else { 0 }
      above = if y > 0 { Int(rows[at - row_size]) } else { 0 }
      corner = if has_left and y > 0 { Int(rows[at - row_size - channels]) } else { 0 }
      rows[at] = u8.wrap(Int(rows[at]) + guess(rows[start], left, above, corner))
    }
  }
}

fn guess(filter: u8, left: Int, above: Int, corner: Int) -> Int {
  match filter {
    0 => 0
    1 => left
    2 => above
    3 => (left + above) / 2
    4 => [left, above, corner].min_by(it => (left + above - corner - it).abs())
      else panic("there are three")
    else => panic("PNG has no filter {filter}")
  }
}
