// Writes a pattern as text that fits in a link. It's a row of small numbers, in base64: the
// version, the kaleidoscope, the count of marks, and then how each mark differs from the one
// before.
import codec
import crc
import leb128
import ./geometry/layout { Zoom }
import ./pattern { Pattern }
import ./rules/cell { Petals, Shape }
import ./rules/drawing { Brush, Coordinate, Drawing, Frame, Ink, Mark, Pen, Touch }
import ./rules/mirror { Delay, Glass, Glazing, Mirror, Tint }

// Old links have to keep working, so a change to the format, or to the order of the inks, brushes
// or touches, needs a new version.
const version = 1

const origin = Mark { x: 0, y: 0, frame: 0, touch: :up, pen: Pen {} }

pub fn encode(pattern: Pattern) -> Text {
  var numbers: List<Int> = [version, shape_number(pattern.shape), pattern.zoom]
  for mirror in Mirror.all {
    glass = pattern.glazing.glass(mirror)
    numbers.extend([glass.delay, glass.tint])
  }

  numbers.push(pattern.drawing.marks.size)
  var before = origin
  for mark in pattern.drawing.marks {
    numbers.extend([
      style_number(mark),
      mark.x - before.x,
      mark.y - before.y,
      mark.frame - before.frame,
    ])
    before = mark
  }

  var bytes = List<u8>()
  for number in numbers { leb128.put_signed(edit bytes, number) }
  codec.base64_url(bytes)
}

// A short name for a code, by which storage can refer to it.
pub fn checksum(code: Str) -> Text { "{crc.crc32(0, code)}" }

// A wedge is written as its count of petals, which is never 0 or 1.
fn shape_number(shape: Shape) -> Int {
  match shape {
    :triangle => 0
    :square => 1
    :wedge(petals) => petals
  }
}

fn style_number(mark: Mark) -> Int {
  (Int(mark.pen.ink) * Brush.all.size + Int(mark.pen.brush)) * Touch.all.size + Int(mark.touch)
}

// Gives none for text that's cut short, or has anything in it that no pattern could.
pub fn decode(code: Str) -> Pattern? {
  var reader = Reader { bytes: try codec.from_base64_exact(code, codec.base64_url_safe) }
  if reader.number() != version { return none }
  shape = try reader.shape()
  zoom = try Zoom.of(try reader.number())
  var glazing = Glazing {}
  for mirror in Mirror.all { glazing.glass(mirror) = try reader.glass() }
  drawing = try reader.drawing()
  if reader.at < reader.bytes.size { return none }
  Pattern { shape, zoom, glazing, drawing }
}

type Reader { bytes: List<u8>, at: Int = 0 }

fn Reader.number(edit self) -> Int? { leb128.read_signed(@bytes, edit @at) }

fn Reader.number_after(edit self, before: Int) -> Int? { before.checked_add(try @number()) }

fn Reader.shape(edit self) -> Shape? {
  match try @number() {
    0 => :triangle
    1 => :square
    petals => :wedge(try Petals.of(petals))
  }
}

fn Reader.glass(edit self) -> Glass? {
  delay = try Delay.of(try @number())
  Glass { delay, tint: try Tint.of(try @number()) }
}

fn Reader.drawing(edit self) -> Drawing? {
  var drawing = Drawing()
  var mark = origin
  for _ in 0..try Size.of(try @number()) {
    mark = try @mark_after(mark)
    if not drawing.add(mark) { return none }
  }

  drawing
}

fn Reader.mark_after(edit self, before: Mark) -> Mark? {
  style = try Size.of(try @number())
  pen_number = style / Touch.all.size
  ink = try Ink.all.get(pen_number / Brush.all.size)
  x = try Coordinate.of(try @number_after(before.x))
  y = try Coordinate.of(try @number_after(before.y))
  frame = try Frame.of(try @number_after(before.frame))
  pen = Pen { ink, brush: Brush.all[pen_number % Brush.all.size] }
  Mark { x, y, frame, touch: Touch.all[style % Touch.all.size], pen }
}
