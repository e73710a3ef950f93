import ./doodle

fn code_of(numbers: [Int]) -> Text {
  var bytes = List<u8>()
  for number in numbers { leb128.put_signed(edit bytes, number) }
  codec.base64_url(bytes)
}

// A wedge of 5 petals at 80%, whose mirror A has a delay of 12 and a tint of -30.
const header: List<Int> = [1, 5, 80, 12, -30, 0, 0, 0, 0, 0, 0]

test "any pattern reads back" (shape: Shape, zoom: Zoom, glazing: Glazing, marks: List<Mark>) {
  var drawing = Drawing()
  for mark in marks.sorted_by(mark => mark.frame) { drawing.add(mark) }
  pattern = Pattern { shape, zoom, glazing, drawing }
  expect decode(encode(pattern)) == pattern
}

test "a link of version 1 means what it always has" {
  pattern = decode(code_of(header + [2, 51, 100, -200, 7, 53, 5, 5, 1])) else panic("it's refused")
  expect pattern.shape == :wedge(5) and pattern.zoom == 80
  expect pattern.glazing == Glazing { a: Glass { delay: 12, tint: -30 } }
  pen = Pen { ink: :sky, brush: :bold }
  expect pattern.drawing.marks == [
    Mark { x: 100, y: -200, frame: 7, touch: :down, pen },
    Mark { x: 105, y: -195, frame: 8, touch: :up, pen },
  ]
}

test "a link that's cut short anywhere is refused" {
  code = encode(doodle.surprise(1))
  for size in 0..code.size { expect decode(code.first_bytes(size)) is none }
}

test "marks that go back in time or off the plane are refused" {
  expect decode(code_of(header + [2, 0, 0, 0, 5, 0, 0, 0, -1])) is none
  expect decode(code_of(header + [2, 0, 1, 0, 0, 0, Int.max_value(), 0, 0])) is none
  expect decode(code_of(header + [Int.max_value()])) is none
}

test "whatever is accepted is written the same way again" (rest: List<Int>, text: Text) {
  for code in [code_of(header + rest), code_of(rest)] {
    if decode(code) is some(pattern) { expect encode(pattern) == code }
  }

  _ = decode(text)
}

test "a link may have the 12,000 marks of a full drawing, and no more" {
  expect decode(code_of(header + [12_000] + List.filled(4 * 12_000, 0)))?.drawing.marks.size
    == 12_000
  expect decode(code_of(header + [12_001] + List.filled(4 * 12_001, 0))) is none
}
