fn mark_at(frame: Frame) -> Mark { Mark { x: 0, y: 0, frame, touch: :move, pen: Pen {} } }

fn drawn_at(frames: [Frame]) -> Drawing {
  var drawing = Drawing()
  for frame in frames { drawing.add(mark_at(frame)) }
  drawing
}

test "a copy shows each mark exactly its delay after it was drawn" {
  drawing = drawn_at([0, 3, 3, 8])
  shown = [9, 10, 12, 13, 17, 18].map(frame => drawing.count_shown(frame, 10))
  expect shown == [0, 1, 1, 3, 3, 4]
}

test "the copies have caught up when the slowest has the last mark" {
  expect drawn_at([0, 8]).caught_up_at([0, 30, 12]) == 38
  expect drawn_at([]).caught_up_at([]) == 0
}

test "a mark from the past is refused" {
  expect drawn_at([5, 4, 6]).marks.map(mark => mark.frame) == [5, 6]
}

test "a full drawing takes no more marks" {
  var drawing = drawn_at(List.filled(max_marks, 1))
  expect drawing.is_full() and not drawing.add(mark_at(2))
}

test "a drawing holds 12,000 marks" { expect drawn_at(List.filled(12_001, 1)).marks.size == 12_000 }
