fn mark_at(frame: Frame) -> Mark { Mark { x: 0, y: 0, frame, touch: :move, pen: Pen {} } }

fn drawn_at(frames: [Frame]) -> Drawing {
  var drawing = Drawing()
  for frame in frames { drawing.add(mark_at(frame)) }
  drawing
}

test "a copy shows each mark exactly its delay after it was drawn" {
  drawing = drawn_at([0, 3, 3, 8])
  shown = [9, 10, 12, 13, 17, 18].map(frame => drawing.count_shown(frame, 10))
  expect shown == [0, 1, 1, 3, 3, 4]
}

test "the copies have caught up when the slowest has the last mark" {
  expect drawn_at([0, 8]).caught_up_at([0, 30, 12]) == 38
  expect drawn_at([]).caught_up_at([]) == 0
}

test "a mark from the past is refused" {
  expect drawn_at([5, 4, 6]).marks.map(mark => mark.frame) == [5, 6]
}

test "a full drawing takes no more marks" {
  var drawing = drawn_at(List.filled(max_marks, 1))
  expect drawing.is_full() and not drawing.add(mark_at(2))
}

test "a drawing holds 12,000 marks" { expect drawn_at(List.filled(12_001, 1)).marks.size == 12_000 }

// Each mark has a place of its own.
fn drawn_with(steps: [(Ink, Touch, Frame)]) -> Drawing {
  var drawing = Drawing()
  for x, (ink, touch, frame) in steps {
    expect drawing.add(Mark { x, y: 0, frame, touch, pen: Pen { ink, brush: Brush.all[x % 3] } })
  }

  drawing
}

test "the mark after those that are erased takes the frame of the first of them" {
  drawing = drawn_with([
    (:rose, :down, 5),
    (:rose, :up, 9),
    (:gold, :down, 40),
    (:rose, :down, 100),
    (:sky, :down, 130),
    (:sky, :up, 137),
  ])

  timing = [Ink.rose, Ink.gold, Ink.sky].map(ink => drawing.without(ink).marks.map(it => it.frame))
  expect timing == [[5, 65, 72], [5, 9, 40, 70, 77], [5, 9, 40, 100]]
  expect drawing.without(:leaf) == drawing and Drawing().without(:leaf).is_empty()
}

test "erasing closes up the longest wait that a link can hold" {
  drawing = drawn_with([(:rose, :down, 0), (:sky, :down, max_frame), (:sky, :up, max_frame)])
  expect drawing.without(:rose).last_frame() == 0
}

test "what's left of a stroke in two inks is lines of their own, and none is a tap" {
  drawing = drawn_with([
    (:gold, :down, 0),
    (:gold, :move, 1),
    (:rose, :move, 2),
    (:rose, :move, 3),
    (:gold, :move, 4),
    (:gold, :up, 5),
  ])

  expect drawing.without(:rose).marks.map(mark => mark.touch) == [:down, :move, :down, :move]
  expect drawing.without(:gold).marks.map(mark => mark.touch) == [:down, :move]
}

// The ticket's words, one run of erased marks at a time.
fn slowly_erased(original: [Mark], ink: Ink) -> List<Mark> {
  var marks: List<Mark> = original
  while marks.find_where(mark => mark.pen.ink == ink) is some(at) {
    first_frame = copy marks[at].frame
    while marks.get(at)?.pen.ink == ink { _ = marks.remove(at) }
    if at == marks.size { break }
    gain = marks[at].frame - first_frame
    for edit mark in marks[at..] { mark.frame -= gain }
  }

  marks
}

// With only three inks, erased marks often come in runs.
type Choice = Int where 0 <= it < 3

test "erasing whole strokes agrees with a plain model" (strokes: List<(Choice, Choice, u8)>) {
  var steps = List<(Ink, Touch, Frame)>(), frame = 0
  for (ink, moves, pause) in strokes {
    for touch in [Touch.down] + List.filled(moves, Touch.move) + [Touch.up] {
      frame += if touch == :down { Int(pause) } else { moves }
      steps.push((Ink.all[ink], touch, frame))
    }
  }

  drawing = drawn_with(steps)
  for ink in Ink.all {
    expect drawing.without(ink).marks == slowly_erased(drawing.marks, ink)
  }
}
