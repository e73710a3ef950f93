// Turns marks into smooth paint. Each mark gives one dab, which depends on no later mark, so paint
// that's down never has to be taken back.
import ./folding
import ./vector { Edge, Vector }
import ../rules/drawing { Coordinate, Frame, Mark, Pen, Touch }

const steps_per_unit = 1000.0

// A curve is painted as straight pieces of about this length.
const piece_length = 0.02

// The width follows the pen's speed over this many marks.
const memory = 8

// At this speed, in units a frame, a line has half the width of its brush.
const brisk_speed = 0.05

// A short line inside the chamber.
pub data Dab { path: List<Vector>, width: F64, hue: Int, begins_stroke: Bool }

pub fn position(mark: Mark) -> Vector { Vector { x: F64(mark.x), y: F64(mark.y) } / steps_per_unit }

pub fn mark_at(point: Vector, frame: Frame, touch: Touch, pen: Pen) -> Mark {
  Mark { x: coordinate(point.x), y: coordinate(point.y), frame, touch, pen }
}

fn coordinate(units: F64) -> Coordinate {
  (units * steps_per_unit).round().to_int_clamped(-drawing.farthest, drawing.farthest)
}

pub fn dab_at(marks: [Mark], index: Int, mirrors: [Edge]) -> Dab {
  mark = marks[index]
  recent = end_of_stroke(marks[..=index])
  Dab {
    path: folding.fold(curve(recent), mirrors),
    width: mark.pen.brush.width * in_steps(weight(recent)),
    hue: mark.pen.ink.hue,
    begins_stroke: mark.touch == :down,
  }
}

// The last few marks, as far back as where the pen came down.
fn end_of_stroke(marks: [Mark]) -> [Mark] {
  recent = marks[max(marks.size - memory, 0)..]
  recent[recent.find_last_where(mark => mark.touch == :down) else 0..]
}

// The line runs through the points halfway between marks, and bends toward the marks themselves.
fn curve(recent: [Mark]) -> List<Vector> {
  [earlier, bend, latest] = [3, 2, 1].map(back => position(recent[max(recent.size - back, 0)]))
    else panic("there are three")
  from = earlier.toward(bend, 0.5)
  to = if recent[recent.size - 1].touch == :up { latest } else { bend.toward(latest, 0.5) }
  length = (bend - from).length() + (to - bend).length()
  pieces = (length / piece_length).ceil().to_int_clamped(1, 16)
  List.filled_by(pieces + 1, i => {
    share = F64(i) / F64(pieces)
    from.toward(bend, share).toward(bend.toward(to, share), share)
  })
}

// A stroke swells from a point, and thins where the hand is quick. A tap makes a round drop.
fn weight(recent: [Mark]) -> F64 {
  (first, last) = (recent[0], recent[recent.size - 1])
  if recent.size == 2 and last.touch == :up and position(first) == position(last) { return 2.5 }

  var distance = 0.0
  for i in 1..recent.size {
    distance += (position(recent[i]) - position(recent[i - 1])).length()
  }

  speed = distance / F64(max(last.frame - first.frame, 1))
  swell = 0.3 + 0.7 * F64(recent.size) / F64(memory)
  swell * max(1.0 / (1.0 + speed / brisk_speed), 0.4) * 1.25
}

// Weights come in steps too small to see, so that a run of dabs can be painted as one line.
fn in_steps(weight: F64) -> F64 { (weight * 16.0).round() / 16.0 }
