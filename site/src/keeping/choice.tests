import ./local_storage { Codes }
import ../pattern_code
import ../rules/drawing { Drawing, Mark, Pen }

// The higher its number, the newer a drawing is.
type Number = Int where 1 <= it <= 3

fn drawn(number: Number) -> Work {
  var drawing = Drawing()
  drawing.add(Mark { x: number, y: 0, frame: 0, touch: :down, pen: Pen {} })
  Work { pattern: Pattern { drawing }, is_drawn_on: true }
}

fn ages() -> Recency {
  var known = Recency()
  for number in 1..=3 {
    present = pattern_code.encode(drawn(number).pattern)
    _ = known.note_store(Codes { last: none, present }, true)
  }

  known
}

// A tab clears its own drawing, and finds the other two in storage.
fn clearing(own: Number, present: Number, last: Number) -> Change {
  Change {
    from: Baseline { pattern: drawn(own).pattern, stored: drawn(own) },
    to: Work { pattern: Pattern {} },
    is_edit: false,
    found: Found {
      present: drawn(present),
      last: drawn(last).pattern,
      replaced: drawn(own).pattern,
      has_news: false,
    },
    is_stored: true,
  }
}

fn kept_by(change: Change) -> Pattern? { change.new_last_drawing(ages()) else change.found.last }

test "a tab that's up to date keeps the drawing that it clears, however old" {
  change = clearing(1, 1, 3)
  expect kept_by(change) == drawn(1).pattern and change.to_offer_back() is none
}

test "a tab that's out of date keeps the newest of three, and offers the remembered one" {
  (own, present, last) = each((1, 2, 3), (1, 3, 2), (2, 1, 3), (2, 3, 1), (3, 1, 2), (3, 2, 1))
  change = clearing(own, present, last)
  expect kept_by(change) == drawn(3).pattern and change.to_offer_back() == drawn(present)
}

test "an edit keeps the drawing that it overwrites, however old" {
  var change = Change { ..clearing(2, 1, 3), is_edit: true }
  change.found.replaced = none
  expect kept_by(change) == drawn(1).pattern
}

test "the newest drawing doesn't keep the place if it's the one that comes to show" {
  expect kept_by(Change { ..clearing(2, 1, 3), to: drawn(3) }) == drawn(2).pattern
}

test "a remembered drawing that's still there, for lack of room, is neither kept nor offered" {
  change = Change { ..clearing(2, 3, 1), is_stored: false }
  expect kept_by(change) == drawn(2).pattern and change.to_offer_back() is none
}
