import ./local_storage { Codes }
import ../doodle
import ../pattern_code

// The higher its number, the newer a drawing is.
fn drawing(number: Int) -> Work { Work { pattern: doodle.surprise(number), is_drawn_on: true } }

fn ages() -> Recency {
  var known = Recency()
  for number in 1..=3 {
    present = pattern_code.encode(drawing(number).pattern)
    _ = known.note_store(Codes { last: none, present }, true)
  }

  known
}

// A tab clears its own drawing, and finds the other two in storage.
fn clearing(own: Int, present: Int, last: Int) -> Change {
  Change {
    from: Baseline { pattern: drawing(own).pattern, stored: drawing(own) },
    to: Work { pattern: Pattern {} },
    is_edit: false,
    found: Found {
      present: drawing(present),
      last: drawing(last).pattern,
      replaced: drawing(own).pattern,
      has_news: false,
    },
    is_stored: true,
  }
}

fn kept_by(change: Change) -> Pattern? { change.new_last_drawing(ages()) else change.found.last }

test "a tab that's up to date keeps the drawing that it clears, however old" {
  change = clearing(1, 1, 3)
  expect kept_by(change) == drawing(1).pattern and change.to_offer_back() is none
}

test "a tab that's out of date keeps the newest of three, and offers the remembered one" {
  (own, present, last) = each((1, 2, 3), (1, 3, 2), (2, 1, 3), (2, 3, 1), (3, 1, 2), (3, 2, 1))
  change = clearing(own, present, last)
  expect kept_by(change) == drawing(3).pattern and change.to_offer_back() == drawing(present)
}

test "an edit keeps the drawing that it overwrites, however old" {
  var change = Change { ..clearing(2, 1, 3), is_edit: true }
  change.found.replaced = none
  expect kept_by(change) == drawing(1).pattern
}

test "the newest drawing doesn't keep the place if it's the one that comes to show" {
  expect kept_by(Change { ..clearing(2, 1, 3), to: drawing(3) }) == drawing(2).pattern
}

test "a remembered drawing that's still there, for lack of room, is neither kept nor offered" {
  change = Change { ..clearing(2, 3, 1), is_stored: false }
  expect kept_by(change) == drawing(2).pattern and change.to_offer_back() is none
}
