// Keeps the pattern over a reload.
import crc
import widgets/toasts
import ./address
import ./hand
import ./last_drawing
import ./recency
import ./studio
import ../pattern { Pattern, Work }
import ../pattern_code

pub const storage_key = "kaleidoscope"

// This has the stored code's checksum if the person hasn't drawn on that pattern. So one that an
// older page stored counts as drawn on.
const undrawn_key = "kaleidoscope.undrawn"

// The pattern that a tab last loaded, looked at as a link or tried to store, and what storage had
// of it. A link has nothing there.
data Baseline { pattern: Pattern, stored: Work? = none }

// Only a change from this is stored.
var baseline = Baseline { pattern: Pattern {} }

pub var has_restored = false

// One warning is enough until storing works again.
var has_warned = false

pub fn checksum(code: Str) -> Text { "{crc.crc32(0, code)}" }

fn read_stored() -> Work? {
  code = try Storage.get(:local, storage_key)
  pattern = try pattern_code.decode(code)
  is_undrawn = pattern.drawing.is_empty() or Storage.get(:local, undrawn_key) == checksum(code)
  Work { pattern, is_drawn_on: not is_undrawn }
}

// If there's no room, this puts back what was there.
fn write_stored(work: Work) -> Bool {
  (old_code, old_undrawn) = (Storage.get(:local, storage_key), Storage.get(:local, undrawn_key))
  code = pattern_code.encode(work.pattern)
  is_undrawn = not work.is_drawn_on and not work.pattern.drawing.is_empty()
  if write_keys(code, if is_undrawn { checksum(code) } else { none }) {
    if studio.is_edited { recency.note_change(code) }
    return true
  }

  _ = write_keys(old_code, old_undrawn)
  false
}

fn write_keys(code: Str?, undrawn: Str?) -> Bool {
  _ = free_room_of(undrawn_key)
  Storage.set(:local, storage_key, code) and Storage.set(:local, undrawn_key, undrawn)
}

// Removes a key, unless the browser is refusing every write, and so would never take it back.
pub fn free_room_of(key: Str) -> Bool {
  Storage.get(:local, key) is not none
    and Storage.set(:local, key, "")
    and Storage.set(:local, key, none)
}

task restore {
  _ = recency.catch_up()
  stored = read_stored()
  if stored is some(first) { studio.begin_with(first) }
  @baseline = Baseline { pattern: studio.pattern, stored }
  @has_restored = true
}

task store_changes {
  run while not hand.is_drawing
  restart on studio.pattern

  // Looking at a friend's link is no change, so it doesn't replace the person's own pattern.
  if studio.is_only_looking { @baseline = Baseline { pattern: studio.pattern } }
  if studio.pattern != @baseline.pattern { store(studio.work()) } else { last_drawing.store() }
}

fn store(work: Work) {
  before = replace(edit @baseline.pattern, work.pattern)
  overwritten = read_stored()
  is_out_of_date =
    recency.catch_up() or (@baseline.stored is not none and overwritten != @baseline.stored)

  // The address would bring the link's pattern back at the next reload.
  address.clear()

  // Replacing the pattern of a tab that's out of date leaves up to three drawings for one place:
  // this tab's, the remembered one and the last. The newest is kept.
  keeps_newest = is_out_of_date and not studio.is_edited
  if keeps_newest { last_drawing.prefer_newer() }
  recency.make_room()

  // If there's no room for both, this pattern comes before the last drawing.
  if write_stored(work) or (last_drawing.make_room() and write_stored(work)) {
    @has_warned = false
    own = replace(edit @baseline.stored, work)
    if overwritten is some(other) {
      gives_way = keeps_newest and last_drawing.has_newer_than(other.pattern)
      if other != own and other != work and not gives_way { last_drawing.keep(other) }
      if other.pattern != before and other.pattern != work.pattern { offer_back(other) }
    }
  } else if not @has_warned {
    @has_warned = true
    toasts.show(
      "This browser won't remember the pattern. Copy its link to keep it.",
      kind: :warning,
    )
  }

  last_drawing.store()
  recency.store()
}

// A change to a link's pattern, or in a tab that's out of date, overwrites some other pattern,
// which Undo may never have had. This may be its last copy, so the offer stays until it's answered.
action offer_back(overwritten: Work) {
  overlap if running

  if overwritten.pattern.drawing.is_empty() { return }
  notice = "This has replaced the pattern that your browser remembered."
  if await toasts.show_with_button(notice, "Bring it back", duration: 0s) {
    studio.bring_back(overwritten)
  }
}
