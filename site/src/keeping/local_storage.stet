// All that the page stores. Old data has to keep opening, so no key or format here may change.
import ../pattern { Work }
import ../pattern_code { checksum }

// Each of these has a pattern's code.
const present_key = "kaleidoscope"
const last_key = "kaleidoscope.last"

// This has the present code's checksum if the person hasn't drawn on that pattern. So one that an
// older page stored counts as drawn on.
const undrawn_key = "kaleidoscope.undrawn"

// This has the two patterns' order, as recency.stet writes it.
const order_key = "kaleidoscope.turns"

pub data Codes { last: Text?, present: Text? }

pub fn read_codes() -> Codes {
  Codes { last: Storage.get(:local, last_key), present: Storage.get(:local, present_key) }
}

pub fn read_present() -> Work? {
  code = try Storage.get(:local, present_key)
  pattern = try pattern_code.decode(code)
  is_undrawn = pattern.drawing.is_empty() or Storage.get(:local, undrawn_key) == checksum(code)
  Work { pattern, is_drawn_on: not is_undrawn }
}

pub fn read_last() -> Text { Storage.get(:local, last_key) else "" }

pub fn read_order() -> Text { Storage.get(:local, order_key) else "" }

pub data Written { is_stored: Bool, has_removed_last: Bool = false }

// The present pattern comes first for room. So this removes the order, and the last drawing too if
// it has to. The caller then writes them again, the last drawing first.
pub fn write_present(work: Work) -> Written {
  _ = free_room_of(order_key)
  code = pattern_code.encode(work.pattern)
  is_undrawn = not work.is_drawn_on and not work.pattern.drawing.is_empty()
  undrawn: Text? = if is_undrawn { checksum(code) } else { none }
  if write_both_or_neither(code, undrawn) { return Written { is_stored: true } }
  if not free_room_of(last_key) { return Written { is_stored: false } }
  Written { is_stored: write_both_or_neither(code, undrawn), has_removed_last: true }
}

// Returns false if there's no room.
pub fn write_last(code: Str) -> Bool { Storage.set(:local, last_key, code) }

// The page can do without the order, so it's left out if there's no room.
pub fn write_order(order: Str) { _ = Storage.set(:local, order_key, order) }

fn write_both_or_neither(code: Str, undrawn: Str?) -> Bool {
  (old_code, old_undrawn) = (Storage.get(:local, present_key), Storage.get(:local, undrawn_key))
  if write_both(code, undrawn) { return true }
  _ = write_both(old_code, old_undrawn)
  false
}

fn write_both(code: Str?, undrawn: Str?) -> Bool {
  _ = free_room_of(undrawn_key)
  Storage.set(:local, present_key, code) and Storage.set(:local, undrawn_key, undrawn)
}

// Removes a key, unless the browser is refusing every write, and so would never take it back.
fn free_room_of(key: Str) -> Bool {
  Storage.get(:local, key) is not none
    and Storage.set(:local, key, "")
    and Storage.set(:local, key, none)
}
