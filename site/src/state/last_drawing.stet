// The last pattern that the person drew on, and that was then replaced. All tabs share it.
import widgets/toasts
import ./keeping
import ./recency
import ./studio
import ../pattern { Pattern, Work }
import ../pattern_code

pub const storage_key = "kaleidoscope.last"

var stored_code = ""

// A drawing that's kept here, but isn't in storage yet. It waits for as long as there's no room.
var unstored: Pattern? = none

// One warning is enough until some tab has stored a drawing.
var has_warned = false

live kept = @unstored else pattern_code.decode(@stored_code)
pub live can_bring_back = @kept is not none and @kept != studio.pattern

pub fn keep(replaced: Work) {
  if not replaced.is_drawn_on or replaced.pattern.drawing.is_empty() { return }
  read_storage()
  @unstored = replaced.pattern
}

// Gives up a drawing that's waiting to be stored, if a newer one is there and isn't showing.
pub fn prefer_newer() {
  read_storage()
  waiting = @unstored else return
  stored = pattern_code.decode(@stored_code) else return
  if stored != studio.pattern and recency.is_newer(stored, waiting) { @unstored = none }
}

pub fn has_newer_than(other: Pattern) -> Bool {
  @kept is some(kept) and kept != studio.pattern and recency.is_newer(kept, other)
}

pub fn bring_back() {
  read_storage()
  studio.bring_back(Work { pattern: @kept else return, is_drawn_on: true })
}

pub fn store() {
  read_storage()
  code = pattern_code.encode(@unstored else return)
  if Storage.set(:local, storage_key, code) {
    @stored_code = code
    stop_waiting()
  } else if not @has_warned {
    @has_warned = true
    toasts.show("This browser has no room to keep your last drawing over a reload.", kind: :warning)
  }
}

// Takes the drawing out of storage until the next `store`. Returns false if that made no room.
pub fn make_room() -> Bool {
  read_storage()
  if not keeping.free_room_of(storage_key) { return false }
  @unstored = @kept
  @stored_code = ""
  true
}

// What another tab has stored since the last look is newer than anything that's waiting here.
fn read_storage() {
  code = Storage.get(:local, storage_key) else ""
  if code != @stored_code and not code.is_empty() { stop_waiting() }
  @stored_code = code
}

fn stop_waiting() {
  @unstored = none
  @has_warned = false
}

// A tab that's frozen doesn't hear of storage, so it looks again when it's shown.
task follow_other_tabs {
  loop {
    read_storage()
    await Window.wait_for(["storage", "visibilitychange"])
  }
}
