// The last pattern that the person drew on, and that was then replaced. All tabs share it.
import widgets/toasts
import ../keeping/local_storage
import ../pattern { Pattern, Work }
import ../pattern_code

// What storage had at the last look.
var stored_code = ""
pub live stored = pattern_code.decode(@stored_code)

// A drawing that's to take that one's place. It waits for as long as there's no room.
pub var waiting: Pattern? = none

pub live kept = @waiting else @stored

// One warning is enough until some tab has stored a drawing.
var has_warned = false

// It waits until the change that replaced it is stored, when choice.stet has the last word.
pub fn keep(replaced: Work) {
  if not replaced.is_own_drawing() { return }
  catch_up()
  @waiting = replaced.pattern
}

// With none, the drawing that's in storage stays.
pub fn settle_on(chosen: Pattern?) {
  @waiting = chosen
  store_waiting()
}

pub fn store_waiting() {
  catch_up()
  code = pattern_code.encode(@waiting else return)
  if local_storage.write_last(code) {
    @stored_code = code
    stop_waiting()
  } else if not @has_warned {
    @has_warned = true
    toasts.show("This browser has no room to keep your last drawing over a reload.", kind: :warning)
  }
}

// What another tab has stored since the last look is newer than anything that's waiting here.
pub fn catch_up() {
  code = local_storage.read_last()
  if code != @stored_code and not code.is_empty() { stop_waiting() }
  @stored_code = code
}

fn stop_waiting() {
  @waiting = none
  @has_warned = false
}

// A tab that's frozen doesn't hear of storage, so it looks again when it's shown.
task follow_other_tabs {
  loop {
    catch_up()
    await Window.wait_for(["storage", "visibilitychange"])
  }
}
