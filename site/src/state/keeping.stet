// Keeps the pattern over a reload, and passes it to others in a link.
import browser
import router
import widgets/toasts
import ./hand
import ./playback
import ./studio
import ../pattern { Pattern }
import ../pattern_code

const storage_key = "kaleidoscope"

// What was last loaded or stored. Only a change from this is stored, so looking at a friend's link
// doesn't replace the person's own pattern.
var unchanged: Pattern? = none
var has_warned = false

// A code that the page itself has just put in the address, which isn't a link being opened.
var code_to_copy: Text? = none

live link_code = code_in(router.url)

fn code_in(address: Str) -> Text { address.cut('#').1 else "" }

fn read_stored() -> Pattern? { pattern_code.decode(try Storage.get(:local, storage_key)) }

task restore {
  if read_stored() is some(stored) { studio.begin_with(stored) }
  @unchanged = studio.pattern
}

task open_link {
  restart on @link_code

  is_for_copying = replace(edit @code_to_copy, none) == @link_code
  if @link_code.is_empty() or is_for_copying { return }
  shared = pattern_code.decode(@link_code) else {
    toasts.show("That link is damaged or cut short, so its pattern can't be shown.", kind: :error)
    return
  }

  if shared != studio.pattern {
    @unchanged = shared
    studio.replace_with(shared)
  }

  playback.introduce()
}

task store_changes {
  run while not hand.is_drawing
  restart on studio.pattern

  if @unchanged == studio.pattern { return }
  before = replace(edit @unchanged, studio.pattern)
  overwritten = read_stored()

  // The address would bring the link's pattern back at the next reload.
  if not @link_code.is_empty() { router.replace("#") }
  is_stored = Storage.set(:local, storage_key, pattern_code.encode(studio.pattern))
  if not is_stored and not @has_warned {
    @has_warned = true
    toasts.show(
      "This browser won't remember the pattern. Copy its link to keep it.",
      kind: :warning,
    )
  }

  if is_stored and overwritten is some(other) and other != before and other != studio.pattern {
    offer_back(other)
  }
}

// A change to a link's pattern, or in a tab that's out of date, overwrites some other pattern,
// which Undo may never have had. This may be its last copy, so the offer stays until it's answered.
action offer_back(overwritten: Pattern) {
  overlap if running

  if overwritten.drawing.is_empty() { return }
  notice = "This has replaced the pattern that your browser remembered."
  if await toasts.show_with_button(notice, "Bring it back", duration: 0s) {
    studio.replace_with(overwritten)
    playback.preview()
  }
}

pub action copy_link() {
  skip if running

  code = pattern_code.encode(studio.pattern)
  if await Clipboard.write("{window.location.href.cut('#').0}#{code}") {
    toasts.show("Link copied. It replays this pattern for whoever opens it.", kind: :success)
  } else {
    @code_to_copy = code
    router.replace("#{code}")
    toasts.show("This browser wouldn't copy the link, so it's in the address bar.")
  }
}
