// Passes a pattern to others in a link, and opens theirs.
import browser
import widgets/toasts
import ./address
import ./keeping
import ./playback
import ./studio
import ../pattern_code

task open_link {
  // A link opens over the remembered pattern, so that Undo goes back to that.
  run while keeping.has_restored
  restart on address.code

  if not address.has_opened_link() { return }
  shared = pattern_code.decode(address.code) else {
    toasts.show("That link is damaged or cut short, so its pattern can't be shown.", kind: :error)
    return
  }

  if shared != studio.pattern { studio.look_at(shared) }
  playback.introduce()
}

// A link that's only looked at isn't stored. So it's in the address, however it came to show, and
// a reload shows it again.
task show_link {
  run while studio.is_only_looking
  restart on studio.pattern

  address.show(pattern_code.encode(studio.pattern))
}

pub action copy_link() {
  skip if running

  code = pattern_code.encode(studio.pattern)
  if await Clipboard.write("{window.location.href.cut('#').0}#{code}") {
    toasts.show("Link copied. It replays this pattern for whoever opens it.", kind: :success)
  } else {
    address.show(code)
    toasts.show("This browser wouldn't copy the link, so it's in the address bar.")
  }
}
