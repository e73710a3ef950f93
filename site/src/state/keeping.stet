// Keeps the pattern and the last drawing over a reload. choice.stet says which drawing that is.
import widgets/toasts
import ./address
import ./hand
import ./last_drawing
import ./studio
import ../keeping/choice { Baseline, Change, Found }
import ../keeping/local_storage { Written }
import ../keeping/recency { Recency }
import ../pattern { Pattern, Work }

pub var has_restored = false

// Only a change from this is stored.
var baseline = Baseline { pattern: Pattern {} }
var ages = Recency()

// One warning is enough until storing works again.
var has_warned = false

task restore {
  _ = catch_up_on_ages()
  stored = local_storage.read_present()
  if stored is some(first) { studio.begin_with(first) }
  @baseline = Baseline { pattern: studio.pattern, stored }
  @has_restored = true
}

task store_changes {
  run while not hand.is_drawing
  restart on studio.pattern

  // Looking at a friend's link is no change, so it doesn't replace the person's own pattern.
  if studio.is_only_looking { @baseline = Baseline { pattern: studio.pattern } }
  if studio.pattern == @baseline.pattern { return last_drawing.store_waiting() }

  // The address would bring a link's pattern back at the next reload.
  address.clear()
  store(studio.work(), studio.is_edited)
}

// This looks before it overwrites anything. Then it writes the present pattern, the last drawing
// and their order, which is how they rank for room.
fn store(work: Work, is_edit: Bool) {
  found = look_at_storage()
  Written { is_stored, has_removed_last } = local_storage.write_present(work)
  change = Change { from: @baseline, to: work, is_edit, found, is_stored }
  @baseline.pattern = work.pattern
  if is_stored { @baseline.stored = work }
  warn_unless(is_stored)
  if change.to_offer_back() is some(overwritten) { offer_back(overwritten) }

  to_put_back = if has_removed_last { found.last } else { none }
  last_drawing.settle_on(change.new_last_drawing(@ages) else to_put_back)
  local_storage.write_order(@ages.note_store(local_storage.read_codes(), is_edit and is_stored))
}

fn look_at_storage() -> Found {
  last_drawing.catch_up()
  Found {
    present: local_storage.read_present(),
    last: last_drawing.stored,
    replaced: last_drawing.waiting,
    has_news: catch_up_on_ages(),
  }
}

fn catch_up_on_ages() -> Bool {
  @ages.catch_up(local_storage.read_order(), local_storage.read_codes())
}

fn warn_unless(is_stored: Bool) {
  if not is_stored and not @has_warned {
    toasts.show(
      "This browser won't remember the pattern. Copy its link to keep it.",
      kind: :warning,
    )
  }

  @has_warned = not is_stored
}

// This may be the pattern's last copy, so the offer stays until it's answered.
action offer_back(overwritten: Work) {
  overlap if running

  notice = "This has replaced the pattern that your browser remembered."
  if await toasts.show_with_button(notice, "Bring it back", duration: 0s) {
    studio.bring_back(overwritten)
  }
}
