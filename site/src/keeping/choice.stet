// Which drawing is kept as Last drawing when a tab stores a change, and which is offered back.
//
// Up to three drawings compete for that one place. They come to it in this order:
//   1. the last drawing that's in storage;
//   2. the one that this tab has replaced, which studio.stet names;
//   3. the remembered one that the change overwrites, if this tab didn't start from it.
// Each takes the place from the one before. But when a tab that's out of date replaces its pattern,
// that order says nothing of their ages, so a newer drawing keeps the place.
import ./recency { Recency }
import ../pattern { Pattern, Work }

// The pattern that a tab last loaded, looked at as a link or tried to store, and what storage had
// of it. A link has nothing there.
pub data Baseline { pattern: Pattern, stored: Work? = none }

// What a tab finds before it writes anything. The first two are what storage has.
pub data Found {
  present: Work?,
  last: Pattern?,
  // The drawing that this tab has replaced, just now or while there was no room to store it.
  replaced: Pattern?,
  // The order shows that another tab has stored something since this one did.
  has_news: Bool,
}

pub data Change {
  from: Baseline,
  to: Work,
  // A stroke, an erasure or a setting made it, so it replaced no pattern in this tab.
  is_edit: Bool,
  found: Found,
  // It's false if there was no room, so that the remembered pattern is still there.
  is_stored: Bool,
}

// Gives the drawing that takes the stored last drawing's place, or none if that one stays.
pub fn Change.new_last_drawing(self, recency: Recency) -> Pattern? {
  first = if @takes_place(@found.replaced, @found.last, recency) { @found.replaced } else { none }
  overwritten = @overwritten_drawing()
  if @takes_place(overwritten, first else @found.last, recency) { overwritten } else { first }
}

fn Change.takes_place(self, comer: Pattern?, holder: Pattern?, recency: Recency) -> Bool {
  rival = comer else return false
  held = holder else return true
  if @is_edit or not @is_out_of_date() { return true }

  // A drawing that's showing is safe as the remembered pattern, so it has no need of the place.
  held == @to.pattern or not recency.is_newer(held, rival)
}

// An older page's tab leaves no news, so the remembered pattern is compared too.
fn Change.is_out_of_date(self) -> Bool {
  @found.has_news or (@from.stored is not none and @found.present != @from.stored)
}

fn Change.overwritten_drawing(self) -> Pattern? {
  other = try @found.present
  if not @is_stored or other == @from.stored or other == @to or not other.is_own_drawing() {
    return none
  }

  other.pattern
}

// A change to a link, or in a tab that's out of date, overwrites some other pattern, which Undo may
// never have had. That's offered back, whether or not it's kept or was drawn on.
pub fn Change.to_offer_back(self) -> Work? {
  other = try @found.present
  is_other = other.pattern != @from.pattern and other.pattern != @to.pattern
  if @is_stored and is_other and not other.pattern.drawing.is_empty() { other } else { none }
}
