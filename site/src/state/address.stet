// The pattern's code in the address bar, after the "#".
import router

pub live code: Text = router.url.cut('#').1 else ""

// A code that the page itself has just put there.
var own_code: Text? = none

pub fn show(shown: Str) {
  if shown == @code { return }
  @own_code = shown
  router.replace("#{shown}")
}

pub fn clear() {
  if not @code.is_empty() { router.replace("#") }
}

// Ask once after each change of `code`. It's false if the change was the page's own.
pub fn has_opened_link() -> Bool {
  is_own = replace(edit @own_code, none) == @code
  not is_own and not @code.is_empty()
}
