// Offers the ripple as a movie, and saves it.
import tasks
import widgets/toasts
import ./studio
import ../movie/camera
import ../movie/encoder
import ../movie/movie { Format, Movie }

pub var format = Format.square
var is_choosing = false

// Whether the browser has said that it can't make the movie on offer.
pub var is_refused = false

// The movie that's being made. It has its own copy of the pattern.
var making: Movie? = none
pub live is_making = @making is not none
pub var percent_done = 0

// The movie that the dialog describes, while that's open.
pub live offered: Movie? = if @is_choosing { Movie.of(studio.pattern, @format) } else { none }

pub fn offer() { @is_choosing = not @is_making }

pub fn withdraw() { @is_choosing = false }

pub fn choose(chosen: Format) { @format = chosen }

// An empty drawing has no movie, and its next stroke mustn't bring up the dialog.
task withdraw_when_empty {
  run while @is_choosing and @offered is none

  withdraw()
}

task ask_browser {
  run while @offered is some(asked)

  @is_refused = not await encoder.can_encode(asked)
}

pub fn start() {
  claim studio.showing == old studio.showing
  claim if old @making is none and @making is some(begun) { begun.is_of(studio.pattern, @format) }

  if not @is_making { @making = Movie.of(studio.pattern, @format) }
  withdraw()
}

pub fn cancel() { @making = none }

task save_movie {
  run while @making is some(chosen)

  @percent_done = 0
  report_failure.stop()

  // Even a panic has to end in a message, and make way for the next movie.
  is_saved = await tasks.isolated(
    () => await camera.save(chosen, percent => @percent_done = percent)
  ) catch _ {
    false
  }

  if not is_saved { report_failure() }
  @making = none
}

// The person may be in another tab, so this stays until it's answered or the next movie starts.
action report_failure() {
  restart if running

  notice = "This browser couldn't make the movie."
  if await toasts.show_with_button(notice, "Try again", kind: :error, duration: 0s) { offer() }
}
