// Offers the ripple as a movie.
import ./studio
import ../movie/movie { Format, Movie }

pub var format = Format.square
var is_choosing = false

// The movie that the dialog describes, while that's open.
pub live offered: Movie? = if @is_choosing { Movie.of(studio.pattern, @format) } else { none }

pub fn offer() { @is_choosing = true }

pub fn withdraw() { @is_choosing = false }

pub fn choose(chosen: Format) { @format = chosen }

// An empty drawing has no movie, and its next stroke mustn't bring up the dialog.
task withdraw_when_empty {
  run while @is_choosing and @offered is none

  withdraw()
}
