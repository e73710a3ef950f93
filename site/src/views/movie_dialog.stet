// Where a movie's format is chosen.
import browser
import widgets/dialog
import ../movie/movie { Format, Movie }
import ../paint/painter { Painter }
import ../state/filming
import ../words

// The still has this many pixels across each of the movie's.
const still_density = 0.5

pub view MovieDialog(offered: Movie) {
  <dialog.Dialog class="movie" aria-labelledby="movie-title" on.close={filming.withdraw()}>
    <h2 id="movie-title">"Save the ripple as a movie"</h2>
    <form on.submit={filming.start()}>
      <div role="radiogroup" aria-label="Format">
        for format in Format.all {
          <label>
            <input
              type="radio"
              name="format"
              autofocus={filming.format == format}
              checked={filming.format == format}
              on.change={filming.choose(format)}
            />
            <span>"{format.label} " <small>{words.pixels(format)}</small></span>
          </label>
        }
      </div>
      <Still key={offered.format}/>
      <p role="status">{words.length(offered.timing)}</p>
      if filming.is_refused {
        <p class="alert warning" role="alert">
          "This browser can't make an H.264 movie in this format. You can still save a picture."
        </p>
      }
      <footer>
        <button type="button" on.click={filming.withdraw()}>"Close"</button>
        <button class="primary" disabled={filming.is_refused}>"Make movie"</button>
      </footer>
    </form>
  </dialog.Dialog>
}

view Still() {
  // A browser wipes every canvas when its GPU is reset. This is the canvas's key, so each wipe
  // makes a new one, which is painted from the start.
  var wipes = 0

  fn keep_painted(canvas: HTMLCanvasElement) {
    canvas.on_contextrestored(_ => @wipes += 1)
    var painter = Painter(canvas)
    while filming.offered is some(shown) {
      if await painter.paint(shown.ending(), still_density) { await until filming.offered != shown }
    }
  }

  <canvas
    key={@wipes}
    role="img"
    aria-label="How the movie ends"
    on.mount={await keep_painted(element)}
  ></canvas>
}
