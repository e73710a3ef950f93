// How far the movie has got, and the way to stop it.
import ../state/filming

pub view MovieProgress() {
  <div class="movie-progress">
    <div>
      <span aria-hidden="true">"Making movie… {filming.percent_done}%"</span>
      <progress aria-label="Making movie" max="100" value={filming.percent_done}></progress>
    </div>
    <button class="small" on.click={filming.cancel()}>"Cancel"</button>
  </div>
}
