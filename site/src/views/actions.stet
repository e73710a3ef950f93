import icons { Icon }
import ../state/filming
import ../state/links
import ../state/saving
import ../state/studio

pub view Actions() {
  live is_empty = studio.pattern.drawing.is_empty()

  <footer>
    <button on.click={studio.surprise()}>
      <Icon name={icons.sparkles}/>"Surprise me"
    </button>
    <button disabled={@is_empty} on.click={links.copy_link()}>
      <Icon name={icons.link}/>"Copy link"
    </button>
    <button
      class="primary"
      disabled={@is_empty}
      aria-busy={saving.save_picture.running}
      on.click={saving.save_picture()}
    >
      <Icon name={icons.download}/>"Save picture"
    </button>
    <button
      class="primary"
      disabled={@is_empty}
      aria-busy={filming.is_making}
      on.click={filming.offer()}
    >
      <Icon name={icons.film}/>"Save movie"
    </button>
  </footer>
}
