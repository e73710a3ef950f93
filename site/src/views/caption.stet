// One line over the stage, which says what to do or what's under the pointer.
import ../state/overlay
import ../state/studio
import ../words

live message: Text? = if studio.pattern.drawing.is_full() {
  "The pen has run dry. Undo or clear to draw more."
} else if overlay.shown.traced is some(reflection) {
  words.route(reflection.route)
} else if overlay.shown.shows_delays {
  "Each number is a delay in frames. Point at a cell to see its route."
} else if studio.shows_sample {
  "Your turn. Draw between the mirrors."
} else if studio.pattern.drawing.is_empty() {
  "Draw between the mirrors."
} else {
  none
}

pub view Caption() {
  <div class="caption" role="status">
    if @message is some(text) { <p>{text}</p> }
  </div>
}
