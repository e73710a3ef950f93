// The bar that plays, pauses and scrubs the ripple.
import icons
import ./icon_button { IconButton }
import ../state/playback
import ../state/studio

pub view Transport() {
  live is_empty = studio.pattern.drawing.is_empty()

  <div class="floating transport" role="group" aria-label="Playback">
    <IconButton
      label="Replay"
      icon={icons.rotate_ccw}
      disabled={@is_empty}
      on.click={playback.replay()}
    />
    <IconButton
      label={if playback.is_playing { "Pause" } else { "Play" }}
      icon={if playback.is_playing { icons.pause } else { icons.play }}
      disabled={@is_empty}
      on.click={playback.play_or_pause()}
    />
    <input
      type="range"
      aria-label="Frame"
      min="0"
      max={playback.last_frame}
      value={playback.frame}
      disabled={@is_empty}
      on.input={playback.seek(value)}
    />
    <span class="counter">"{playback.frame} / {playback.last_frame}"</span>
    <IconButton
      label="Loop"
      icon={icons.repeat}
      aria-pressed={playback.is_looping}
      on.click={playback.toggle_loop()}
    />
  </div>
}
