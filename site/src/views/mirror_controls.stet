import ./slider { Slider }
import ../rules/mirror { Delay, Mirror, Tint, frames_per_second }
import ../state/playback
import ../state/studio
import ../words

pub view MirrorControls() {
  <section aria-labelledby="mirrors-title">
    <h2 id="mirrors-title">"Mirrors " <small>"Each bounce adds its delay and tint."</small></h2>
    for mirror in studio.shape.mirrors() { <MirrorRow mirror={mirror}/> }
  </section>
}

view MirrorRow(mirror: Mirror) {
  live glass = studio.glazing.glass(mirror)

  <div class="mirror" style.--hue={studio.pen.ink.hue}>
    <span class="letter" class.slow={@glass.delay > 0} aria-hidden="true">{mirror.letter}</span>
    <Slider
      label="Delay"
      name="Delay of mirror {mirror.letter}"
      min="0"
      max={frames_per_second}
      number={@glass.delay}
      reading={words.frames(@glass.delay)}
      on.slide={if Delay.of(value) is some(delay) { studio.set_delay(mirror, delay) }}
      on.settle={playback.preview()}
    />
    <Slider
      label="Tint"
      name="Tint of mirror {mirror.letter}"
      class="tint"
      min="-90"
      max="90"
      step="5"
      number={@glass.tint}
      reading={words.degrees(@glass.tint)}
      on.slide={if Tint.of(value) is some(tint) { studio.set_tint(mirror, tint) }}
    />
  </div>
}
