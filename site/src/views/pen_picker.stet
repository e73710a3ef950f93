import icons { Icon }
import ../rules/drawing { Brush, Ink }
import ../state/studio

pub view PenPicker() {
  <section aria-labelledby="pen-title">
    <header>
      <h2 id="pen-title">"Pen"</h2>
      <div role="radiogroup" aria-label="Brush" style.--hue={studio.pen.ink.hue}>
        for brush in Brush.all {
          <input
            type="radio"
            name="brush"
            class="brush"
            aria-label={brush.label}
            data-tip={brush.label}
            style.--radius="{brush.width * 130.0}px"
            checked={studio.pen.brush == brush}
            on.change={studio.set_brush(brush)}
          />
        }
      </div>
    </header>
    <div role="radiogroup" aria-label="Ink">
      for ink in Ink.all {
        <input
          type="radio"
          name="ink"
          aria-label={ink.label}
          data-tip={ink.label}
          style.--hue={ink.hue}
          checked={studio.pen.ink == ink}
          on.change={studio.set_ink(ink)}
        />
      }
    </div>
    <button class="small" disabled={not studio.can_erase} on.click={studio.erase_ink()}>
      <Icon name={icons.eraser}/>"Erase this ink"
    </button>
  </section>
}
