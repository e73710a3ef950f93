import ./slider { Slider }
import ../geometry/layout { Zoom }
import ../rules/cell { Petals, Shape }
import ../state/playback
import ../state/studio

pub view ShapePicker() {
  // The wedge keeps its petals while another shape is tried.
  var last_petals: Petals = 8

  fn choose(shape: Shape) {
    if studio.shape is :wedge(petals) { @last_petals = petals }
    studio.set_shape(shape)
    playback.preview()
  }

  <section aria-labelledby="shape-title">
    <h2 id="shape-title">"Shape"</h2>
    <div class="shapes">
      <ShapeButton
        label="Wedge"
        outline="M6 3 12 21 18 3"
        is_chosen={studio.shape is :wedge(_)}
        on.choose={choose(:wedge(@last_petals))}
      />
      <ShapeButton
        label="Triangle"
        outline="M3 20 12 4 21 20Z"
        is_chosen={studio.shape == :triangle}
        on.choose={choose(:triangle)}
      />
      <ShapeButton
        label="Square"
        outline="M4 4H20V20H4Z"
        is_chosen={studio.shape == :square}
        on.choose={choose(:square)}
      />
    </div>
    <Slider
      label="Size"
      name="Size"
      min="40"
      max="200"
      step="5"
      number={studio.pattern.zoom}
      reading="{studio.pattern.zoom}%"
      on.slide={if Zoom.of(value) is some(zoom) { studio.set_zoom(zoom) }}
    />
    if studio.shape is :wedge(petals) {
      <Slider
        label="Petals"
        name="Petals"
        min="2"
        max="16"
        number={petals}
        reading="{petals}"
        on.slide={if Petals.of(value) is some(count) { studio.set_petals(count) }}
        on.settle={playback.preview()}
      />
    }
  </section>
}

view ShapeButton(label: Str, outline: Str, is_chosen: Bool, on.choose) {
  <button aria-pressed={is_chosen} on.click={if not is_chosen { on.choose() }}>
    <svg viewBox="0 0 24 24" aria-hidden="true"><path d={outline}/></svg>
    {label}
  </button>
}
