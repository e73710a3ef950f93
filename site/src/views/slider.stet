// A labeled slider. `on.slide` hears each step of a drag, and `on.settle` hears its end.
pub view Slider(
  label: Str,
  name: Str,
  number: Int,
  reading: Str,
  on.slide: Int,
  on.settle,
  ...input,
) {
  <div class="slider">
    <span aria-hidden="true">{label}</span>
    <input
      type="range"
      aria-label={name}
      aria-valuetext={reading}
      value={number}
      on.input={on.slide(value)}
      on.change={on.settle()}
      ...
    />
    <span class="reading" aria-hidden="true">{reading}</span>
  </div>
}
