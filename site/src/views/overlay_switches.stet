import ../state/overlay

pub view OverlaySwitches() {
  <div class="switches">
    <label>
      <input
        type="checkbox"
        role="switch"
        checked={overlay.shown.shows_mirrors}
        on.change={overlay.toggle_mirrors()}
      />
      "Show mirrors"
    </label>
    <label>
      <input
        type="checkbox"
        role="switch"
        checked={overlay.shown.shows_delays}
        on.change={overlay.toggle_delays()}
      />
      "Show delays"
    </label>
  </div>
}
