// The canvas that the person draws on.
import browser
import ../paint/guides
import ../paint/painter { Painter }
import ../state/hand
import ../state/overlay
import ../state/playback
import ../state/studio

// A denser screen would cost more to paint than anyone could see.
const greatest_density = 2.0

// A browser wipes every canvas when its GPU is reset, so the stage then starts over with new ones.
var wipes = 0

// The pixel ratio can change with no change of size, as when the window moves to another screen.
var ratio_changes = 0

task count_ratio_changes {
  loop {
    _ = await window.match_media("(resolution: {window.device_pixel_ratio}dppx)").next_change()
    @ratio_changes += 1
  }
}

fn measure(canvas: HTMLCanvasElement) {
  box = canvas.get_bounding_client_rect()
  studio.resize(box.width, box.height)
}

fn keep_painted(canvas: HTMLCanvasElement) {
  measure(canvas)
  ResizeObserver(_ => measure(canvas)).observe(canvas)
  canvas.on_contextrestored(_ => @wipes += 1)
  var painter = Painter(canvas)
  loop {
    (shown, marked, changes) = (playback.current_scene, overlay.shown, @ratio_changes)
    is_complete = await painter.paint(shown, min(window.device_pixel_ratio, greatest_density))
    guides.paint(painter.sheet, shown.layout, marked)
    if is_complete {
      await until playback.current_scene != shown
        or overlay.shown != marked
        or @ratio_changes != changes
    }
  }
}

pub view Stage() {
  <canvas
    key={@wipes}
    role="img"
    aria-label="A kaleidoscope of {studio.cells.reflections.size} cells"
    on.mount={await keep_painted(element)}
    on.pointerdown={
      hand.press(event)
      overlay.point(event)
    }
    on.pointermove={
      hand.move(event)
      overlay.point(event)
    }
    on.pointerleave={overlay.leave(event)}
    on.pointerup={hand.release(event)}
    on.pointercancel={hand.release(event)}
  ></canvas>
}
