// The canvas that the person draws on.
import browser
import ../paint/guides
import ../paint/painter { Painter }
import ../state/hand
import ../state/overlay
import ../state/playback
import ../state/studio

// A denser screen would cost more to paint than anyone could see.
const greatest_density = 2.0

// A browser wipes every canvas when its GPU is reset, so the stage then starts over with new ones.
var wipes = 0

// The pixel ratio can change with no change of size, as when the window moves to another screen.
var pixel_ratio = window.device_pixel_ratio

task hear_pixel_ratio {
  restart on @pixel_ratio

  _ = await window.match_media("(resolution: {@pixel_ratio}dppx)").next_change()
  @pixel_ratio = window.device_pixel_ratio
}

// A browser doesn't always announce the change.
task check_pixel_ratio {
  loop {
    await sleep(500ms)
    @pixel_ratio = window.device_pixel_ratio
  }
}

fn measure(canvas: HTMLCanvasElement) {
  box = canvas.get_bounding_client_rect()
  studio.resize(box.width, box.height)
}

fn keep_painted(canvas: HTMLCanvasElement) {
  measure(canvas)
  ResizeObserver(_ => measure(canvas)).observe(canvas)
  canvas.on_contextrestored(_ => @wipes += 1)
  var painter = Painter(canvas)
  loop {
    (shown, marked, ratio) = (playback.current_scene, overlay.shown, @pixel_ratio)
    is_complete = await painter.paint(shown, min(ratio, greatest_density))
    guides.paint(painter.sheet, shown.layout, marked)
    if is_complete {
      await until playback.current_scene != shown
        or overlay.shown != marked
        or @pixel_ratio != ratio
    }
  }
}

pub view Stage() {
  <canvas
    key={@wipes}
    role="img"
    aria-label="A kaleidoscope of {studio.cells.reflections.size} cells"
    on.mount={await keep_painted(element)}
    on.pointerdown={
      hand.press(event)
      overlay.point(event)
    }
    on.pointermove={
      hand.move(event)
      overlay.point(event)
    }
    on.pointerleave={overlay.leave(event)}
    on.pointerup={hand.release(event)}
    on.pointercancel={hand.release(event)}
  ></canvas>
}
