// Puts a scene's layers together on a canvas.
import browser
import ./colors
import ./ink_layer { InkLayer }
import ./scene { Scene }
import ./sheet { Sheet }
import ./sparks

// The glow is a small, blurred picture of the ink, with this many pixels to a unit of the plane.
const glow_scale = 40.0

// A long repaint shows what it has so far after this many batches of ink.
const batches_per_showing = 10

pub type Painter { pub readonly sheet: Sheet, ink: InkLayer, glow: Sheet }

pub fn Painter.new(canvas: HTMLCanvasElement) -> Painter {
  Painter { sheet: Sheet.on(canvas), ink: InkLayer(), glow: Sheet.offscreen() }
}

// The canvas keeps its last picture while the ink is repainted, so that it doesn't flicker. But if
// that takes long, this shows what there is so far, and returns false.
pub fn Painter.paint(edit self, scene: Scene, density: F64) -> Bool {
  claim if result { @ink.shows(scene) }

  var is_complete = false
  for _ in 0..batches_per_showing {
    is_complete = @ink.paint_batch(scene, density)
    if is_complete { break }
    await sleep(0ms)
  }

  @compose(scene, density)
  is_complete
}

// Paints one batch, for a canvas that nobody sees. Returns false if there's more to do.
pub fn Painter.paint_batch(edit self, scene: Scene, density: F64) -> Bool {
  claim if result { @ink.shows(scene) }

  if not @ink.paint_batch(scene, density) { return false }
  @compose(scene, density)
  true
}

// A browser wipes canvases when its GPU is reset, and painting on doesn't bring the ink back.
pub fn Painter.is_intact(self) -> Bool {
  @ink.sheet.is_intact() and @glow.is_intact() and @sheet.is_intact()
}

fn Painter.compose(self, scene: Scene, density: F64) {
  viewport = scene.layout.viewport

  @glow.reset(viewport, glow_scale / viewport.scale())
  @glow.context.filter = "blur(2px)"
  @glow.cover_with(@ink.sheet, 1.0, :source_over)

  @sheet.reset(viewport, density)
  paint_glass(@sheet, scene)
  @sheet.cover_with(@glow, 0.7, :lighter)
  @sheet.cover_with(@ink.sheet, 1.0, :source_over)
  sparks.paint(@sheet, scene, @ink.dabs)
}

// Each cell has its own tint, and lights up as the wave goes through it.
fn paint_glass(sheet: Sheet, scene: Scene) {
  sheet.flood(colors.night)
  for reflection in scene.layout.reflections {
    sheet.context.fill_style = colors.glass(reflection.route.tint, scene.freshness(reflection))
    sheet.begin_path(reflection.outline)
    sheet.context.fill()
  }
}
