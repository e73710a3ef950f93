// Puts a scene's layers together on a canvas.
import browser
import ./colors
import ./ink_layer { InkLayer }
import ./scene { Scene }
import ./sheet { Sheet }

pub type Painter { sheet: Sheet, ink: InkLayer }

pub fn Painter.new(canvas: HTMLCanvasElement) -> Painter {
  Painter { sheet: Sheet.on(canvas), ink: InkLayer() }
}

// The canvas keeps its last picture until the ink is ready, so a long repaint doesn't flicker.
pub fn Painter.paint(edit self, scene: Scene, density: F64) {
  await @ink.paint(scene, density)
  @sheet.reset(scene.layout.viewport, density)
  @sheet.flood(colors.night)
  @sheet.cover_with(@ink.sheet, 1.0, :source_over)
}
