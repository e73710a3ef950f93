// Saves the finished pattern as a picture, however far the ripple on the screen has got.
import browser
import widgets/toasts
import ./studio
import ../paint/painter { Painter }
import ../paint/scene { Scene }

const longest_side = 2400.0

pub action save_picture() {
  skip if running

  // Nothing is saved until the pattern, with every copy caught up, has been painted to the end.
  claim before Files.download(_) {
    last Painter.paint(_, painted, _) returned true
      and painted.is_finished()
      and painted.drawing == old studio.pattern.drawing
      and identical(painted.layout, old studio.cells)
  }

  // Nor is it saved unless its canvases were found to be intact.
  claim before Files.download(_) { last Painter.is_intact returned true }

  (layout, drawing) = (studio.cells, studio.pattern.drawing)
  finished = Scene { layout, drawing, frame: scene.final_frame(drawing, layout) }
  canvas = document.create_element("canvas")
  var painter = Painter(canvas)
  density = longest_side / max(layout.viewport.width, layout.viewport.height)
  while not await painter.paint(finished, density) {}
  if await canvas.blob("image/png") is some(picture) and painter.is_intact() {
    Files.download(File([picture], "kaleidoscope.png", type: "image/png"))
  } else {
    toasts.show("This browser couldn't make the picture. Try saving it again.", kind: :error)
  }
}
