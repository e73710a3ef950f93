import ../geometry/layout { Layout, Reflection }
import ../rules/drawing { Drawing }

// A pattern at one moment, on one screen.
pub data Scene { layout: Layout, drawing: Drawing, frame: Int }

pub fn Scene.count_shown(self, reflection: Reflection) -> Size {
  @drawing.count_shown(@frame, reflection.route.delay)
}
