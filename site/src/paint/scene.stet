import ../geometry/layout { Layout, Reflection }
import ../rules/drawing { Drawing }

// Fresh ink shines for this many frames.
pub const afterglow = 30

// A pattern at one moment, on one screen.
pub data Scene { layout: Layout, drawing: Drawing, frame: Int }

pub fn Scene.count_shown(self, reflection: Reflection) -> Size {
  @drawing.count_shown(@frame, reflection.route.delay)
}

// This is 1 as a mark reaches a reflection, and falls to 0 by the end of the afterglow.
pub fn Scene.freshness(self, reflection: Reflection) -> F64 {
  newest = @drawing.marks.get(@count_shown(reflection) - 1) else return 0.0
  age = @frame - reflection.route.delay - newest.frame
  max(1.0 - F64(age) / F64(afterglow), 0.0)
}

// The first frame in which nothing is left to move or fade.
pub fn final_frame(drawing: Drawing, layout: Layout) -> Int {
  if drawing.is_empty() { 0 } else { drawing.caught_up_at(layout.delays()) + afterglow }
}
