import ../geometry/layout { Layout, Reflection }
import ../rules/drawing { Drawing }
import ../rules/mirror { Mirror }
import ../rules/tiling

// Fresh ink shines for this many frames.
pub const afterglow = 30

// A pattern at one moment, on one screen.
pub data Scene { layout: Layout, drawing: Drawing, frame: Int }

pub fn Scene.count_shown(self, reflection: Reflection) -> Size {
  claim result <= @drawing.marks.size
  claim every i, mark in @drawing.marks {
    (i < result) == (mark.frame + reflection.route.delay <= @frame)
  }

  @drawing.count_shown(@frame, reflection.route.delay)
}

// A copy is never early or late: it shows a mark just if light has had time to get there, by any
// route at all.
pub proof fn a_mark_shows_once_it_can_arrive(scene: Scene, reflection: Reflection, index: Size) {
  require any it in scene.layout.reflections { identical(it, reflection) }
  require index < scene.drawing.marks.size
  claim (index < scene.count_shown(reflection)) == any bounces: List<Mirror> {
    tiling.end_of(bounces, scene.layout.shape) == reflection.cell
      and scene.drawing.marks[index].frame + tiling.delay_of(bounces, scene.layout.glazing)
        <= scene.frame
  }
}

// This is 1 as a mark reaches a reflection, and falls to 0 by the end of the afterglow.
pub fn Scene.freshness(self, reflection: Reflection) -> F64 {
  newest = @drawing.marks.get(@count_shown(reflection) - 1) else return 0.0
  age = @frame - reflection.route.delay - newest.frame
  if age >= afterglow { 0.0 } else { 1.0 - F64(age) / F64(afterglow) }
}

// Every copy has the whole drawing, and none of its ink is still fresh.
pub spec fn Scene.is_finished(self) -> Bool {
  every reflection in @layout.reflections {
    every mark in @drawing.marks { mark.frame + reflection.route.delay + afterglow <= @frame }
  }
}

// So in a finished scene all the copies have the same shapes, with no spark to tell them apart.
pub proof fn a_finished_scene_is_at_rest(scene: Scene) {
  require scene.is_finished()
  claim every reflection in scene.layout.reflections {
    scene.count_shown(reflection) == scene.drawing.marks.size and scene.freshness(reflection) == 0.0
  }
}

// The first frame in which nothing is left to move or fade.
pub fn final_frame(drawing: Drawing, layout: Layout) -> Int {
  claim result >= 0
  claim every frame: Int {
    if frame >= result { Scene { layout, drawing, frame }.is_finished() }
  }

  // It waits no longer than it must.
  claim result == 0
    or layout.reflections.is_empty()
    or not Scene { layout, drawing, frame: result - 1 }.is_finished()

  if drawing.is_empty() { 0 } else { drawing.caught_up_at(layout.delays()) + afterglow }
}
