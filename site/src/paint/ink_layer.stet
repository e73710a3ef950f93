// The ink of every copy. It builds up from frame to frame, so a frame costs only its new dabs.
import browser
import ./colors
import ./scene { Scene }
import ./sheet { Sheet }
import ../geometry/dab { Dab }
import ../geometry/folding
import ../geometry/layout { Layout, Reflection }
import ../rules/cell { Shape }
import ../rules/drawing { Mark }

// A long repaint is done in batches of about this many dabs, with time for input between them.
const dabs_per_batch = 15_000

pub type InkLayer {
  pub readonly sheet: Sheet,
  pub readonly dabs: List<Dab> = [],
  marks: List<Mark> = [],
  layout: Layout? = none,
  density: F64 = 0.0,
  // How many dabs each of the layout's reflections has been given.
  counts: List<Size> = [],
}
  // There's a dab for each mark, and none is left over from another drawing or another shape.
  claim if @layout is some(layout) {
    @counts.size == layout.reflections.size and are_dabs_of(@dabs, @marks, layout.shape)
  }

spec fn are_dabs_of(dabs: [Dab], marks: [Mark], shape: Shape) -> Bool {
  dabs.size == marks.size and every i, it in dabs {
    identical(it, dab.dab_at(marks[..=i], i, folding.mirror_edges(shape)))
  }
}

pub fn InkLayer.new() -> InkLayer { InkLayer { sheet: Sheet.offscreen() } }

// Whether each copy has been given just the marks that it shows in the scene.
pub spec fn InkLayer.shows(self, scene: Scene) -> Bool {
  @layout?.shape == scene.layout.shape
    and @marks == scene.drawing.marks
    and @counts == scene.layout.reflections.map(reflection => scene.count_shown(reflection))
}

// Paints one batch, from the middle outward. Returns false if there's more to do.
pub fn InkLayer.paint_batch(edit self, scene: Scene, density: F64) -> Bool {
  claim if result { @shows(scene) and InkLayer.catch_up returned true }
  claim @layout == scene.layout or identical(@layout, some(scene.layout))

  // It goes on from the ink that's down only if that belongs in the scene. Otherwise it wipes the
  // sheet, and counts from nothing.
  claim before InkLayer.catch_up(layer, reflections, _) {
    identical(reflections, scene.layout.reflections)
      and if Sheet.reset called {
        every count in layer.counts { count == 0 }
      } else {
        layer.counts == old @counts
          and old @layout == scene.layout
          and scene.drawing.marks.starts_with(old @marks)
      }
  }

  counts = scene.layout.reflections.map(reflection => scene.count_shown(reflection))
  if not @can_build_on(scene, density, counts) { @start_over(scene.layout, density) }
  @add_dabs(scene)
  @catch_up(scene.layout.reflections, counts)
}

fn InkLayer.catch_up(edit self, reflections: [Reflection], counts: [Size]) -> Bool {
  proved require @counts.size == reflections.size and counts.size == reflections.size
  proved require every i, count in counts { @counts[i] <= count <= @dabs.size }
  claim identical(self, InkLayer { ..old self, counts: @counts })

  // Each copy in turn is painted with all the dabs that it lacks, and no others.
  claim before paint_dabs(_, reflection, dabs) {
    i = paint_dabs.calls.size
    i < reflections.size
      and identical(reflection, reflections[i])
      and identical(dabs, (old @dabs)[(old @counts)[i]..counts[i]])
  }

  // A copy's count goes up just if it was painted.
  claim @counts == counts[..paint_dabs.calls.size] + (old @counts)[paint_dabs.calls.size..]
  claim if result { @counts == counts }

  var painted = 0
  for i, reflection in reflections {
    invariant paint_dabs.calls.size == i

    if painted > dabs_per_batch { return false }
    paint_dabs(@sheet, reflection, @dabs[@counts[i]..counts[i]])
    painted += counts[i] - @counts[i]
    @counts[i] = counts[i]
  }

  true
}

// Whether all the ink that's down belongs in the scene.
fn InkLayer.can_build_on(self, scene: Scene, density: F64, counts: [Size]) -> Bool {
  if @layout != scene.layout or @density != density { return false }
  for i, count in counts {
    if count < @counts[i] { return false }
  }

  scene.drawing.marks.starts_with(@marks)
}

fn InkLayer.start_over(edit self, layout: Layout, density: F64) {
  @sheet.reset(layout.viewport, density)
  self = InkLayer {
    sheet: @sheet,
    layout,
    density,
    counts: List.filled(layout.reflections.size, 0),
  }
}

fn InkLayer.add_dabs(edit self, scene: Scene) {
  proved require @layout?.shape == scene.layout.shape and scene.drawing.marks.starts_with(@marks)
  claim identical(self, InkLayer { ..old self, marks: scene.drawing.marks, dabs: @dabs })

  marks = scene.drawing.marks
  mirrors = folding.mirror_edges(scene.layout.shape)
  for i in @marks.size..marks.size {
    invariant @marks == marks[..i] and are_dabs_of(@dabs, @marks, scene.layout.shape)

    @marks.push(marks[i])
    @dabs.push(dab.dab_at(marks, i, mirrors))
  }
}

fn paint_dabs(sheet: Sheet, reflection: Reflection, dabs: [Dab]) {
  if dabs.is_empty() { return }
  context = sheet.context
  context.save()
  sheet.enter(reflection)
  var start = 0
  while start < dabs.size {
    first = dabs[start]
    count = dabs[start..].find_where(dab => dab.hue != first.hue or dab.width != first.width)
      else (dabs.size - start)
    begin_line(sheet, dabs[start..start + count])
    sheet.stroke(colors.ink(first.hue + reflection.route.tint), first.width)
    start += count
  }

  context.restore()
}

// Dabs that carry on from each other make one line, which is much quicker to paint than many.
pub fn begin_line(sheet: Sheet, dabs: [Dab]) {
  context = sheet.context
  context.begin_path()
  for i, dab in dabs {
    // Some browsers paint nothing for a line of no length, so it starts a hair to one side.
    if i == 0 or dab.begins_stroke { context.move_to(dab.path[0].x + 1e-4, dab.path[0].y) }
    for point in dab.path[1..] { context.line_to(point.x, point.y) }
  }
}
