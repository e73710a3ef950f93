// The ink of every copy. It builds up from frame to frame, so a frame costs only its new dabs.
import browser
import ./colors
import ./scene { Scene }
import ./sheet { Sheet }
import ../geometry/dab { Dab }
import ../geometry/folding
import ../geometry/layout { Layout, Reflection }
import ../rules/drawing { Mark }

// A long repaint lets the browser take input after about this many dabs.
const dabs_per_turn = 15_000

pub type InkLayer {
  pub readonly sheet: Sheet,
  // There's one for each mark.
  pub readonly dabs: List<Dab> = [],
  marks: List<Mark> = [],
  layout: Layout? = none,
  density: F64 = 0.0,
  // How many dabs each of the layout's reflections has been given.
  counts: List<Size> = [],
}

pub fn InkLayer.new() -> InkLayer { InkLayer { sheet: Sheet.offscreen() } }

// Does one turn of painting, from the middle outward. Returns false if there's more to do.
pub fn InkLayer.paint_some(edit self, scene: Scene, density: F64) -> Bool {
  counts = scene.layout.reflections.map(reflection => scene.count_shown(reflection))
  if not @can_build_on(scene, density, counts) { @start_over(scene.layout, density) }
  @add_dabs(scene)

  var painted = 0
  for i, reflection in scene.layout.reflections {
    if painted > dabs_per_turn { return false }
    paint_dabs(@sheet, reflection, @dabs[@counts[i]..counts[i]])
    painted += counts[i] - @counts[i]
    @counts[i] = counts[i]
  }

  true
}

// Whether all the ink that's down belongs in the scene.
fn InkLayer.can_build_on(self, scene: Scene, density: F64, counts: [Size]) -> Bool {
  if @layout != scene.layout or @density != density { return false }
  for i, count in counts {
    if count < @counts[i] { return false }
  }

  scene.drawing.marks.starts_with(@marks)
}

fn InkLayer.start_over(edit self, layout: Layout, density: F64) {
  @sheet.reset(layout.viewport, density)
  self = InkLayer {
    sheet: @sheet,
    layout,
    density,
    counts: List.filled(layout.reflections.size, 0),
  }
}

fn InkLayer.add_dabs(edit self, scene: Scene) {
  marks = scene.drawing.marks
  mirrors = folding.mirror_edges(scene.layout.shape)
  for i in @marks.size..marks.size {
    @marks.push(marks[i])
    @dabs.push(dab.dab_at(marks, i, mirrors))
  }
}

// A wide line is cut off at the mirrors. Its other half belongs to the next cell, which may be
// late.
fn paint_dabs(sheet: Sheet, reflection: Reflection, dabs: [Dab]) {
  if dabs.is_empty() { return }
  context = sheet.context
  context.save()
  sheet.begin_path(reflection.outline)
  context.clip()
  sheet.enter(reflection.placement)
  var start = 0
  while start < dabs.size {
    first = dabs[start]
    count = dabs[start..].find_where(dab => dab.hue != first.hue or dab.width != first.width)
      else (dabs.size - start)
    begin_line(sheet, dabs[start..start + count])
    sheet.stroke(colors.ink(first.hue + reflection.route.tint), first.width)
    start += count
  }

  context.restore()
}

// Dabs that carry on from each other make one line, which is much quicker to paint than many.
pub fn begin_line(sheet: Sheet, dabs: [Dab]) {
  context = sheet.context
  context.begin_path()
  for i, dab in dabs {
    // Some browsers paint nothing for a line of no length, so it starts a hair to one side.
    if i == 0 or dab.begins_stroke { context.move_to(dab.path[0].x + 1e-4, dab.path[0].y) }
    for point in dab.path[1..] { context.line_to(point.x, point.y) }
  }
}
