// Fresh ink blossoms: it's wide and bright behind each copy's pen, and then settles.
import browser
import ./colors
import ./ink_layer
import ./scene { Scene, afterglow }
import ./sheet { Sheet }
import ../geometry/dab { Dab }
import ../geometry/layout { Reflection }

// The trail is this many coats, each shorter and wider than the one before.
const coats = 3

pub fn paint(sheet: Sheet, scene: Scene, dabs: [Dab]) {
  for reflection in scene.layout.reflections {
    if scene.freshness(reflection) > 0.0 { paint_spark(sheet, scene, reflection, dabs) }
  }
}

fn paint_spark(sheet: Sheet, scene: Scene, reflection: Reflection, dabs: [Dab]) {
  shown = scene.count_shown(reflection)
  newest = dabs[shown - 1]
  freshness = scene.freshness(reflection)
  color = colors.spark(newest.hue + reflection.route.tint)

  context = sheet.context
  context.save()
  sheet.enter(reflection)
  context.stroke_style = color
  context.global_alpha = 0.25 * freshness
  for coat in 0..coats {
    settled =
      scene.drawing.count_shown(scene.frame - afterglow / 2.pow(coat + 1), reflection.route.delay)
    context.line_width = newest.width * (1.0 + 0.35 * F64(coat))
    ink_layer.begin_line(sheet, dabs[settled..shown])
    context.stroke()
  }

  context.fill_style = color
  context.global_alpha = freshness * freshness
  sheet.fill_circle(newest.path[newest.path.size - 1], newest.width / 2.0 + 0.014 * freshness)
  context.restore()
}
