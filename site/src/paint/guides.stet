// What's drawn over a pattern to explain it. None of it is in a saved picture.
import browser
import ./colors
import ./sheet { Sheet }
import ../geometry/labels { Label }
import ../geometry/layout { Layout, Reflection }
import ../geometry/plane { Placement }
import ../geometry/vector { Vector }
import ../rules/mirror { Glazing, Mirror }

pub data Guides {
  glazing: Glazing,
  shows_mirrors: Bool,
  shows_delays: Bool,
  // The cell whose route is traced.
  traced: Reflection?,
}

pub fn paint(sheet: Sheet, layout: Layout, guides: Guides) {
  if guides.shows_mirrors { paint_grid(sheet, layout) }
  if guides.traced is some(reflection) { paint_route(sheet, layout, reflection) }
  numbers = if guides.shows_delays { labels.numbers(layout) } else { [] }
  if guides.shows_mirrors {
    // A dark border keeps the mirrors apart from the ink.
    sheet.begin_path(layout.reflections[0].outline)
    sheet.context.close_path()
    sheet.stroke(colors.night, pixels(layout, 7.0))
    letters = labels.letters(layout, numbers)
    for i, mirror in layout.shape.mirrors() {
      paint_mirror(sheet, layout, mirror, letters[i], guides.glazing.glass(mirror).delay > 0)
    }
  }

  for number in numbers { paint_badge(sheet, layout, number, colors.night, "white") }
}

fn pixels(layout: Layout, count: F64) -> F64 { count / layout.viewport.scale() }

fn paint_grid(sheet: Sheet, layout: Layout) {
  sheet.context.begin_path()
  for reflection in layout.reflections {
    sheet.extend_path(reflection.outline + reflection.outline[..1])
  }

  sheet.stroke(colors.grid, pixels(layout, 1.0))
}

fn paint_mirror(sheet: Sheet, layout: Layout, mirror: Mirror, letter: Label, is_slow: Bool) {
  edge = plane.mirror_edge(layout.shape.chamber(), mirror)
  color = if is_slow { colors.slow_mirror } else { colors.quick_mirror }
  sheet.begin_path([edge.from, edge.to])
  sheet.stroke(color, pixels(layout, if is_slow { 3.5 } else { 2.0 }))
  paint_badge(sheet, layout, letter, color, colors.night)
}

fn paint_route(sheet: Sheet, layout: Layout, reflection: Reflection) {
  chamber = layout.shape.chamber()
  var cell = chamber
  var centers: List<Vector> = [labels.center_of(layout, Placement(chamber, cell))]
  for mirror in reflection.route.bounces {
    cell = cell.across(mirror)
    centers.push(labels.center_of(layout, Placement(chamber, cell)))
  }

  sheet.begin_path(reflection.outline)
  sheet.context.fill_style = colors.grid
  sheet.context.fill()
  sheet.begin_path(centers)
  sheet.stroke(colors.night, pixels(layout, 7.0))
  sheet.stroke("white", pixels(layout, 3.0))
}

// Text is drawn in pixels, since browsers round a font that's a fraction of a unit high.
fn paint_badge(sheet: Sheet, layout: Layout, label: Label, color: Str, text_color: Str) {
  context = sheet.context
  context.save()
  context.translate(label.spot.x, label.spot.y)
  context.scale(pixels(layout, 1.0), pixels(layout, 1.0))
  context.fill_style = color
  sheet.fill_circle(Vector {}, label.radius())
  context.fill_style = text_color
  context.font = "700 12px system-ui, sans-serif"
  context.text_align = :center
  context.fill_text(label.text, 0, 4.5)
  context.restore()
}
