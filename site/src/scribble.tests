// A drawing with every kind of dab in it, and where its ink should be on a finished picture.
import ./helpers { Spot }
import ./model { Model, distance }
import ./rules/drawing { Drawing, Ink, Mark, Pen }

// A straight stroke, in thousandths of the triangle's side. It has a mark in each frame.
data Stroke { from: (Int, Int), step: (Int, Int), steps: Int, ink: Ink }

// A slow line, a quick one, a flick that bounces off the mirrors, and a drop.
const strokes: List<Stroke> = [
  Stroke { from: (-60, -300), step: (10, 0), steps: 12, ink: :rose },
  Stroke { from: (-300, 180), step: (100, -10), steps: 5, ink: :sky },
  Stroke { from: (100, 20), step: (330, -40), steps: 2, ink: :leaf },
  Stroke { from: (-100, -60), step: (0, 0), steps: 0, ink: :gold },
]

pub fn add_scribble(edit drawing: Drawing) {
  for Stroke { from, step, steps, ink } in strokes {
    start = drawing.last_frame()
    for i in 0..=steps + 1 {
      taken = min(i, steps)
      expect drawing.add(Mark {
        x: from.0 + taken * step.0,
        y: from.1 + taken * step.1,
        frame: start + i,
        touch: if i == 0 { :down } else if i > steps { :up } else { :move },
        pen: Pen { ink, brush: :bold },
      })
    }
  }
}

pub fn scribble() -> Drawing {
  var drawing = Drawing()
  add_scribble(edit drawing)
  drawing
}

// `count` spots that are spread evenly along each line, and one in the drop.
pub fn inked_spots(side: F64, count: Int) -> List<Spot> {
  strokes.flat_map(stroke => {
    List.filled_by(if stroke.steps == 0 { 1 } else { count }, i => {
      taken = F64(stroke.steps) * (F64(i) + 0.5) / F64(count)
      x = F64(stroke.from.0) + taken * F64(stroke.step.0)
      y = F64(stroke.from.1) + taken * F64(stroke.step.1)
      (x * side / 1000.0, y * side / 1000.0)
    })
  })
}

// Those spots of a grid, `count` across, that are clear of the scribble and all its images.
pub fn bare_spots(model: Model, side: F64, count: Int) -> List<Spot> {
  inked = model.multiplied(inked_spots(side, 50), 2.0 * side, 2.0 * side)
  grid = List.filled_by(count * count, i => {
    ((F64(i % count) / F64(count) - 0.47) * side, (F64(i / count) / F64(count) - 0.43) * side)
  })

  grid.filter(spot => inked.all(other => distance(spot, other) > 0.1 * side))
}
