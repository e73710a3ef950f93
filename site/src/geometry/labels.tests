import ../rules/cell { Shape }
import ../rules/mirror { Glass, Glazing }
import ./layout { Viewport, Zoom }

// A window of 390 by 800 has a stage of 390 by 480, and one of 704 by 800 has one of 384 by 800.
type Width = Int where 384 <= it <= 2560
type Height = Int where 480 <= it <= 1600

test "on any stage, each letter is nearest to its own mirror, and no label meets another" (
  shape: Shape,
  zoom: Zoom,
  width: Width,
  height: Height,
) {
  slowest = Glass { delay: 60 }
  viewport = Viewport { width: F64(width), height: F64(height), zoom }
  layout = Layout(shape, Glazing { a: slowest, b: slowest, c: slowest, d: slowest }, viewport)
  (numbered, lettered) = (numbers(layout), letters(layout, numbers(layout)))
  for i, mirror in shape.mirrors() {
    nearest = shape.mirrors().min_by(other => {
      (plane.mirror_edge(shape.chamber(), other).depth(lettered[i].spot) * 1e6).abs()
        .to_int_clamped()
    })

    expect nearest == mirror and lettered[i].text == mirror.letter
  }

  for i, reflection in layout.reflections { expect reflection.has(numbered[i].spot) }

  all = lettered + numbered
  for i in 0..if shape is :wedge(_) { all.size } else { lettered.size } {
    for other in all[i + 1..] {
      apart = (other.spot - all[i].spot).length() * viewport.scale()
      expect apart >= other.radius() + all[i].radius()
    }
  }
}
