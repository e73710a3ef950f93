// Where the cells' numbers and the mirrors' letters stand, so that none hides another. The sizes
// here are in pixels, and the spots are in the plane.
import math { pi }
import ./layout { Layout }
import ./plane { Placement }
import ./vector { Edge, Vector }

const small_radius = 11.0
const large_radius = 14.0

// The toolbar floats over this much of the stage's top, and the caption and the playback bar over
// this much of its bottom. test/labels.py checks that against the styles.
const top_cover = 66.0
const bottom_cover = 126.0

// On a stage that's too short to keep this much clear around its middle, labels go under the bars.
const least_room = 114.0

// A letter's usual distance from its mirror, and how far it steps out of a wedge's ring of numbers.
const letter_gap = 16.0
const letter_step = 30.0

// A label is a disc with text on it.
pub data Label { text: Text, spot: Vector }

pub fn Label.radius(self) -> F64 {
  if @text.size > 2 { large_radius } else { small_radius }
}

pub fn numbers(layout: Layout) -> List<Label> {
  layout.reflections.map(it => {
    Label { text: "{it.route.delay}", spot: center_of(layout, it.placement) }
  })
}

// A wedge has no middle, so its center is a spot that's well out from the tip, but in the clear.
// If that ring is too tight for its numbers, every other one moves inward.
pub fn center_of(layout: Layout, placement: Placement) -> Vector {
  :wedge(petals) = layout.shape else return placement.origin
  viewport = layout.viewport
  ring = min(
    0.31 * min(viewport.width, viewport.height),
    room(viewport.height, bottom_cover) - large_radius,
  )
  is_tight = ring * (pi / F64(2 * petals)).sin() < large_radius
  is_flipped = placement.x_axis.cross(placement.y_axis) < 0.0
  radius = if is_tight and is_flipped { 0.76 * ring } else { ring }
  placement.place(Vector { y: -radius / viewport.scale() })
}

// How far it is from the stage's middle to what covers one of its edges.
fn room(length: F64, cover: F64) -> F64 { max(length / 2.0 - cover, least_room) }

// The letters stand just outside their mirrors, level with the chamber's center. If one would meet
// any of the numbers there, they all step aside.
pub fn letters(layout: Layout, shown_numbers: [Label]) -> List<Label> {
  usual = place_letters(layout, steps_aside: false)
  scale = layout.viewport.scale()
  is_crowded = usual.any(letter => {
    shown_numbers.any(it => (it.spot - letter.spot).length() * scale < it.radius() + small_radius)
  })

  if is_crowded { place_letters(layout, steps_aside: true) } else { usual }
}

fn place_letters(layout: Layout, steps_aside: Bool) -> List<Label> {
  layout.shape.mirrors().map(mirror => {
    edge = plane.mirror_edge(layout.shape.chamber(), mirror)
    Label { text: mirror.letter, spot: in_the_clear(layout, beside(layout, edge, steps_aside)) }
  })
}

fn beside(layout: Layout, edge: Edge, steps_aside: Bool) -> Vector {
  scale = layout.viewport.scale()
  var center = center_of(layout, layout.reflections[0].placement)
  if steps_aside {
    // The numbers on either side of a small cell's mirror leave room only toward its ends.
    if layout.shape is not :wedge(_) { return edge.from.toward(edge.to, 0.25) }
    center.y -= letter_step / scale
  }

  center - edge.inward() * (edge.depth(center) + letter_gap / scale)
}

// A large chamber reaches under the bars, or off the stage, so its letters are pulled in.
fn in_the_clear(layout: Layout, spot: Vector) -> Vector {
  viewport = layout.viewport
  [side, above, below] = [
    room(viewport.width, 2.0),
    room(viewport.height, top_cover),
    room(viewport.height, bottom_cover),
  ].map(pixels => (pixels - small_radius) / viewport.scale()) else panic("there are three")
  Vector { x: spot.x.clamp(-side, side), y: spot.y.clamp(-above, below) }
}
