// Makes up patterns, for the first screen and for "Surprise me".
import math { pi, tau }
import random { Rng }
import ./geometry/dab
import ./geometry/plane
import ./geometry/vector { Vector, polar }
import ./pattern { Pattern }
import ./rules/cell { Shape }
import ./rules/drawing { Drawing, Ink, Pen, Touch }
import ./rules/mirror { Glass, Glazing }

const frames_per_stroke = 36
const frames_between_strokes = 4

// Every corner of the chamber becomes the middle of a flower. A band is a ring of that flower, from
// one mirror round to the other.
data Band { tip: Vector, from_angle: F64, to_angle: F64, inner: F64, outer: F64 }

type Motif = leaf | arch | scallop | curl

pub fn sample(shape: Shape) -> Drawing {
  doodle(shape, [:leaf, :curl, :scallop, :arch], [:gold, :rose, :ember])
}

pub fn surprise(seed: Int) -> Pattern {
  var rng = random.new(seed)
  shape: Shape = match rng.below(3) {
    0 => :triangle
    1 => :square
    else => :wedge(rng.between(5, 10))
  }

  // The first band has no room for a curl.
  motifs = rng.sample([Motif.leaf, Motif.arch, Motif.scallop], 1) + rng.sample(Motif.all, 4)
  first_ink = rng.below(Ink.all.size)
  inks = List.filled_by(3, i => Ink.all[(first_ink + i) % Ink.all.size])
  Pattern {
    shape,
    zoom: 5 * rng.between(16, 22),
    glazing: random_glazing(shape, edit rng),
    drawing: doodle(shape, motifs, inks),
  }
}

// A square's mirrors face each other in pairs, so it takes two slow ones to ripple both ways.
fn random_glazing(shape: Shape, edit rng: Rng) -> Glazing {
  var glazing = Glazing {}
  for mirror in shape.mirrors() {
    is_slow = mirror == :a or (mirror == :b and shape == :square)
    glazing.glass(mirror) = if is_slow {
      Glass { delay: rng.between(12, 30), tint: 5 * rng.between(4, 10) }
    } else {
      Glass { tint: 5 * rng.between(-1, 3) }
    }
  }

  glazing
}

// Gives each band the next of the motifs and of the inks, and puts a drop inside each petal.
fn doodle(shape: Shape, motifs: [Motif], inks: [Ink]) -> Drawing {
  var drawing = Drawing()
  for i, band in bands(shape) {
    motif = motifs[i % motifs.size]
    path = List.filled_by(
      frames_per_stroke + 1,
      step => band.trace(motif, F64(step) / F64(frames_per_stroke)),
    )
    add_stroke(edit drawing, path, Pen { ink: inks[i % inks.size] })
    if motif != :curl {
      add_stroke(edit drawing, [band.at(0.0, 0.5)], Pen { ink: inks[(i + 1) % inks.size] })
    }
  }

  drawing
}

fn bands(shape: Shape) -> List<Band> {
  // Each has a corner, an inner radius and an outer one.
  rings: List<(Int, F64, F64)> = match shape {
    :wedge(_) => [(0, 0.1, 0.65), (0, 0.6, 1.05), (0, 0.95, 1.45), (0, 1.4, 2.0), (0, 1.85, 2.7)]
    :triangle => [(2, 0.06, 0.52), (0, 0.08, 0.46), (1, 0.1, 0.4)]
    :square => [(3, 0.05, 0.46), (1, 0.08, 0.46), (0, 0.08, 0.3), (2, 0.08, 0.3)]
  }

  corners = plane.corners(shape.chamber())
  rings.map(((corner, inner, outer)) => band_at(corners, corner, inner, outer))
}

fn band_at(corners: [Vector], index: Int, inner: F64, outer: F64) -> Band {
  tip = corners[index]
  one = corners[(index + 1) % corners.size] - tip
  other = corners[(index + corners.size - 1) % corners.size] - tip
  from_angle = one.x.atan2(-one.y)
  sweep = one.cross(other).atan2(one.x * other.x + one.y * other.y)
  Band { tip, from_angle, to_angle: from_angle + sweep, inner, outer }
}

// The point that's these shares of the way round the band, and of the way out.
fn Band.at(self, round: F64, out: F64) -> Vector {
  @tip + polar(@from_angle + (@to_angle - @from_angle) * round, @inner + (@outer - @inner) * out)
}

// Where the pen is when it's `t` of the way through a motif.
fn Band.trace(self, motif: Motif, t: F64) -> Vector {
  match motif {
    :leaf => @at(0.85 * (pi * t).sin() * (1.0 - 0.4 * t), t)
    :arch => @at(1.0 - t, t + 0.13 * (tau * t).sin())
    :scallop => @at((t * pi / 2.0).sin(), 0.2 + 0.8 * (t * pi / 2.0).cos())
    :curl => {
      center = @at(0.5, 0.6)
      radius = min((@at(0.0, 0.6) - center).length(), 0.45 * (@outer - @inner))
      center + polar(@from_angle + 1.7 * tau * t.pow(1.4), radius * (1.0 - 0.88 * t))
    }
  }
}

fn add_stroke(edit drawing: Drawing, path: [Vector], pen: Pen) {
  start = if drawing.is_empty() { 0 } else { drawing.last_frame() + frames_between_strokes }
  for i in 0..=path.size {
    point = path[min(i, path.size - 1)]
    touch: Touch = if i == 0 { :down } else if i == path.size { :up } else { :move }
    drawing.add(dab.mark_at(point, start + i, touch, pen))
  }
}
