// A pen that meets a mirror bounces off it, so whatever the hand does is folded into the chamber.
import ./plane
import ./vector { Edge, Vector }
import ../rules/cell { Shape }

// A point this little outside a mirror is on it. Rounding could otherwise bounce it for ever.
const tolerance = 1e-9

pub fn mirror_edges(shape: Shape) -> List<Edge> {
  shape.mirrors().map(mirror => plane.mirror_edge(shape.chamber(), mirror))
}

// The path inside the mirrors that has `path` among its reflections.
pub fn fold(path: [Vector], mirrors: [Edge]) -> List<Vector> {
  if path.is_empty() { return [] }
  var points = path.list()
  while mirrors.first_where(mirror => is_behind(points[0], mirror)) is some(mirror) {
    reflect_all(edit points, mirror)
  }

  // Each bounce adds a point on the mirror, and reflects the rest of the path.
  var next = 1
  while next < points.size {
    if first_hit(points[next - 1], points[next], mirrors) is some((mirror, share)) {
      points.insert(next, points[next - 1].toward(points[next], share))
      reflect_all(edit points[next + 1..], mirror)
    }

    next += 1
  }

  points
}

fn is_behind(point: Vector, mirror: Edge) -> Bool { mirror.depth(point) < -tolerance }

fn reflect_all(edit points: [Vector], mirror: Edge) {
  for edit point in points { point = mirror.reflect(point) }
}

// The first mirror on the way from a point in the chamber, and the share of the way that's before
// it.
fn first_hit(from: Vector, to: Vector, mirrors: [Edge]) -> (Edge, F64)? {
  hits = mirrors.filter(mirror => is_behind(to, mirror)).map(mirror => {
    before = max(mirror.depth(from), 0.0)
    (mirror, before / (before - mirror.depth(to)))
  })

  hits.min_by(((_, share)) => share)
}
