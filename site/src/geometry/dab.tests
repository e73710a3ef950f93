fn mark(x: Coordinate, y: Coordinate, frame: Frame, touch: Touch) -> Mark {
  Mark { x, y, frame, touch, pen: Pen {} }
}

fn dabs_of(marks: [Mark]) -> List<Dab> {
  List.filled_by(marks.size, i => dab_at(marks, i, folding.mirror_edges(:square)))
}

fn end_of(dab: Dab) -> Vector { dab.path[dab.path.size - 1] }

test "a stroke's dabs join up, from where the pen came down to where it left" {
  dabs = dabs_of([
    mark(0, 0, 0, :down), mark(100, 0, 1, :move), mark(100, 200, 2, :move), mark(100, 200, 3, :up),
  ])
  expect dabs[0].path[0] == Vector {}
  for i in 1..dabs.size {
    expect (dabs[i].path[0] - end_of(dabs[i - 1])).length() < 1e-9
  }

  expect end_of(dabs[3]) == Vector { x: 0.1, y: 0.2 }
}

test "a new stroke isn't joined to the last" {
  dabs = dabs_of([
    mark(0, 0, 0, :down), mark(0, 0, 1, :up), mark(200, 0, 2, :down), mark(300, 0, 3, :move),
  ])
  expect dabs[2..].all(dab => dab.path.all(point => point.x >= 0.2))
}

test "a quick line is thinner than a slow one, and a tap is wider than either" {
  quick = dabs_of([mark(0, 0, 0, :down), mark(100, 0, 1, :move)])[1]
  slow = dabs_of([mark(0, 0, 0, :down), mark(100, 0, 30, :move)])[1]
  tap = dabs_of([mark(0, 0, 0, :down), mark(0, 0, 5, :up)])[1]
  expect quick.width < slow.width < tap.width
}

test "any marks give paint that can be seen" (marks: List<Mark>) {
  for dab in dabs_of(marks) { expect dab.path.size >= 2 and 0.0 < dab.width < 0.2 }
}
