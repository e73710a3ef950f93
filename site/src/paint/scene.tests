import ../geometry/layout { Viewport }
import ../rules/drawing { Mark, Pen }
import ../rules/mirror { Glass, Glazing }

test "a copy shines from when the mark reaches it, and all are at rest in the final frame" {
  var drawing = Drawing()
  drawing.add(Mark { x: 0, y: 0, frame: 5, touch: :down, pen: Pen {} })
  glazing = Glazing { a: Glass { delay: 10 } }
  layout = Layout(:wedge(2), glazing, Viewport { width: 100.0, height: 100.0 })
  late = layout.reflections.first_where(it => it.route.bounces == [:a]) else panic("A reflects")
  shine = [14, 15, 30, 45].map(frame => Scene { layout, drawing, frame }.freshness(late))
  expect shine == [0.0, 1.0, 0.5, 0.0]
  expect final_frame(drawing, layout) == 45
  expect final_frame(Drawing(), layout) == 0
}
