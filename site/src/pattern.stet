import ./geometry/layout { Zoom }
import ./rules/cell { Shape }
import ./rules/drawing { Drawing }
import ./rules/mirror { Glass, Glazing }

// All that a person has made: the kaleidoscope, and what's drawn in it.
pub data Pattern {
  shape: Shape = :triangle,
  zoom: Zoom = 100,
  glazing: Glazing = Glazing { a: Glass { delay: 24, tint: -40 }, b: Glass { tint: -10 } },
  drawing: Drawing = Drawing(),
}

// A sample, a surprise or a link isn't the person's own until they've drawn on it.
pub data Work { pattern: Pattern, is_drawn_on: Bool = false }

// Only such a pattern is ever kept as Last drawing.
pub fn Work.is_own_drawing(self) -> Bool { @is_drawn_on and not @pattern.drawing.is_empty() }
