// A pattern's ripple, on a stage of the movie's own size.
import ./timing { Timing }
import ../geometry/layout { Layout, Viewport }
import ../paint/scene { Scene }
import ../pattern { Pattern }
import ../rules/drawing { Drawing }

pub table Format | label: Str | width: Int | height: Int {
  square         | "Square"   | 720        | 720
  wide           | "Wide"     | 1280       | 720
  tall           | "Tall"     | 720        | 1280
}

pub type Movie {
  pub readonly format: Format,
  pub readonly layout: Layout,
  pub readonly drawing: Drawing,
  pub readonly timing: Timing,
}
  claim @timing.last_frame == scene.final_frame(@drawing, @layout)

// An empty drawing has no movie.
pub fn Movie.of(pattern: Pattern, format: Format) -> Movie? {
  claim (result is none) == pattern.drawing.is_empty()
  claim if result is some(movie) { movie.is_of(pattern, format) }

  if pattern.drawing.is_empty() { return none }
  viewport = Viewport { width: F64(format.width), height: F64(format.height), zoom: pattern.zoom }
  layout = Layout(pattern.shape, pattern.glazing, viewport)
  timing = Timing { last_frame: scene.final_frame(pattern.drawing, layout) }
  Movie { format, layout, drawing: pattern.drawing, timing }
}

pub spec fn Movie.is_of(self, pattern: Pattern, format: Format) -> Bool {
  @format == format
    and @drawing == pattern.drawing
    and @layout.shape == pattern.shape
    and @layout.glazing == pattern.glazing
    and @layout.viewport.zoom == pattern.zoom
    and @layout.viewport.width == F64(format.width)
    and @layout.viewport.height == F64(format.height)
}

pub fn Movie.scene_of(self, picture: Size) -> Scene {
  claim identical(result.layout, @layout) and result.drawing == @drawing
  claim result.frame == @timing.frame_of(picture)

  // For its last two seconds, every copy has the whole drawing and is at rest.
  claim if picture >= @timing.count_pictures() - 120 { result.is_finished() }

  Scene { layout: @layout, drawing: @drawing, frame: @timing.frame_of(picture) }
}

pub fn Movie.ending(self) -> Scene { @scene_of(@timing.count_pictures() - 1) }
