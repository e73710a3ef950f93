// The pattern that's being made, and the ways to change it.
import extra/undo
import ./hand
import ./playback
import ../doodle
import ../geometry/dab
import ../geometry/layout { Layout, Viewport, Zoom }
import ../geometry/vector { Vector }
import ../pattern { Pattern }
import ../rules/cell { Petals, Shape }
import ../rules/drawing { Brush, Drawing, Ink, Pen, Touch }
import ../rules/mirror { Delay, Mirror, Tint }

type Slider = petals | zoom | delay(Mirror) | tint(Mirror)

pub var pattern = Pattern { drawing: doodle.sample(:triangle) }
pub var pen = Pen {}
var history = undo.History<Pattern>.new(max_steps: 200)
var last_slid: Slider? = none
var stage_size = (960.0, 800.0)

// Each of these is a live value of its own, so that a new mark doesn't lay the cells out again.
pub live shape = @pattern.shape
pub live glazing = @pattern.glazing
pub live viewport = Viewport { width: @stage_size.0, height: @stage_size.1, zoom: @pattern.zoom }
pub live cells = Layout(@shape, @glazing, @viewport)

// The page opens on a sample, which makes way for the person's first stroke.
live sample = doodle.sample(@shape)
pub live shows_sample = @pattern.drawing == @sample

pub live can_undo = @history.can_undo()
pub live can_redo = @history.can_redo()

pub fn resize(width: F64, height: F64) { @stage_size = (max(width, 1.0), max(height, 1.0)) }

pub fn set_shape(shape: Shape) {
  begin_step()
  reshape(shape)
}

pub fn set_petals(petals: Petals) {
  slide(:petals)
  reshape(:wedge(petals))
}

fn reshape(shape: Shape) {
  if @shows_sample { @pattern.drawing = doodle.sample(shape) }
  @pattern.shape = shape
}

pub fn set_zoom(zoom: Zoom) {
  slide(:zoom)
  @pattern.zoom = zoom
}

pub fn set_delay(mirror: Mirror, delay: Delay) {
  slide(:delay(mirror))
  @pattern.glazing.glass(mirror).delay = delay
}

pub fn set_tint(mirror: Mirror, tint: Tint) {
  slide(:tint(mirror))
  @pattern.glazing.glass(mirror).tint = tint
}

pub fn set_ink(ink: Ink) { @pen.ink = ink }

pub fn set_brush(brush: Brush) { @pen.brush = brush }

pub fn begin_stroke() {
  begin_step()
  if @shows_sample { @pattern.drawing = Drawing() }
}

pub fn add_mark(point: Vector, touch: Touch) {
  frame = playback.record()
  @pattern.drawing.add(dab.mark_at(point, frame, touch, @pen))
}

// Takes the sample's place as the page opens, so there's nothing to undo.
pub fn begin_with(first: Pattern) {
  @pattern = first
  playback.preview()
}

pub fn replace_with(other: Pattern) {
  begin_step()
  @pattern = other
}

pub fn surprise() {
  replace_with(doodle.surprise(Random.below(1 << 30)))
  playback.introduce()
}

pub fn clear() {
  if @pattern.drawing.is_empty() { return }
  begin_step()
  @pattern.drawing = Drawing()
}

// Starts something that Undo takes back as a whole. That ends any stroke that's being drawn.
pub fn begin_step() {
  end_step()
  @history.record(@pattern)
}

fn end_step() {
  hand.lift()
  @last_slid = none
}

// Moves of one slider in a row are one step.
fn slide(slider: Slider) {
  if @last_slid != slider { begin_step() }
  @last_slid = slider
}

pub fn step_back() {
  end_step()
  if @history.undo(edit @pattern) { playback.skip_to_end() }
}

pub fn step_forward() {
  end_step()
  if @history.redo(edit @pattern) { playback.skip_to_end() }
}
