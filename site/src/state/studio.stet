// The pattern that's being made, and the ways to change it.
import extra/undo
import ./hand
import ./keeping
import ./last_drawing
import ./playback
import ../doodle
import ../geometry/dab
import ../geometry/layout { Layout, Viewport, Zoom }
import ../geometry/vector { Vector }
import ../pattern { Pattern, Work }
import ../rules/cell { Petals, Shape }
import ../rules/drawing { Brush, Drawing, Ink, Pen, Touch }
import ../rules/mirror { Delay, Mirror, Tint }

type Slider = petals | zoom | delay(Mirror) | tint(Mirror)

// What Undo goes back to. Two in a row differ in `replacements` if one took the other's place.
data Version { work: Work, replacements: Int, is_unchanged_link: Bool = false }

pub var pattern = Pattern { drawing: doodle.sample(:triangle) }
pub var pen = Pen {}
var is_drawn_on = false
var replacements = 0
var is_unchanged_link = false

// A stroke, an erasure or a setting made the pattern, which wasn't put there whole.
pub var is_edited = false
var history = undo.History<Version>.new(max_steps: 200)
var last_slid: Slider? = none
var stage_size = (960.0, 800.0)

// Each of these is a live value of its own, so that a new mark doesn't lay the cells out again.
pub live shape = @pattern.shape
pub live glazing = @pattern.glazing
pub live viewport = Viewport { width: @stage_size.0, height: @stage_size.1, zoom: @pattern.zoom }
pub live cells = Layout(@shape, @glazing, @viewport)

// The page opens on a sample, which makes way for the person's first stroke.
live sample = doodle.sample(@shape)
pub live shows_sample = @pattern.drawing == @sample

pub live can_undo = @history.can_undo()
pub live can_redo = @history.can_redo()
pub live can_erase = not @shows_sample and @pattern.drawing.has_ink(@pen.ink)

pub fn work() -> Work { Work { pattern: @pattern, is_drawn_on: @is_drawn_on } }

fn version() -> Version {
  Version { work: work(), replacements: @replacements, is_unchanged_link: @is_unchanged_link }
}

fn show(shown: Version) {
  @pattern = shown.work.pattern
  @is_drawn_on = shown.work.is_drawn_on
  @replacements = shown.replacements
  @is_unchanged_link = shown.is_unchanged_link
  @is_edited = false
  if shown.is_unchanged_link { keeping.leave_unstored(shown.work.pattern) }
}

pub fn resize(width: F64, height: F64) { @stage_size = (max(width, 1.0), max(height, 1.0)) }

pub fn set_shape(shape: Shape) {
  begin_step()
  reshape(shape)
}

pub fn set_petals(petals: Petals) {
  slide(:petals)
  reshape(:wedge(petals))
}

fn reshape(shape: Shape) {
  if @shows_sample { @pattern.drawing = doodle.sample(shape) }
  @pattern.shape = shape
}

pub fn set_zoom(zoom: Zoom) {
  slide(:zoom)
  @pattern.zoom = zoom
}

pub fn set_delay(mirror: Mirror, delay: Delay) {
  slide(:delay(mirror))
  @pattern.glazing.glass(mirror).delay = delay
}

pub fn set_tint(mirror: Mirror, tint: Tint) {
  slide(:tint(mirror))
  @pattern.glazing.glass(mirror).tint = tint
}

pub fn set_ink(ink: Ink) { @pen.ink = ink }

pub fn set_brush(brush: Brush) { @pen.brush = brush }

pub fn begin_stroke() {
  begin_step()
  if @shows_sample { @pattern.drawing = Drawing() }
  @is_drawn_on = true
}

pub fn add_mark(point: Vector, touch: Touch) {
  frame = playback.record()
  @pattern.drawing.add(dab.mark_at(point, frame, touch, @pen))
}

// Takes the sample's place as the page opens, so there's nothing to undo.
pub fn begin_with(first: Work) {
  show(Version { work: first, replacements: 0 })
  playback.preview()
}

fn replace_with(other: Work) {
  end_step()
  last_drawing.keep(work())
  @history.record(version())
  show(Version { work: other, replacements: @replacements + 1 })
}

// Unlike Clear and Surprise me, this isn't a change to a link that's showing.
pub fn bring_back(earlier: Work) {
  // A pattern that replaced itself would take the last drawing's place.
  if earlier.pattern == @pattern { return }
  replace_with(earlier)
  playback.preview()
}

// A link that's only looked at doesn't replace the person's drawing, which is still remembered.
pub fn look_at(link: Pattern) {
  end_step()
  @history.record(version())
  shared = Work { pattern: link }
  show(Version { work: shared, replacements: @replacements + 1, is_unchanged_link: true })
}

pub fn surprise() {
  @is_unchanged_link = false
  replace_with(Work { pattern: doodle.surprise(Random.below(1 << 30)) })
  playback.introduce()
}

pub fn clear() {
  claim @pen == old @pen and @pattern == Pattern { ..old @pattern, drawing: @pattern.drawing }
  claim @pattern.drawing.is_empty()

  if @pattern.drawing.is_empty() { return }
  @is_unchanged_link = false
  replace_with(Work { pattern: Pattern { ..@pattern, drawing: Drawing() } })
}

pub fn erase_ink() {
  claim @pen == old @pen and @pattern == Pattern { ..old @pattern, drawing: @pattern.drawing }
  claim old @shows_sample or every mark in @pattern.drawing.marks { mark.pen.ink != @pen.ink }
  claim @pattern.drawing.looks_without(@pen.ink) == (old @pattern).drawing.looks_without(@pen.ink)

  if not @can_erase { return }
  if @pattern.drawing.marks.all(mark => mark.pen.ink == @pen.ink) { return clear() }
  begin_step()
  @pattern.drawing = @pattern.drawing.without(@pen.ink)
  playback.skip_to_end()
}

// Starts a change that Undo takes back as a whole. That ends any stroke that's being drawn.
pub fn begin_step() {
  claim @pen == old @pen and @pattern == Pattern { ..old @pattern, drawing: @pattern.drawing }
  claim @pattern.drawing.looks_without(@pen.ink) == (old @pattern).drawing.looks_without(@pen.ink)

  end_step()
  @is_unchanged_link = false
  @is_edited = true
  @history.record(version())
}

fn end_step() {
  hand.lift()
  @last_slid = none
}

// Moves of one slider in a row are one step.
fn slide(slider: Slider) {
  if @last_slid != slider { begin_step() }
  @last_slid = slider
}

pub fn step_back() {
  end_step()
  var earlier = version()
  if not @history.undo(edit earlier) { return }

  // Two drawings that changed places change back.
  if earlier.replacements != @replacements and earlier.work.is_drawn_on {
    last_drawing.keep(work())
  }

  show(earlier)
  playback.skip_to_end()
}

pub fn step_forward() {
  end_step()
  var later = version()
  if not @history.redo(edit later) { return }
  if later.replacements != @replacements and not later.is_unchanged_link {
    last_drawing.keep(work())
  }

  show(later)
  playback.skip_to_end()
}
